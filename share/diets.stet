import json { Json }

// What a student may need, and a family may cook for, besides ordinary meals.
pub type Diet = vegetarian | vegan | gluten_free | dairy_free | nut_free | halal | kosher
pub Diet is Json

// Puts diets in one order, each once, so that two lists of the same diets are equal.
pub fn in_order(diets: [Diet]) -> List<Diet> { Diet.all.filter(diet => diets.has(diet)) }

pub fn in_english(diets: [Diet]) -> Text {
  diets.map(diet => diet.name.replace("_", "-")).join(", ")
}

// The code of a refusal that names these diets. A catalog can't translate the values in a message,
// so the page reads them back from this.
pub fn to_code(unticked: [Diet]) -> Text { "unticked:" + unticked.map(diet => diet.name).join(",") }

pub fn from_code(code: Str) -> List<Diet>? {
  (try code.strip_prefix("unticked:")).split(',').list().filter_map(name => Diet.from_name(name))
}

test "diets are read back from a refusal's code" (unticked: List<Diet>) {
  expect from_code(to_code(unticked)) == unticked and from_code("changed_elsewhere") is none
}
