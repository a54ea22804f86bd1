import json { Json }

// What a student may need, and a family may cook for, besides ordinary meals.
pub type Diet = vegetarian | vegan | gluten_free | dairy_free | nut_free | halal | kosher
pub Diet is Json

// Puts diets in one order, each once, so that two lists of the same diets are equal.
pub fn in_order(diets: [Diet]) -> List<Diet> { Diet.all.filter(diet => diets.has(diet)) }
