// Why an offer or a request can't be made, or can't be accepted.
import json { Json }
import ./diets { Diet }
import ./nights { Stay }

pub type Hindrance =
  | out_of_line
  | cannot_cook(List<Diet>)
  | unticked(List<Diet>)  // The same, as it's told to the family that tries to accept.
  | unavailable
  | taken
  | elsewhere(family: Text, stay: Stay)   // Another listing of the student has some of the nights.
  | open_offer(family: Text, stay: Stay)  // Another listing of the student has one.

pub Hindrance is Json

// The code of a refusal for these reasons. A catalog can't translate the values in a message, so
// the page reads them back from this.
pub fn to_code(found: List<Hindrance>) -> Text { "hindered:" + json.encode(found) }

pub fn from_code(code: Str) -> List<Hindrance>? {
  json.try_decode<List<Hindrance>>(try code.strip_prefix("hindered:"))
}

test "the reasons are read back from a refusal's code" (found: List<Hindrance>) {
  expect from_code(to_code(found)) == found and from_code("changed_elsewhere") is none
}
