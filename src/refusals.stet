// The refusals that name values, such as diets or dates. A catalog can't translate those, so each
// has its reasons in its code too, and site/src/refusals.stet words them again for the reader.
import calls
import ../share/diets { Diet }
import ../share/hindrances { Hindrance }
import ../share/nights { date_of }

// Refuses the call with all of these reasons, if there are any.
pub fn check_unhindered(found: List<Hindrance>) {
  if found.is_empty() { return }
  fail calls.invalid(found.map(in_english).join(" ")).with_code(hindrances.to_code(found))
}

fn in_english(hindrance: Hindrance) -> Text {
  match hindrance {
    :out_of_line => "This family is out of the line."
    :cannot_cook(uncooked) => "Not on the menu: {diet_names(uncooked)}."
    :unticked(needed) =>
      "To accept this student, first tick these diets under “Our home”: {diet_names(needed)}."
    :unavailable => "The room isn't available on all of those nights."
    :taken => "The room is taken on some of those nights."
    :elsewhere(family, stay) => "Another listing of this student is offered, requested or booked with {family}: {date_of(stay.arrival)} – {date_of(stay.departure)}."
    :open_offer(family, stay) => "A student can only have one open offer at a time. Another listing of this student has one with {family}: {date_of(stay.arrival)} – {date_of(stay.departure)}."
  }
}

fn diet_names(named: [Diet]) -> Text { named.map(diet => diet.name.replace("_", "-")).join(", ") }
