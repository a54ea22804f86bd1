// Words the server's refusals that name values, in the reader's language.
import calls { CallError }
import messages { translate }
import ../../share/hindrances { Hindrance }
import ./diet_views { diets_text }
import ./words { say, stay_text }

// The server gives these reasons in English. Any other refusal is returned as it is.
pub fn with_reasons_translated(refusal: CallError) -> CallError {
  found = hindrances.from_code(refusal.code else "") else return refusal
  calls.invalid(found.map(hindrance_text).join(" "))
}

fn hindrance_text(hindrance: Hindrance) -> Text {
  match hindrance {
    :out_of_line => translate("This family is out of the line.")
    :cannot_cook(diets) => say(:cannot_cook(diets_text(diets)))
    :unticked(diets) => say(:tick_diets(diets_text(diets)))
    :unavailable => translate("The room isn't available on all of those nights.")
    :taken => translate("The room is taken on some of those nights.")
    :elsewhere(family, stay) => say(:has_other_home(family, stay_text(stay)))
    :open_offer(family, stay) => say(:has_open_offer(family, stay_text(stay)))
  }
}
