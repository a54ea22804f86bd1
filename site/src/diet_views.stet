// Showing and choosing diets.
import calls { CallError }
import editing { Draft }
import locale
import messages { translate }
import ../../share/diets { Diet }
import ./words { say }

pub fn diet_name(diet: Diet) -> Text {
  match diet {
    :vegetarian => translate("Vegetarian")
    :vegan => translate("Vegan")
    :gluten_free => translate("Gluten-free")
    :dairy_free => translate("Dairy-free")
    :nut_free => translate("Nut-free")
    :halal => translate("Halal")
    :kosher => translate("Kosher")
  }
}

// The server names unticked diets in English. Any other refusal has been translated already.
pub fn with_diets_translated(refusal: CallError) -> CallError {
  unticked = diets.from_code(refusal.code else "") else return refusal
  calls.invalid(say(:tick_diets(locale.list(unticked.map(diet_name)))))
}

pub view DietChoices(legend: Str, edit chosen: Draft<List<Diet>>) {
  <fieldset class="diet-choices">
    <legend>{legend}</legend>
    for diet in Diet.all {
      <label><input type="checkbox" value={diet} checked={edit @chosen}/>{diet_name(diet)}</label>
    }
  </fieldset>
}

pub view DietBadges(chosen: [Diet]) {
  <span class="diets">
    if chosen.is_empty() { <span class="muted">{translate("Ordinary meals")}</span> }
    for diet in chosen { <span class="badge">{diet_name(diet)}</span> }
  </span>
}
