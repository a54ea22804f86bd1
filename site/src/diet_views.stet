// Showing and choosing diets.
import editing { Draft }
import locale
import messages { translate }
import ../../share/diets { Diet }

pub fn diet_name(diet: Diet) -> Text {
  match diet {
    :vegetarian => translate("Vegetarian")
    :vegan => translate("Vegan")
    :gluten_free => translate("Gluten-free")
    :dairy_free => translate("Dairy-free")
    :nut_free => translate("Nut-free")
    :halal => translate("Halal")
    :kosher => translate("Kosher")
  }
}

pub fn diets_text(named: [Diet]) -> Text { locale.list(named.map(diet_name)) }

pub view DietChoices(legend: Str, edit chosen: Draft<List<Diet>>) {
  <fieldset class="diet-choices">
    <legend>{legend}</legend>
    for diet in Diet.all {
      <label><input type="checkbox" value={diet} checked={edit @chosen}/>{diet_name(diet)}</label>
    }
  </fieldset>
}

pub view DietBadges(chosen: [Diet]) {
  <span class="diets">
    if chosen.is_empty() { <span class="muted">{translate("Ordinary meals")}</span> }
    for diet in chosen { <span class="badge">{diet_name(diet)}</span> }
  </span>
}
