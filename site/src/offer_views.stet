// What the office's and the families' screens both show of an offer.
import calls { CallError }
import locale
import messages { translate }
import widgets/dialog
import ../../share/hindrances { Hindrance }
import ../../share/nights { on_school_clock }
import ../../src/offers { Status }
import ./diet_views { diet_name }
import ./words { say, stay_text }
import ../../src/placing

pub view StatusBadge(status: Status) {
  match status {
    :open => <span class="badge primary">{translate("Waiting for an answer")}</span>
    :accepted => <span class="badge success">{translate("Accepted")}</span>
    :declined => <span class="badge">{translate("Declined")}</span>
    :expired => <span class="badge warning">{translate("Expired")}</span>
    :withdrawn => <span class="badge">{translate("Withdrawn by the office")}</span>
    :canceled => <span class="badge danger">{translate("Canceled by the office")}</span>
  }
}

// This is in the school's time, wherever the reader is.
pub fn school_time(moment: Moment) -> Text {
  locale.date_time(on_school_clock(moment), zone: "UTC")
}

pub view Deadline(at: Moment) { <p>{say(:answer_by(school_time(at)))}</p> }

pub view HoursField() {
  <label>
    {translate("Time to answer")}
    <select name="hours" value="24">
      for hours in [2, 6, 24, 48, 72] { <option value="{hours}">{say(:hours(hours))}</option> }
    </select>
  </label>
}

// The office's button for an open offer or request.
pub view MoreTimeButton(offer_id: Text, deadline: Moment) {
  var is_choosing = false

  <button on.click={@is_choosing = true}>{translate("Give more time")}</button>
  if @is_choosing {
    <dialog.Dialog aria-label={translate("More time to answer")} on.close={@is_choosing = false}>
      <form
        on.submit={
          await Server.placing.give_more_time(offer_id, form)
          @is_choosing = false
        }
      >
        <hgroup><h2>{translate("More time to answer")}</h2><Deadline at={deadline}/></hgroup>
        <HoursField/>
        <p class="muted">{translate("The time is counted from now.")}</p>
        <footer>
          <button type="button" on.click={@is_choosing = false}>{translate("Cancel")}</button>
          <button class="primary">{translate("Save")}</button>
        </footer>
      </form>
    </dialog.Dialog>
  }
}

// The server gives these reasons in English. Any other refusal has been translated already.
pub fn with_reasons_translated(refusal: CallError) -> CallError {
  found = hindrances.from_code(refusal.code else "") else return refusal
  calls.invalid(found.map(hindrance_text).join(" "))
}

fn hindrance_text(hindrance: Hindrance) -> Text {
  match hindrance {
    :out_of_line => translate("This family is out of the line.")
    :cannot_cook(diets) => say(:cannot_cook(locale.list(diets.map(diet_name))))
    :unavailable => translate("The room isn't available on all of those nights.")
    :taken => translate("The room is taken on some of those nights.")
    :elsewhere(family, stay) => say(:has_other_home(family, stay_text(stay)))
    :open_offer(family, stay) => say(:has_open_offer(family, stay_text(stay)))
  }
}
