// What the office's and the families' screens both show of an offer.
import locale
import messages { translate }
import widgets/dialog
import ../../share/nights { on_school_clock }
import ../../src/offers { Status }
import ./words { say }
import ../../src/placing

pub view StatusBadge(status: Status) {
  match status {
    :open => <span class="badge primary">{translate("Waiting for an answer")}</span>
    :accepted => <span class="badge success">{translate("Accepted")}</span>
    :declined => <span class="badge">{translate("Declined")}</span>
    :expired => <span class="badge warning">{translate("Expired")}</span>
    :withdrawn => <span class="badge">{translate("Withdrawn by the office")}</span>
    :canceled => <span class="badge danger">{translate("Canceled by the office")}</span>
  }
}

// This is in the school's time, wherever the reader is.
pub fn school_time(moment: Moment) -> Text {
  locale.date_time(on_school_clock(moment), zone: "UTC")
}

pub view Deadline(at: Moment) { <p>{say(:answer_by(school_time(at)))}</p> }

pub view HoursField() {
  <label>
    {translate("Time to answer")}
    <select name="hours" value="24">
      for hours in [2, 6, 24, 48, 72] { <option value="{hours}">{say(:hours(hours))}</option> }
    </select>
  </label>
}

// This and the next are the office's buttons for an open offer or request.
pub view MoreTimeButton(offer_id: Text, deadline: Moment) {
  var is_choosing = false

  <button on.click={@is_choosing = true}>{translate("Give more time")}</button>
  if @is_choosing {
    <dialog.Dialog aria-label={translate("More time to answer")} on.close={@is_choosing = false}>
      <form
        on.submit={
          await Server.placing.give_more_time(offer_id, form)
          @is_choosing = false
        }
      >
        <hgroup><h2>{translate("More time to answer")}</h2><Deadline at={deadline}/></hgroup>
        <HoursField/>
        <p class="muted">{translate("The time is counted from now.")}</p>
        <footer>
          <button type="button" on.click={@is_choosing = false}>{translate("Cancel")}</button>
          <button class="primary">{translate("Save")}</button>
        </footer>
      </form>
    </dialog.Dialog>
  }
}

pub view WithdrawButton(offer_id: Text, family_name: Text, is_request: Bool = false) {
  <button
    on.click={
      id = offer_id  // Another offer may have taken its place by the time that they answer.
      if await dialog.confirm(
        say(
          if is_request { :ask_withdraw_request(family_name) } else { :ask_withdraw(family_name) }
        ),
        accept: translate("Yes, withdraw"),
      ) {
        await Server.placing.withdraw(id)
      }
    }
  >
    {if is_request { translate("Withdraw the request") } else { translate("Withdraw the offer") }}
  </button>
}
