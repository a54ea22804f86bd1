// How the office asks a family to host a student for longer, and what it has asked already.
import calls
import messages { translate }
import router
import widgets/dialog
import ../../src/placing { MadeRequest }
import ../../src/stays { Booking }
import ./layout { Field }
import ./offer_views {
  Deadline, HoursField, MoreTimeButton, StatusBadge, WithdrawButton, school_time,
}
import ./refusals { with_reasons_translated }
import ./words { extra_nights_text, say, stay_text }

pub view LongerDialog(booking: Booking, on.close) {
  live decision = calls.deciding_on(booking)
  var is_moving = false

  <dialog.Dialog aria-label={translate("Make the stay longer")} on.close={on.close()}>
    <form
      on.submit={
        if @is_moving {
          id = await Server.stays.list_again(@decision.seen, form)
          router.push("/students/{id}")
        } else {
          _ = await Server.stays.ask_longer(@decision.seen, form) catch e {
            fail with_reasons_translated(e)
          }

          on.close()
        }
      }
    >
      <hgroup><h2>{translate("Make the stay longer")}</h2><p>{stay_text(booking.stay)}</p></hgroup>
      <Field label={translate("New day of leaving")} name="leaves" type="date" required/>
      <label>
        <input type="checkbox" checked={edit @is_moving}/>
        {translate("List them again, to find another family for the extra nights")}
      </label>
      if not @is_moving { <HoursField/> }
      <footer>
        <button type="button" on.click={on.close()}>{translate("Cancel")}</button>
        <button class="primary">
          {if @is_moving { translate("List them again") } else { translate("Ask the family") }}
        </button>
      </footer>
    </form>
  </dialog.Dialog>
}

pub view OpenRequest(request: MadeRequest) {
  <div class="card stack spotlight request">
    <div class="row">
      <h2>{translate("Request to stay longer")}</h2><StatusBadge status={request.status}/>
    </div>
    <p>{extra_nights_text(request.stay)}</p>
    <Deadline at={request.expires_at}/>
    <div class="row">
      <MoreTimeButton offer_id={request.id} deadline={request.expires_at}/>
      <WithdrawButton offer_id={request.id} family_name={request.family_name} is_request/>
    </div>
  </div>
}

pub view PastRequests(past: [MadeRequest]) {
  <section>
    <h2>{translate("Past requests to stay longer")}</h2>
    <ul class="list requests">
      for request in past {
        <li>
          <div>
            <strong>{stay_text(request.stay)}</strong>
            <small>"{request.family_name} · {school_time(request.made_at)}"</small>
          </div>
          <StatusBadge status={request.status}/>
        </li>
      }
    </ul>
  </section>
}
