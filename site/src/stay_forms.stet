// The office's buttons for a stay that has been accepted.
import calls
import messages { translate }
import widgets/dialog
import ../../src/stays { Booking }
import ./layout { Field }
import ./request_views { LongerDialog }
import ./words { stay_text }

pub view StayButtons(booking: Booking, has_open_request: Bool) {
  live decision = calls.deciding_on(booking)
  var is_shortening = false
  var is_lengthening = false

  <div class="row">
    if not has_open_request {
      <button on.click={@is_lengthening = true}>{translate("Staying longer")}</button>
    }
    <button on.click={@is_shortening = true}>{translate("Leaving early")}</button>
    <button
      on.click={
        is_sure = await dialog.confirm(
          translate("Cancel the whole stay?"),
          detail: translate("The family's wait will be counted as if this student had never come."),
          accept: translate("Yes, cancel it"),
          decline: translate("Keep it"),
          is_destructive: true,
        )
        if is_sure { await Server.stays.cancel(@decision.seen) }
      }
    >
      {translate("Cancel the stay")}
    </button>
  </div>
  if @is_lengthening {
    <LongerDialog booking={booking} on.close={@is_lengthening = false}/>
  }
  if @is_shortening {
    <ShortenDialog booking={booking} on.close={@is_shortening = false}/>
  }
}

view ShortenDialog(booking: Booking, on.close) {
  live decision = calls.deciding_on(booking)

  <dialog.Dialog aria-label={translate("End the stay early")} on.close={on.close()}>
    <form
      on.submit={
        await Server.stays.shorten(@decision.seen, form)
        on.close()
      }
    >
      <hgroup><h2>{translate("End the stay early")}</h2><p>{stay_text(booking.stay)}</p></hgroup>
      <Field label={translate("Leaves on")} name="leaves" type="date" required/>
      <label>
        <input type="checkbox" name="is_moving"/>
        {translate("List them again, to find another family for the remaining nights")}
      </label>
      <footer>
        <button type="button" on.click={on.close()}>{translate("Cancel")}</button>
        <button class="primary">{translate("Save")}</button>
      </footer>
    </form>
  </dialog.Dialog>
}
