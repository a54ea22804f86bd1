// A family's first screen: its offers, its guests and its place in line.
import calls
import icons { Icon }
import messages { translate }
import widgets/dialog
import widgets/toasts
import ../../share/nights { Night, booked_turn_days, booked_turn_guests }
import ../../src/hosting { Guest, Wait }
import ./diet_views { DietBadges }
import ./layout { Heading, Shell }
import ./line_views { NamelessLine, TieNote }
import ./offer_views { Deadline }
import ./refusals { with_reasons_translated }
import ./words { extra_nights_text, say, short_date, stay_text }

view TurnScreen() at "/turn" in Shell {
  live wait = await Server.hosting.my_wait()
  live guests = await Server.hosting.my_guests()
  live guests_to_come =
    (@guests.offered + @guests.booked).count(guest => guest.needs.stay.arrival >= @guests.tonight)

  <Heading
    title={translate("Our turn")}
    detail={translate(
      "Each student goes to the suitable family that has waited the most empty nights. A booked guest uses up a turn."
    )}
  />
  for guest in @guests.offered { <OfferCard guest={guest}/> }
  for guest in @guests.requested { <OfferCard guest={guest} is_request/> }
  if @wait.free_nights == 0 {
    <div class="alert warning row">
      {translate(
        "Your room has no free nights coming up, so no new student can be offered to you."
      )}
      <a class="button end" href="/calendar">{translate("Add dates")}</a>
    </div>
  }
  <div class="columns">
    <div class="stack">
      <NightSky wait={@wait}/>
      <section>
        <h2>{translate("Our guests")}</h2>
        if @guests.booked.is_empty() {
          <p class="muted">{translate("Students that you accept will be listed here.")}</p>
        }
        <ul class="list">
          for guest in @guests.booked { <GuestRow guest={guest} tonight={@guests.tonight}/> }
        </ul>
      </section>
    </div>
    <div class="card stack">
      <hgroup>
        <h2>{translate("The line today")}</h2>
        <p>{say(:place_in_line(@wait.families_ahead + 1, @wait.line.size))}</p>
      </hgroup>
      <NamelessLine waits={@wait.line} own={@wait.families_ahead}/>
      if @guests_to_come >= booked_turn_guests {
        <p class="alert">
          {translate(
            "You have two or more offers or guests coming, so your turn is booked. You count as having waited 0 nights for any other student, whenever they arrive. You can still be chosen, and you keep your waiting nights and the place shown here."
          )}
        </p>
      } else if @guests_to_come > 0 {
        <p class="alert">{say(:booked_turn_rule(booked_turn_days))}</p>
      }
      <TieNote/>
    </div>
  </div>
}

const most_moons = 60

// Draws a moon for each night that the family has waited.
view NightSky(wait: Wait) {
  <div class="sky">
    <h2>{say(:waiting_nights(wait.nights))}</h2>
    <div class="moons" aria-hidden="true">
      for _moon in 0..min(wait.nights, most_moons) { <Icon name={icons.moon}/> }
      if wait.nights > most_moons { "+{wait.nights - most_moons}" }
    </div>
    if wait.last_guest_night is some(night) {
      <p>{say(:since_guest(short_date(night)))}</p>
    } else {
      <p>{translate("These are the nights when your room was available but empty.")}</p>
    }
    <p>{translate("You keep them all until a student sleeps in your room.")}</p>
  </div>
}

view OfferCard(guest: Guest, is_request: Bool = false) {
  // More time isn't a change that should stop the family's next press.
  var first_deadline = guest.answer_by
  live decision = calls.deciding_on(Guest { ..guest, answer_by: @first_deadline })

  <article class="card stack spotlight">
    <hgroup>
      if is_request {
        <h2>{say(:can_stay_longer(guest.name))}</h2>
        <p>{extra_nights_text(guest.needs.stay)}</p>
      } else {
        <h2>{say(:will_you_host(guest.name))}</h2>
        <p>{stay_text(guest.needs.stay)}</p>
      }
    </hgroup>
    <DietBadges chosen={guest.needs.diets}/>
    if not guest.notes.is_blank() { <p class="notes">{guest.notes}</p> }
    <Deadline at={guest.answer_by}/>
    <div class="row">
      <button
        class="primary"
        aria-label="{translate("Accept")} {guest.name}"
        on.click={
          await Server.hosting.accept(@decision.seen) catch e { fail with_reasons_translated(e) }
          toasts.show(
            say(if is_request { :is_staying_longer(guest.name) } else { :is_booked(guest.name) }),
            kind: :success,
          )
        }
      >
        {translate("Accept")}
      </button>
      <DeclineButton guest={guest} is_request={is_request}/>
    </div>
  </article>
}

view DeclineButton(guest: Guest, is_request: Bool) {
  <button
    aria-label="{translate("Decline")} {guest.name}"
    on.click={
      is_sure = await dialog.confirm(
        say(if is_request { :ask_decline_longer(guest.name) } else { :ask_decline(guest.name) }),
        detail: if is_request {
          translate("The stay will end as planned, and this costs you nothing.")
        } else {
          translate("You'll keep all of your waiting nights.")
        },
        accept: translate("Yes, decline"),
      )
      if is_sure { await Server.hosting.decline(guest.offer_id) }
    }
  >
    {translate("Decline")}
  </button>
}

view GuestRow(guest: Guest, tonight: Night) {
  <li class="guest">
    <div>
      <strong>{guest.name}</strong>
      <small>{stay_text(guest.needs.stay)}</small>
      <DietBadges chosen={guest.needs.diets}/>
      <small class="notes">{guest.notes}</small>
    </div>
    if guest.needs.stay.arrival <= tonight {
      <span class="badge primary">{translate("Staying")}</span>
    } else {
      <span class="badge success">{translate("Booked")}</span>
    }
  </li>
}
