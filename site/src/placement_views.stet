// What the office can do next for a student, and what it has tried already.
import calls
import messages { translate }
import ../../src/families
import ../../src/placing { HoursToAnswer, MadeOffer, NamedPlace, Placement, Proposal }
import ../../src/stays { Booking }
import ./families_screens { ContactFacts }
import ./line_views { Line }
import ./offer_views {
  Deadline, HoursField, MoreTimeButton, StatusBadge, WithdrawButton, school_time,
}
import ./refusals { with_reasons_translated }
import ./stay_forms { StayButtons }
import ./words { say }

pub view NextStep(placement: Placement, has_open_request: Bool) {
  match placement.step {
    :propose(proposal) => {
      place = placement.line.first_where(it => it.family_id == proposal.family_id) else return
      <OfferForm proposal={proposal} place={place} line={placement.line}/>
    }
    :made(offer) => <StandingOffer offer={offer} has_open_request={has_open_request}/>
    :nobody_suits => <p class="alert warning">
      {translate(
        "No family is suitable. Ask one to open its room or to cook this food, or change the dates."
      )}
    </p>
    :arrival_passed => <p class="alert warning">
      {translate("This student's arrival has passed. Change their dates first.")}
    </p>
  }
}

fn why_next(place: NamedPlace, line: [NamedPlace]) -> Text {
  nights = place.waiting_nights
  if place.is_turn_booked { return say(:has_waited_but_booked(nights)) }
  is_outwaited = line.any(it => it.obstacles.is_empty() and it.waiting_nights > nights)
  say(if is_outwaited { :has_waited_less_than_booked(nights) } else { :has_waited(nights) })
}

view OfferForm(proposal: Proposal, place: NamedPlace, line: [NamedPlace]) {
  live decision = calls.deciding_on(proposal)

  <form
    class="card spotlight"
    on.submit={_ = await Server.placing.make_offer(@decision.seen, form) catch e {
      fail with_reasons_translated(e)
    }}
  >
    <hgroup>
      <h2>{say(:next_is(place.name))}</h2>
      <p>{why_next(place, line)}</p>
    </hgroup>
    <div class="row form-row">
      <HoursField/>
      <button class="primary">{translate("Make the offer")}</button>
    </div>
  </form>
}

view StandingOffer(offer: MadeOffer, has_open_request: Bool) {
  <div class="card stack spotlight">
    <div class="row"><h2>{offer.family_name}</h2><StatusBadge status={offer.status}/></div>
    if offer.status is :accepted { <FamilyContact family_id={offer.family_id}/> }
    if offer.status is :open {
      <Deadline at={offer.expires_at}/>
      <div class="row">
        <MoreTimeButton offer_id={offer.id} deadline={offer.expires_at} key={offer.id}/>
        <WithdrawButton offer_id={offer.id} family_name={offer.family_name}/>
      </div>
    } else if offer.status is :accepted and not offer.is_over {
      <StayButtons
        booking={Booking { offer_id: offer.id, stay: offer.stay }}
        has_open_request={has_open_request}
      />
    }
  </div>
}

// The office sends these to the student.
view FamilyContact(family_id: Text) {
  live profile = Server.families.profile(family_id)

  home = @profile?.home else return

  if home.phone.is_blank() and home.address.is_blank() {
    <p class="muted">{translate("This family hasn't entered its phone or address.")}</p>
  } else {
    <div class="row facts"><ContactFacts home={home}/></div>
  }
}

// A button for each family that's out of line because of an earlier offer or stay of this student.
pub view AskAgainButtons(listing_id: Str, line: [NamedPlace]) {
  live passed =
    line.filter(place => place.obstacles.any(it => it is :declined | :missed | :moved_out))

  if not @passed.is_empty() {
    <div class="row">
      for place in @passed {
        <button on.click={await Server.placing.ask_again(listing_id, place.family_id)}>
          {say(:put_back(place.name))}
        </button>
      }
    </div>
  }
}

pub view EarlierOffers(earlier: [MadeOffer]) {
  <section>
    <h2>{translate("Earlier offers")}</h2>
    for offer in earlier {
      <details>
        <summary>
          <span class="row">
            {offer.family_name}
            <StatusBadge status={offer.status}/>
            <small class="muted">{school_time(offer.made_at)}</small>
          </span>
        </summary>
        <Line places={offer.line}/>
      </details>
    }
  </section>
}
