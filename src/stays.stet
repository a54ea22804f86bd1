// Changes of plan after a family has accepted a student.
import calls { Seen }
import time { Date }
import server/backend { Staff, Tx }
import ../share/hindrances { Hindrance }
import ../share/nights { Night, Stay, tonight_at }
import ./access
import ./dates
import ./fairness
import ./line { Obstacle }
import ./listings
import ./offers { Offer }
import ./placing { HoursToAnswer }
import ./refusals
import ./roster
import ./rules
import ./state { Family, Needs, State }
import ./waits

pub data Booking { offer_id: Text, stay: Stay }

// For a student who isn't coming, or never came. The family's wait is as if they'd never been
// booked.
export mutation cancel(staff: Staff, edit db: State, edit tx: Tx, seen: Seen<Booking>) {
  tonight = tonight_at(tx.now)
  offer = unfinished(db, staff, seen, tonight)
  cut_back(edit db, seen.value.offer_id, Offer { ..offer, status: :canceled }, tonight)
}

// If the student `is_moving` to another family, they're listed again for the nights that are left,
// and aren't offered to any family that they've moved out of.
export mutation shorten(
  staff: Staff,
  edit db: State,
  edit tx: Tx,
  seen: Seen<Booking>,
  leaves: Date,
  is_moving: Bool,
) {
  tonight = tonight_at(tx.now)
  var offer = unfinished(db, staff, seen, tonight)
  (planned, departure) = (offer.needs.stay, leaves.day_number())
  if not (planned.arrival < departure < planned.departure) {
    fail calls.invalid(
      "Choose a day after they arrive, and before they were due to leave.",
      field: "leaves",
    )
  }

  var listing = access.listing(db, staff, offer.listing_id)
  offer.needs.stay = Stay { arrival: planned.arrival, departure }
  listing.needs = offer.needs
  db.put_listing(offer.listing_id, listing)

  if is_moving {
    if tonight >= planned.departure {
      fail calls.invalid("They have no nights left for another family.")
    }

    listing.needs.stay = Stay { arrival: max(departure, tonight), departure: planned.departure }
    _ = listings.add_move(edit db, edit tx, offer, listing)
  }

  // No wait has changed so far, and cut_back shows that it takes none away. This proof is fragile,
  // so read waits.stet before you add a step here, or move an edit below these.
  prove identical(db.families, (old db).families)
  prove every other: Text {
    identical(
      db.room_of(other).waiting_nights(tonight),
      (old db).room_of(other).waiting_nights(tonight),
    )
  }

  cut_back(edit db, seen.value.offer_id, offer, tonight)
}

// Saves a stay that has been shortened or canceled, and withdraws any request to lengthen it.
// Give this no claim, which would hide its edits from the proofs of the rules (waits.stet).
fn cut_back(edit db: State, id: Str, offer: Offer, tonight: Night) {
  require db.offers.get(id) is some(was)
    and was.status is :accepted
    and not was.is_request()
    and offer.keeps_terms_of(was)
    and offer.needs.stay.departure <= was.needs.stay.departure

  if offers.open_request(db, offer.listing_id) is some((request_id, request)) {
    offers.save(edit db, request_id, Offer { ..request, status: :withdrawn })
  }

  offers.save(edit db, id, offer)
  roster.close_freed_nights(edit db, offer.family_id, tonight)

  prove every other: Text { rules.holds_follow_offers(old db, db, other) }

  // No night gains a guest, so nobody loses a waiting night.
  proof waits.none_is_lost(old db, db, tonight)
}

// Asks the student's own family to host them until `leaves`. Returns the request's id.
export mutation ask_longer(
  staff: Staff,
  edit db: State,
  edit tx: Tx,
  seen: Seen<Booking>,
  leaves: Date,
  hours: HoursToAnswer,
) -> Text {
  tonight = tonight_at(tx.now)
  offer = unfinished(db, staff, seen, tonight)
  needs = extra_needs(db, offer, leaves, tonight)
  refusals.check_unhindered(
    hindrances_at(access.family(db, staff, offer.family_id), needs)
      + listings.other_homes(db, offer.listing_id, needs.stay)
  )

  id = tx.new_id()
  offers.add(edit db, id, Offer {
    listing_id: offer.listing_id,
    family_id: offer.family_id,
    needs,
    made_by: tx.user_id,
    made_at: tx.now,
    expires_at: offers.deadline(tx.now, hours, needs.stay),
    link: db.links.get(offer.listing_id),
    lengthens: seen.value.offer_id,
  })

  id
}

// Lists the student again from the end of this stay until `leaves`, for another family. Returns the
// new listing's id.
export mutation list_again(
  staff: Staff,
  edit db: State,
  edit tx: Tx,
  seen: Seen<Booking>,
  leaves: Date,
) -> Text {
  tonight = tonight_at(tx.now)
  offer = unfinished(db, staff, seen, tonight)
  var listing = access.listing(db, staff, offer.listing_id)
  listing.needs = extra_needs(db, offer, leaves, tonight)
  listings.add_move(edit db, edit tx, offer, listing)
}

// What the student needs from the end of this stay until `leaves`.
fn extra_needs(db: State, offer: Offer, leaves: Date, tonight: Night) -> Needs {
  if db.offers.count_by(it => it.open_requests, offer.listing_id) > 0 {
    fail calls.invalid("This stay already has an open request.")
  }

  arrival = offer.needs.stay.departure
  if leaves.day_number() <= arrival {
    fail calls.invalid("Choose a day after they're due to leave.", field: "leaves")
  }

  departure = dates.upcoming(leaves, tonight, "leaves")
  Needs { ..offer.needs, stay: Stay { arrival, departure } }
}

fn hindrances_at(family: Family, needs: Needs) -> List<Hindrance> {
  claim every hindrance: Hindrance {
    result.has(hindrance) == match hindrance {
      :out_of_line => not family.is_active
      :cannot_cook(named) => fairness.is_obstacle_at_home(:cannot_cook(named), family, needs)
      :unavailable => fairness.is_obstacle_at_home(:unavailable, family, needs)
      :taken => fairness.is_obstacle_at_home(:taken, family, needs)
      :unticked(_) | :elsewhere(_, _) | :open_offer(_, _) => false
    }
  }

  // The rule about requests needs this in these words.
  claim if result.is_empty() {
    family.is_active and needs.diets.all(diet => family.diets.has(diet))
  }

  var found = List<Hindrance>()
  if not family.is_active { found.push(:out_of_line) }
  found + line.obstacles_at_home(family, needs).map(as_hindrance)
}

fn as_hindrance(at_home: Obstacle) -> Hindrance {
  match at_home {
    :cannot_cook(uncooked) => :cannot_cook(uncooked)
    :unavailable => :unavailable
    :taken => :taken
    :declined | :missed | :moved_out => panic("those aren't obstacles at home")
  }
}

fn unfinished(db: State, staff: Staff, seen: Seen<Booking>, tonight: Night) -> Offer {
  offer_id = seen.value.offer_id
  offer = access.offer(db, staff, offer_id)
  check_changeable(offer, tonight)
  seen.check_unchanged(Booking { offer_id, stay: offer.needs.stay })
  offer
}

fn check_changeable(offer: Offer, tonight: Night) {
  claim succeeds
    == (offer.status is :accepted
      and offer.lengthens is none
      and tonight <= offer.needs.stay.departure)

  if offer.status is not :accepted or offer.is_request() {
    fail calls.invalid("This stay isn't booked.")
  }

  if offer.needs.stay.is_over(tonight) {
    fail calls.invalid("This stay is over, so it can't be changed.")
  }
}
