// A family's own wait, and its answers to offers and requests.
import calls { Seen }
import server/backend { Now, Tx, User }
import ../share/diets { Diet }
import ../share/nights { Night, tonight_at }
import ./access
import ./line { Standing }
import ./offers { Offer }
import ./refusals
import ./room { Hold }
import ./state { Needs, State }
import ./waits

// A student who is offered to the family, or whom it has accepted. In a request, `needs` has
// just the extra nights.
pub data Guest { key offer_id: Text, name: Text, notes: Text, needs: Needs, answer_by: Moment }

// `booked` leaves out those who left before today. The lists are in order of arrival.
pub data Guests {
  tonight: Night,
  offered: List<Guest> = [],
  requested: List<Guest> = [],
  booked: List<Guest> = [],
}

pub data Wait {
  nights: Int,
  last_guest_night: Night?,
  free_nights: Int,  // from tonight on
  line: List<Int>,   // how long each family has waited, from the front
  families_ahead: Int,
}

export query my_wait(user: User, db: State, now: Now) -> Wait {
  (family, tonight) = (access.own_family(db, user), tonight_at(now))
  (room, mine) = (family.room, Standing(family, tonight))
  everyone = db.active_families().map(((_, other)) => Standing(other, tonight))
  Wait {
    nights: mine.waiting_nights,
    last_guest_night: room.last_guest_night(tonight),
    free_nights: room.available.count(night => night >= tonight and not room.is_taken(night)),
    line: everyone.sorted_by(it => it.order()).map(it => it.waiting_nights),
    families_ahead: everyone.count(it => it.order() < mine.order()),
  }
}

export query my_guests(user: User, db: State, now: Now) -> Guests {
  claim if succeeds {
    every guest in result.offered { is_own_guest(db, user, guest, now) }
      and every guest in result.requested { is_own_guest(db, user, guest, now) }
      and every guest in result.booked { is_own_guest(db, user, guest, now) }
  }

  // A guest is listed through the day of leaving.
  claim if succeeds {
    every id, hold in db.room_of(user.id).holds {
      if is_due_to_show(db, user, id, hold, now) {
        result.booked.any(guest => guest.offer_id == id)
      }
    }
  }

  var guests = Guests { tonight: tonight_at(now) }
  holds = access.own_family(db, user).room.holds
  for id, hold in holds {
    invariant guests.tonight == tonight_at(now)
    invariant every other, held in holds {
      if not _rest.has(other) and is_due_to_show(db, user, other, held, now) {
        guests.booked.any(it => it.offer_id == other)
      }
    }

    if hold.stay.is_over(guests.tonight) { continue }
    guest = guest_of(db, user, id, now) else continue
    if hold.is_accepted {
      guests.booked.push(guest)
    } else if hold.is_request {
      guests.requested.push(guest)
    } else {
      guests.offered.push(guest)
    }
  }

  guests.offered.sort_by(guest => guest.needs.stay.arrival)
  guests.requested.sort_by(guest => guest.needs.stay.arrival)
  guests.booked.sort_by(guest => guest.needs.stay.arrival)
  guests
}

export mutation accept(user: User, edit db: State, edit tx: Tx, seen: Seen<Guest>) {
  id = seen.value.offer_id
  offer = access.offer_to(db, tx.user_id, id)
  offers.check_open(offer, tx.now)
  check_shown(db, user, seen, tx.now)
  check_cooks(access.own_family(db, user).diets, offer.needs.diets)
  prove if offer.is_request() {
    db.offers.all_with_key(it => it.open_requests, offer.listing_id).keys().has(id)
  }

  offers.save(edit db, id, Offer { ..offer, status: :accepted })
  if offer.lengthens is some(stay_id) { lengthen(edit db, user, stay_id, offer, tx.now) }

  // No night that has passed gains a guest, so nobody loses a waiting night. This proof is fragile,
  // so read waits.stet before you add a step here, or change one.
  prove db.families.differs_only_at((old db).families, offer.family_id)
  prove every held, hold in db.room_of(offer.family_id).holds {
    held == id
      or offer.lengthens == held
      or (old db).room_of(offer.family_id).holds.get(held) == hold
  }

  proof waits.none_is_lost(old db, db, tonight_at(tx.now))
}

// A family only accepts the nights and diets that its screen showed. The deadline isn't compared,
// since the family may have been given more time.
fn check_shown(db: State, user: User, seen: Seen<Guest>, now: Moment) {
  claim if succeeds {
    db.offers.row(seen.value.offer_id)?.needs == seen.value.needs
  }

  guest = guest_of(db, user, seen.value.offer_id, now) else fail calls.not_found()
  seen.check_unchanged(Guest { ..guest, answer_by: seen.value.answer_by })
}

fn lengthen(edit db: State, user: User, offer_id: Str, request: Offer, now: Moment) {
  var offer = access.offer_to(db, request.family_id, offer_id)
  if not request.follows(offer) {
    panic("the invariants keep an open request in step with its stay")
  }

  var listing = access.offered_listing(db, user, offer, now) else panic("the stay stands")
  offer.needs.stay.departure = request.needs.stay.departure
  listing.needs = offer.needs
  db.put_listing(offer.listing_id, listing)
  offers.save(edit db, offer_id, offer)
}

// A family may have unticked a diet since it was offered the student.
fn check_cooks(cooked: [Diet], needed: [Diet]) {
  claim succeeds == every diet in needed { cooked.has(diet) }

  unticked = needed.filter(diet => not cooked.has(diet))
  if not unticked.is_empty() { refusals.check_unhindered([:unticked(unticked)]) }
}

export mutation decline(_: User, edit db: State, edit tx: Tx, id: Text) {
  offer = access.offer_to(db, tx.user_id, id)
  offers.check_open(offer, tx.now)
  offers.save(edit db, id, Offer { ..offer, status: :declined })
}

fn guest_of(db: State, user: User, offer_id: Str, now: Moment) -> Guest? {
  offer = access.offer_to(db, user.id, offer_id)
  listing = try access.offered_listing(db, user, offer, now)
  Guest {
    offer_id,
    name: listing.name,
    notes: listing.notes,
    needs: offer.needs,
    answer_by: offer.expires_at,
  }
}

// Whether this is the student of an offer that the family has accepted, or can still accept.
spec fn is_own_guest(db: State, user: User, guest: Guest, now: Moment) -> Bool {
  offer = db.offers.row(guest.offer_id) else return false
  listing = access.offered_listing(db, user, offer, now) else return false
  offer.family_id == user.id
    and (offer.status is :accepted or (offer.status is :open and now < offer.expires_at))
    and guest.name == listing.name
    and guest.notes == listing.notes
}

// Whether this is an accepted stay whose day of leaving hasn't passed, and whose listing is saved.
spec fn is_due_to_show(db: State, user: User, offer_id: Str, hold: Hold, now: Moment) -> Bool {
  offer = db.offers.row(offer_id) else return false
  hold.is_accepted
    and tonight_at(now) <= hold.stay.departure
    and access.offered_listing(db, user, offer, now) is not none
}
