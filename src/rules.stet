// What each rule in `State.rules` and `State.invariants` tests. Each compares the State before a
// change with the State after it. A row's `was` is none if it's new, and its `now` if it's gone.
import server/private_rows { Private, Reader }
import ../share/nights { Night, midnight_of, tonight_at }
import ./dates
import ./fairness
import ./line { Round }
import ./listings
import ./offers { Offer, Status }
import ./room { Hold }
import ./state { Family, Listing, State }

// ## Families

pub fn names_are_own(before: State, after: State, user_id: Str, is_office: Bool) -> Bool {
  is_office or after.names.all_changes(before.names, (id, _, _) => id == user_id)
}

pub fn roster_is_kept_by_office(before: State, after: State, is_office: Bool) -> Bool {
  after.families.all_changes(before.families, (_, was, now) => {
    now is not none
      and (is_office or (was?.is_active == now?.is_active and was?.number == now?.number))
  })
}

pub fn numbers_follow_joining(before: State, after: State) -> Bool {
  after.families.all_changes(before.families, (_, was, now) => {
    now?.number == (was?.number else (before.families.size() + 1))
  })
}

pub fn diets_are_own(before: State, after: State, user_id: Str) -> Bool {
  after.families.all_changes(before.families, (id, was, now) => {
    id == user_id or was is none or was?.diets == now?.diets
  })
}

pub fn contact_is_own(before: State, after: State, user_id: Str) -> Bool {
  after.contacts.all_changes(before.contacts, (id, _, now) => id == user_id and now?.owner == id)
}

// ## Rooms and waits

pub fn new_nights_are_own(before: State, after: State, user_id: Str) -> Bool {
  after.families.all_changes(before.families, (id, _, _) => {
    id == user_id or before.room_of(id).available.has_all(after.room_of(id).available)
  })
}

pub fn closed_nights_are_own(before: State, after: State, user_id: Str) -> Bool {
  after.families.all_changes(before.families, (id, _, now) => {
    id == user_id
      or now?.is_active == false
      or after.room_of(id).available.has_all(before.room_of(id).available)
  })
}

pub fn rooms_open_in_line(before: State, after: State) -> Bool {
  after.families.all_changes(before.families, (id, _, now) => {
    now?.is_active == true or before.room_of(id).available.has_all(after.room_of(id).available)
  })
}

pub fn past_is_fixed(before: State, after: State, tonight: Night) -> Bool {
  after.families.all_changes(before.families, (id, _, _) => {
    (was, now) = (before.room_of(id).available, after.room_of(id).available)
    was.all(night => night >= tonight or now.has(night))
      and now.all(night => night >= tonight or was.has(night))
  })
}

pub fn waits_are_kept(before: State, after: State, tonight: Night) -> Bool {
  after.families.all_changes(before.families, (id, _, _) => {
    after.room_of(id).waiting_nights(tonight).has_all(before.room_of(id).waiting_nights(tonight))
  })
}

pub fn retired_rooms_are_closed(before: State, after: State, tonight: Night) -> Bool {
  after.families.all_changes(before.families, (_, _, now) => {
    Family { is_active, room, .. } = now else return true
    upcoming = dates.all_upcoming(tonight)
    is_active or room.available.all(night => not upcoming.has(night) or room.has_guest(night))
  })
}

// ## Listings

pub fn listings_are_kept_by_office(
  before: State,
  after: State,
  is_office: Bool,
  reader: Reader,
) -> Bool {
  (is_office or listings_only_stay_longer(before, after, reader))
    and after.moves.all_changes(before.moves, (_, _, _) => is_office)
    and after.own_moves.all_changes(before.own_moves, (_, _, _) => is_office)
    and after.links.all_changes(before.links, (_, _, _) => is_office)
}

// All that a family can do to a listing is give it the dates of a stay that it lengthens.
fn listings_only_stay_longer(before: State, after: State, reader: Reader) -> Bool {
  after.listings.all_changes(before.listings, (id, was, now) => {
    stored = was else return false
    listing = stored.read(reader) else return false
    accepts_request(before, after, id, request => {
      request.lengthens is some(stay_id)
        and after.offers.get(stay_id) is some(longer)
        and now == Private(state.office, Listing { ..listing, needs: longer.needs })
    })
  })
}

// Whether this change accepts an open request of that listing which passes the test.
fn accepts_request(before: State, after: State, listing_id: Str, is_it: fn(Offer) -> Bool) -> Bool {
  before.offers.all_with_key(it => it.open_requests, listing_id).keys().any(id => {
    before.offers.get(id) is some(request)
      and after.offers.get(id)?.status == :accepted
      and is_it(request)
  })
}

// A link comes and goes with its listing, and each new offer has its listing's.
pub fn links_are_kept(before: State, after: State) -> Bool {
  after.links.all_changes(before.links, (id, _, now) => {
    if now is none { not after.listings.has(id) } else { not before.listings.has(id) }
  })
    and after.offers.all_changes(before.offers, (_, was, now) => {
      (none, some(offer)) = (was, now) else return true
      offer.link == after.links.get(offer.listing_id)
    })
}

// Listings that were saved with different names or notes may keep them, so this isn't an invariant.
pub fn corrections_reach_all_listings(before: State, after: State, reader: Reader) -> Bool {
  after.listings.all_changes(before.listings, (id, was, now) => {
    (some(stored), some(changed)) = (was, now) else return true
    has_same_wording(stored, changed, reader) or is_passed_on(before, after, id, reader)
  })
}

fn has_same_wording(was: Private<Listing>, now: Private<Listing>, reader: Reader) -> Bool {
  // A change's proof can't see inside a private row without this.
  claim every earlier: Listing {
    every later: Listing {
      if was == Private(state.office, earlier)
          and now == Private(state.office, later)
          and reader.owner == state.office {
        result == (later.name == earlier.name and later.notes == earlier.notes)
      }
    }
  }

  before = was.read(reader) else return true
  after = now.read(reader) else return true
  after.name == before.name and after.notes == before.notes
}

fn is_passed_on(before: State, after: State, id: Str, reader: Reader) -> Bool {
  claim result == others_have_correction(before, after, id, reader)

  was = listing_in(before, id, reader) else return true
  now = listing_in(after, id, reader) else return true
  listings.others(after, id).all(other_id => {
    other = listing_in(after, other_id, reader) else return true
    has_correction(other, was, now)
  })
}

pub spec fn others_have_correction(before: State, after: State, id: Str, reader: Reader) -> Bool {
  opaque

  was = listing_in(before, id, reader) else return true
  now = listing_in(after, id, reader) else return true
  every other_id: Text {
    if listings.is_other(after, other_id, id)
        and listing_in(after, other_id, reader) is some(other) {
      has_correction(other, was, now)
    }
  }
}

fn has_correction(other: Listing, was: Listing, now: Listing) -> Bool {
  (now.name == was.name or other.name == now.name)
    and (now.notes == was.notes or other.notes == now.notes)
}

pub fn listing_in(db: State, id: Str, reader: Reader) -> Listing? {
  stored = try db.listings.get(id)
  stored.read(reader)
}

// ## Making an offer
// From here on, a rule about offers covers requests too, except that a request doesn't go by turns.

pub fn offers_start_open(before: State, after: State, is_office: Bool) -> Bool {
  after.offers.all_changes(before.offers, (_, was, now) => {
    was is not none or (is_office and now?.status == :open)
  })
}

// This isn't an invariant, since offers that were open together before the rule may stay so.
pub fn offers_come_one_at_a_time(before: State, after: State) -> Bool {
  after.offers.all_changes(before.offers, (id, was, now) => {
    (none, some(offer)) = (was, now) else return true
    offer.is_request() or is_only_open_offer(after, id, offer)
  })
}

fn is_only_open_offer(db: State, id: Str, offer: Offer) -> Bool {
  claim result == every other_id: Text {
    if other_id != id
        and db.offers.row(other_id) is some(other)
        and other.status is :open
        and other.lengthens is none {
      (other.link else other.listing_id) != (offer.link else offer.listing_id)
    }
  }

  standing = db.offers.all_with_key(it => it.standing_by_student, offer.first_listing()).to_list()
  standing.all(
    ((other_id, other)) => other_id == id or other.is_request() or other.status is not :open
  )
}

pub fn offers_go_in_turn(before: State, after: State, tonight: Night) -> Bool {
  after.offers.all_changes(before.offers, (_, was, now) => {
    (none, some(offer)) = (was, now) else return true
    offer.is_request()
      or fairness.is_in_turn(before, offer.family_id, offer.listing_id, offer.needs, tonight)
  })
}

pub fn lines_are_saved(before: State, after: State, tonight: Night) -> Bool {
  after.offers.all_changes(before.offers, (id, was, now) => {
    (none, some(offer)) = (was, now) else return true
    if offer.is_request() { return true }
    places = offers.line_for(before, offer.listing_id, offer.needs, tonight)
    line.chosen(places)?.family_id == offer.family_id
      and after.rounds.get(id)
        == Round { stay: offer.needs.stay, places, taken_out: before.taken_out() }
  })
}

pub fn rounds_are_fixed(before: State, after: State) -> Bool {
  after.rounds.all_old_rows(before.rounds, _ => false)
}

// ## Deadlines

pub fn deadlines_are_near(before: State, after: State, time: Moment) -> Bool {
  after.offers.all_changes(before.offers, (_, was, now) => {
    offer = now else return true
    was?.expires_at == offer.expires_at or offer.expires_at <= time + 72h
  })
}

pub fn deadlines_leave_time(before: State, after: State, time: Moment) -> Bool {
  after.offers.all_changes(before.offers, (_, was, now) => {
    offer = now else return true
    if was?.expires_at == offer.expires_at { return true }
    arrival = offer.needs.stay.arrival
    tonight_at(time) <= arrival and offer.expires_at >= min(time + 1h, midnight_of(arrival))
  })
}

pub fn office_gives_more_time(before: State, after: State, is_office: Bool, time: Moment) -> Bool {
  after.offers.all_changes(before.offers, (_, was, now) => {
    (some(earlier), some(later)) = (was, now) else return true
    later.expires_at == earlier.expires_at
      or (is_office and earlier.status is :open and time < earlier.expires_at)
  })
}

pub fn more_time_only_postpones(before: State, after: State) -> Bool {
  after.offers.all_changes(before.offers, (_, was, now) => {
    (some(earlier), some(later)) = (was, now) else return true
    later.expires_at == earlier.expires_at
      or (later.expires_at > earlier.expires_at
        and later == Offer { ..earlier, expires_at: later.expires_at })
  })
}

// ## What becomes of an offer

pub fn terms_are_kept(before: State, after: State) -> Bool {
  after.offers.all_changes(before.offers, (_, was, now) => {
    earlier = was else return true
    now is some(later) and later.keeps_terms_of(earlier)
  })
}

pub fn steps_are_allowed(before: State, after: State, user_id: Str, is_office: Bool) -> Bool {
  after.offers.all_changes(before.offers, (_, was, now) => {
    (some(earlier), some(later)) = (was, now) else return true
    earlier.status == later.status
      or (earlier.stands()
        and may_step(earlier.status, later.status, is_office, earlier.family_id == user_id))
  })
}

table may_step(from: Status, to: Status, is_office: Bool, is_its_family: Bool) -> Bool {
  :open     | :accepted or :declined | _    | true => true
  :open     | :withdrawn             | true | _    => true
  :open     | :expired               | _    | _    => true
  :accepted | :canceled              | true | _    => true
  _         | _                      | _    | _    => false
}

pub fn accepted_in_time(before: State, after: State, time: Moment) -> Bool {
  after.offers.all_changes(before.offers, (_, was, now) => {
    earlier = was else return true
    earlier.status is :accepted or now?.status != :accepted or time < earlier.expires_at
  })
}

pub fn accepted_diets_are_cooked(before: State, after: State) -> Bool {
  after.offers.all_changes(before.offers, (_, was, now) => {
    offer = now else return true
    if was?.status == :accepted or offer.status is not :accepted { return true }
    after.families.get(offer.family_id) is some(family)
      and offer.needs.diets.all(diet => family.diets.has(diet))
  })
}

pub fn expired_when_due(before: State, after: State, time: Moment) -> Bool {
  after.offers.all_changes(before.offers, (_, was, now) => {
    earlier = was else return true
    earlier.status is :expired or now?.status != :expired or time >= earlier.expires_at
  })
}

pub fn office_asks_again(before: State, after: State, is_office: Bool) -> Bool {
  after.offers.all_changes(before.offers, (_, was, now) => {
    is_office or was?.may_repeat == now?.may_repeat
  })
}

pub fn stays_are_undone_in_time(
  before: State,
  after: State,
  is_office: Bool,
  tonight: Night,
) -> Bool {
  after.offers.all_changes(before.offers, (_, was, now) => {
    (some(earlier), some(later)) = (was, now) else return true
    is_undone = earlier.status is :accepted
      and (later.status is not :accepted
        or later.needs.stay.departure < earlier.needs.stay.departure)
    not is_undone or (is_office and tonight <= earlier.needs.stay.departure)
  })
}

// ## Requests

pub fn requests_go_to_able_families(before: State, after: State) -> Bool {
  after.offers.all_changes(before.offers, (_, was, now) => {
    (none, some(offer)) = (was, now) else return true
    if not offer.is_request() { return true }
    before.families.get(offer.family_id) is some(family)
      and family.is_active
      and offer.needs.diets.all(diet => family.diets.has(diet))
  })
}

pub fn stays_grow_by_requests(before: State, after: State, user_id: Str, time: Moment) -> Bool {
  after.offers.all_changes(before.offers, (id, was, now) => {
    (some(earlier), some(later)) = (was, now) else return true
    (from, to) = (earlier.needs.stay.departure, later.needs.stay.departure)
    if later.lengthens is some(stay_id) and earlier.status is :open and later.status is :accepted {
      return after.offers.get(stay_id)?.needs.stay.departure == to
    }

    to <= from or accepts_request(before, after, earlier.listing_id, request => {
      request.lengthens == id
        and earlier.family_id == user_id
        and time < request.expires_at
        and request.needs.stay.arrival == from
        and request.needs.stay.departure == to
    })
  })
}

// ## Offers and their listings

pub fn offers_match_listings(before: State, after: State, reader: Reader) -> Bool {
  after.offers.all_changes(before.offers, (_, _, now) => {
    offer = now else return true
    not offer.stands() or offer.is_request() or matches_listing(after, offer, reader)
  })
    and after.listings.all_changes(before.listings, (id, _, _) => {
      offer = offers.standing_offer(after, id) else return true
      matches_listing(after, offer, reader)
    })
}

fn matches_listing(db: State, offer: Offer, reader: Reader) -> Bool {
  db.listings.get(offer.listing_id) is some(listing) and listing.read(reader)?.needs == offer.needs
}

// ## Invariants

pub fn requests_follow_stays(before: State, after: State) -> Bool {
  after.offers.all_changes(before.offers, (_, _, now) => {
    offer = now else return true
    open = after.offers.all_with_key(it => it.open_requests, offer.listing_id).values()
    open.size <= 1 and open.all(request => follows_its_stay(after, request))
  })
}

fn follows_its_stay(db: State, request: Offer) -> Bool {
  request.lengthens is some(id) and db.offers.get(id) is some(booked) and request.follows(booked)
}

pub fn one_offer_each(before: State, after: State) -> Bool {
  after.offers.all_changes(before.offers, (_, was, now) => {
    offer = now else return true
    stood_already =
      was is some(earlier) and earlier.stands() and earlier.listing_id == offer.listing_id
    stood_already
      or not offer.stands()
      or offer.is_request()
      or after.offers.count_by(it => it.standing, offer.listing_id) <= 1
  })
}

pub fn one_home_a_night(before: State, after: State) -> Bool {
  claim if result and before.offers.size() == 0 { homes_are_apart(after) }

  // At a start every row is new, and the proof can only follow that as a walk.
  if before.offers.size() == 0 { return all_are_only_homes(after) }

  after.offers.all_changes(before.offers, (id, _, now) => {
    offer = now else return true
    not offer.stands() or is_only_home(after, id, offer)
  })
}

fn all_are_only_homes(db: State) -> Bool {
  claim if result { homes_are_apart(db) }

  db.offers.all().to_list().all(((id, offer)) => not offer.stands() or is_only_home(db, id, offer))
}

fn is_only_home(db: State, id: Str, offer: Offer) -> Bool {
  claim result == every other_id: Text {
    if other_id != id
        and db.offers.row(other_id) is some(other)
        and other.stands()
        and other.first_listing() == offer.first_listing() {
      other.needs.stay.departure <= offer.needs.stay.arrival
        or offer.needs.stay.departure <= other.needs.stay.arrival
    }
  }

  standing = db.offers.all_with_key(it => it.standing_by_student, offer.first_listing()).to_list()
  standing.all(
    ((other_id, other)) => other_id == id or other.needs.stay.is_apart_from(offer.needs.stay)
  )
}

// The same of all the rows, with no index. It doesn't call `stands`, so a slip there would show.
pub spec fn homes_are_apart(db: State) -> Bool {
  every id: Text {
    every other_id: Text {
      if id != other_id
          and db.offers.row(id) is some(one)
          and db.offers.row(other_id) is some(other) {
        not (is_home(one) and is_home(other))
          or (one.link else one.listing_id) != (other.link else other.listing_id)
          or one.needs.stay.departure <= other.needs.stay.arrival
          or other.needs.stay.departure <= one.needs.stay.arrival
      }
    }
  }
}

spec fn is_home(offer: Offer) -> Bool {
  offer.status is :open or (offer.status is :accepted and offer.lengthens is none)
}

pub proof fn a_new_school_has_no_two_homes() { claim homes_are_apart(State {}) }

// A Room only holds nights that are available, and never holds one twice. This rule and the next
// make that true of the offers.
pub fn offers_are_held(before: State, after: State) -> Bool {
  after.offers.all_changes(before.offers, (id, was, now) => {
    offer = now else return true
    is_unchanged = was is some(earlier)
      and earlier.family_id == offer.family_id
      and earlier.hold() == offer.hold()
    is_unchanged or after.room_of(offer.family_id).holds.get(id) == offer.hold()
  })
}

pub fn holds_are_offered(before: State, after: State) -> Bool {
  after.families.all_changes(before.families, (id, _, _) => holds_follow_offers(before, after, id))
}

pub fn holds_follow_offers(before: State, after: State, family_id: Str) -> Bool {
  (was, now) = (before.room_of(family_id).holds, after.room_of(family_id).holds)
  was.all((id, _) => now.has(id) or is_offered(after, id, family_id, none))
    and now.all((id, hold) => was.get(id) == hold or is_offered(after, id, family_id, hold))
}

fn is_offered(db: State, id: Str, family_id: Str, hold: Hold?) -> Bool {
  db.offers.get(id) is some(offer) and offer.family_id == family_id and offer.hold() == hold
}
