// The brief's main rule, stated of the saved rows. It calls nothing in line.stet or offers.stet,
// which pick the family, so that a slip there can't change the rule too. Keep it that way.
import ../share/nights { Night }
import ./line { Obstacle, Place }
import ./moves
import ./offers { Offer, Status }
import ./room { Hold, Room }
import ./state { Family, Needs, State }

// Whether this family suits the student, and no other that suits goes before it.
pub fn is_in_turn(
  db: State,
  family_id: Str,
  listing_id: Str,
  needs: Needs,
  tonight: Night,
) -> Bool {
  chosen = db.families.get(family_id) else return false
  earlier = db.offers.all_with_key(it => it.listing, listing_id).values()
  left = moves.moved_out_of(db, listing_id)
  suits(family_id, chosen, needs, earlier, left)
    and db.families.all().to_list().all(((id, other)) => {
      not (suits(id, other, needs, earlier, left) and goes_before(other, chosen, needs, tonight))
    })
}

pub spec fn nobody_suits(db: State, listing_id: Str, needs: Needs) -> Bool {
  earlier = db.offers.all_with_key(it => it.listing, listing_id).values()
  left = moves.moved_out_of(db, listing_id)
  every (id, family) in db.families.entries() { not suits(id, family, needs, earlier, left) }
}

// `earlier` is the listing's offers so far, from the oldest, and `left` is the families that its
// student has moved out of.
pub fn suits(family_id: Str, family: Family, needs: Needs, earlier: [Offer], left: [Text]) -> Bool {
  (room, stay) = (family.room, needs.stay)
  family.is_active
    and not left.any(id => id == family_id)
    and needs.diets.all(diet => family.diets.has(diet))
    and every night in stay.arrival..stay.departure {
      room.available.has(night) and not room.is_taken(night)
    }
    and not has_let_go(family_id, needs, earlier, :declined)
    and not has_let_go(family_id, needs, earlier, :expired)
}

// Whether this same offer ended in that way when the family last had it, and the family hasn't been
// asked again since.
pub fn has_let_go(family_id: Str, needs: Needs, earlier: [Offer], ending: Status) -> Bool {
  any i in 0..earlier.size {
    is_same(earlier[i], family_id, needs)
      and earlier[i].status == ending
      and not earlier[i].may_repeat
      and every later in i + 1..earlier.size { not is_same(earlier[later], family_id, needs) }
  }
}

fn is_same(offer: Offer, family_id: Str, needs: Needs) -> Bool {
  offer.family_id == family_id and offer.needs == needs
}

// A room has a hold for each offer that's open or accepted, and for each open request.
pub fn is_turn_booked(family: Family, needs: Needs, tonight: Night) -> Bool {
  holds = family.room.holds.values()
  holds.count(hold => is_to_come(hold, tonight)) >= 2
    or holds.any(hold => is_to_come(hold, tonight) and hold.stay.arrival - needs.stay.arrival <= 28)
}

fn is_to_come(hold: Hold, tonight: Night) -> Bool {
  has_first_night_passed = hold.stay.arrival < tonight
  not hold.is_request and not has_first_night_passed
}

fn counted_wait(family: Family, needs: Needs, tonight: Night) -> Int {
  if is_turn_booked(family, needs, tonight) { 0 } else { family.room.waiting_nights(tonight).size }
}

pub fn goes_before(ours: Family, theirs: Family, needs: Needs, tonight: Night) -> Bool {
  (our_wait, their_wait) =
    (counted_wait(ours, needs, tonight), counted_wait(theirs, needs, tonight))
  if our_wait != their_wait { return our_wait > their_wait }
  (our_nights, their_nights) =
    (ours.room.promised_nights(tonight), theirs.room.promised_nights(tonight))
  if our_nights != their_nights { return our_nights < their_nights }
  (we_hosted, they_hosted) = (ours.room.hosted_nights(tonight), theirs.room.hosted_nights(tonight))
  if we_hosted != they_hosted { return we_hosted < they_hosted }
  ours.number < theirs.number
}

// A family with two guests to come gets no third while a suitable one has no nights offered or
// booked. This doesn't mention booked turns, so it still has to hold if their rule changes.
pub proof fn no_third_guest_while_a_room_is_empty(
  db: State,
  family_id: Str,
  listing_id: Str,
  needs: Needs,
  tonight: Night,
) {
  require is_in_turn(db, family_id, listing_id, needs, tonight)

  spec earlier = db.offers.all_with_key(it => it.listing, listing_id).values()
  claim if has_two_guests_to_come(db.room_of(family_id), tonight) {
    every (id, other) in db.families.entries() {
      if suits(id, other, needs, earlier, moves.moved_out_of(db, listing_id)) {
        other.room.promised_nights(tonight) > 0
      }
    }
  }
}

spec fn has_two_guests_to_come(room: Room, tonight: Night) -> Bool {
  room.holds.values().count(hold => not hold.is_request and hold.stay.arrival >= tonight) >= 2
}

// ## The reasons that are saved with an offer

// Whether this is an active family's place, with its real wait and just the obstacles that it has.
pub spec fn is_true_place(
  db: State,
  place: Place,
  listing_id: Str,
  needs: Needs,
  tonight: Night,
) -> Bool {
  family = db.families.row(place.family_id) else return false
  earlier = db.offers.all_with_key(it => it.listing, listing_id).values()
  family.is_active
    and place.standing.waiting_nights == family.room.waiting_nights(tonight).size
    and place.standing.is_turn_booked == is_turn_booked(family, needs, tonight)
    and place.standing.promised_nights == family.room.promised_nights(tonight)
    and place.standing.hosted_nights == family.room.hosted_nights(tonight)
    and place.standing.number == family.number
    and every obstacle: Obstacle {
      place.obstacles.has(obstacle) == match obstacle {
        :declined => has_let_go(place.family_id, needs, earlier, :declined)
        :missed => has_let_go(place.family_id, needs, earlier, :expired)
        :moved_out => moves.moved_out_of(db, listing_id).has(place.family_id)
        else => is_obstacle_at_home(obstacle, family, needs)
      }
    }
}

pub spec fn is_obstacle_at_home(obstacle: Obstacle, family: Family, needs: Needs) -> Bool {
  match obstacle {
    :cannot_cook(named) =>
      not named.is_empty() and named == needs.diets.filter(diet => not family.diets.has(diet))
    :unavailable => any night: Night {
      needs.stay.has(night) and not family.room.available.has(night)
    }
    :taken => any night: Night { needs.stay.has(night) and family.room.is_taken(night) }
    :declined | :missed | :moved_out => false
  }
}
