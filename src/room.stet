// A family's room: when it's available, what it's held for, and how long it has waited.
import server/store
import ../share/nights { Night, Stay, booked_turn_days, booked_turn_guests }

// The nights of an offer that's open or accepted, or the extra nights of an open request.
pub data Hold { stay: Stay, is_accepted: Bool, is_request: Bool = false }

pub type Room {
  pub readonly available: Set<Night> = Set(),
  pub readonly holds: Map<Text, Hold> = Map(),  // by offer id
}
  // No offer includes a night when the room is unavailable.
  claim @holds.all((_, hold) => {
    every night in hold.stay.arrival..hold.stay.departure { @available.has(night) }
  })
  // No night is in two offers.
  // allow(slow-guard): Only the office adds holds, and a room gets a few dozen in a year.
  claim @holds.all((id, hold) => {
    @holds.all((other_id, other) => id == other_id or hold.stay.is_apart_from(other.stay))
  })

pub Room is store.Row

pub fn Room.new() -> Room { Room {} }

pub fn Room.is_taken(self, night: Night) -> Bool { @holds.any((_, hold) => hold.stay.has(night)) }

pub fn Room.has_guest(self, night: Night) -> Bool {
  @holds.any((_, hold) => hold.is_accepted and hold.stay.has(night))
}

pub fn Room.is_available_for(self, stay: Stay) -> Bool {
  claim result == every night: Night {
    if stay.has(night) { @available.has(night) }
  }

  every night in stay.arrival..stay.departure { @available.has(night) }
}

pub fn Room.is_taken_during(self, stay: Stay) -> Bool {
  claim result == any night: Night { stay.has(night) and @is_taken(night) }

  @holds.any((_, hold) => not hold.stay.is_apart_from(stay))
}

// The available but empty nights since the last guest.
pub fn Room.waiting_nights(self, tonight: Night) -> Set<Night> {
  claim every night: Night {
    result.has(night)
      == (@available.has(night) and night < tonight and every later: Night {
        if night <= later < tonight { not @has_guest(later) }
      })
  }

  last_guest = @last_guest_night(tonight)
  @available.filter(night => night < tonight and (last_guest else night - 1) < night)
}

// The latest night that has passed with a guest in the room.
pub fn Room.last_guest_night(self, tonight: Night) -> Night? {
  claim if result is some(last) { last < tonight and @has_guest(last) }
  claim every night: Night {
    if night < tonight and @has_guest(night) { result is some(last) and night <= last }
  }

  begun = @holds.values().filter(hold => hold.is_accepted and hold.stay.arrival < tonight)
  latest = try begun.max_by(hold => hold.stay.departure)
  min(latest.stay.departure, tonight) - 1
}

// Whether its offers use up the family's turn for a student who arrives on `arrival`.
pub fn Room.is_turn_booked(self, arrival: Night, tonight: Night) -> Bool {
  claim if result { @promised_nights(tonight) > 0 }

  to_come = @holds.values().filter(hold => not hold.is_request and tonight <= hold.stay.arrival)
  to_come.size >= booked_turn_guests
    or to_come.any(hold => hold.stay.arrival <= arrival + booked_turn_days)
}

// How many nights from tonight on are offered or booked.
pub fn Room.promised_nights(self, tonight: Night) -> Int {
  claim result
    == @holds.values().sum(hold => count_from(tonight, hold.stay.arrival, hold.stay.departure))

  prove every hold in @holds.values() {
    count_from(tonight, hold.stay.arrival, hold.stay.departure)
      == max(0, hold.stay.departure - max(hold.stay.arrival, tonight))
  }

  @holds.values().sum(hold => max(0, hold.stay.departure - max(hold.stay.arrival, tonight)))
}

// How many of the last 365 nights had a guest.
pub fn Room.hosted_nights(self, tonight: Night) -> Int {
  claim result == @holds.values()
    .filter(hold => hold.is_accepted)
    .sum(hold => count_from(tonight - 365, hold.stay.arrival, min(hold.stay.departure, tonight)))

  stays = @holds.values().filter(hold => hold.is_accepted)
  prove every hold in stays {
    count_from(tonight - 365, hold.stay.arrival, min(hold.stay.departure, tonight))
      == max(0, min(hold.stay.departure, tonight) - max(hold.stay.arrival, tonight - 365))
  }

  stays.sum(
    hold => max(0, min(hold.stay.departure, tonight) - max(hold.stay.arrival, tonight - 365))
  )
}

// Counts a stay's nights one at a time, leaving out those before `first`.
spec fn count_from(first: Int, arrival: Int, departure: Int) -> Int {
  claim result == max(0, departure - max(arrival, first))

  if departure <= arrival { return 0 }
  count_from(first, arrival + 1, departure) + if arrival >= first { 1 } else { 0 }
}

// ## Changes

pub fn Room.open(edit self, span: Stay) {
  claim every night: Night {
    @available.has(night) == ((old @available).has(night) or span.has(night))
  }

  claim identical(@holds, old @holds)

  for night in span.arrival..span.departure { @available.add(night) }
}

// Any of the nights that are taken stay available.
pub fn Room.close(edit self, span: Stay) {
  claim every night: Night {
    @available.has(night)
      == ((old @available).has(night) and (not span.has(night) or @is_taken(night)))
  }

  claim identical(@holds, old @holds)

  @available = @available.filter(night => not span.has(night) or @is_taken(night))
}

// Holds the room for an offer, in place of whatever it held for it. If the nights aren't all free,
// this returns false and changes nothing.
pub fn Room.hold(edit self, offer_id: Str, hold: Hold) -> Bool {
  is_free = @holds.all((id, other) => id == offer_id or other.stay.is_apart_from(hold.stay))
  if not (is_free and @is_available_for(hold.stay)) { return false }
  @holds[offer_id] = hold
  true
}

pub fn Room.release(edit self, offer_id: Str) { _ = @holds.swap_remove(offer_id) }

// ## For the proof that no change takes away a waiting night

pub proof fn no_new_guest_keeps_the_wait(was: Room, now: Room, tonight: Night) {
  require gains_no_past_guest(was, now, tonight)

  claim now.waiting_nights(tonight).has_all(was.waiting_nights(tonight))
}

// Whether the nights that have passed are as available as they were, and none has gained a guest.
pub spec fn gains_no_past_guest(was: Room, now: Room, tonight: Night) -> Bool {
  every night: Night {
    if night < tonight { now.available.has(night) == was.available.has(night) }
  }
    and every offer_id, hold in now.holds {
      not hold.is_accepted
        or tonight <= hold.stay.arrival
        or (was.holds.get(offer_id) is some(earlier)
          and has_no_new_past_night(earlier, hold, tonight))
    }
}

spec fn has_no_new_past_night(was: Hold, now: Hold, tonight: Night) -> Bool {
  was.is_accepted
    and was.stay.arrival == now.stay.arrival
    and min(now.stay.departure, tonight) <= was.stay.departure
}
