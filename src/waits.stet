// For the proof of the rule that no change takes away a waiting night. Nothing here is built.
//
// If the prover can't see that a change keeps the rule, end the function that edits the room with
// `proof waits.none_is_lost(old db, db, tonight)`. There are two traps.
// - Give no claim to a helper that does so, such as `stays.cut_back` or `roster.retire`. Its
//   callers would then know only the claim, and not its edits, which the other rules' proofs have
//   to follow.
// - The proofs for `stays.shorten` and `hosting.accept` are fragile, and have been broken by steps
//   that had nothing to do with them. So run `stet prove --thorough` after changing either, or what
//   it calls. If this rule then fails, try without your new steps, or add one that says which rooms
//   are unchanged, as those two do.
import ../share/nights { Night }
import ./room
import ./state { State }

pub proof fn none_is_lost(before: State, after: State, tonight: Night) {
  require every id: Text {
    room.gains_no_past_guest(before.room_of(id), after.room_of(id), tonight)
  }

  claim every id: Text { keeps_wait(before, after, id, tonight) }

  prove every id: Text { keeps_wait(before, after, id, tonight) } by {
    room.no_new_guest_keeps_the_wait(before.room_of(id), after.room_of(id), tonight)
  }
}

spec fn keeps_wait(before: State, after: State, family_id: Text, tonight: Night) -> Bool {
  was = before.room_of(family_id).waiting_nights(tonight)
  after.room_of(family_id).waiting_nights(tonight).has_all(was)
}
