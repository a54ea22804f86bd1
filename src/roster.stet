// Keeps the families in step with the accounts.
import server/backend { Tx }
import ../share/nights { Night, tonight_at }
import ./dates
import ./offers { Offer }
import ./roles
import ./rules
import ./state { Family, State }
import ./waits

// Call this after any change to an account. A family takes turns for as long as its account is
// enabled and has the family's role.
pub fn follow_account(edit db: State, edit tx: Tx, id: Str) {
  is_active = tx.members.get(id) is some(member)
    and not member.disabled
    and roles.with_rank(member.role) is :family

  if not is_active {
    retire(edit db, id, tonight_at(tx.now))
  } else if db.families.get(id) is some(family) {
    db.families.put(id, Family { ..family, is_active })
  } else {
    db.families.insert(id, Family { number: db.families.size() + 1 })
  }
}

// A family that can't sign in can't answer its offers, and shouldn't gather waiting nights.
fn retire(edit db: State, id: Str, tonight: Night) {
  for offer_id in db.room_of(id).holds.keys() {
    invariant offers.none_is_new_or_revived(old db, db)
    invariant every other: Text { is_same_or_withdrawn(old db, db, other) }
    invariant every family_id: Text { only_lost_holds(old db, db, family_id) }
    invariant every family_id: Text { lost_holds_are_withdrawn(old db, db, family_id) }

    if db.offers.get(offer_id) is some(offer) and offer.status is :open {
      offers.save(edit db, offer_id, Offer { ..offer, status: :withdrawn })
    }
  }

  _ = db.families.update(id, family => {
    family.is_active = false
    family.room.close(dates.all_upcoming(tonight))
  })

  // These are steps and not claims, which would hide the rest of this function from the rules'
  // proofs.
  proof waits.none_is_lost(old db, db, tonight)
  prove every family_id: Text { rules.holds_follow_offers(old db, db, family_id) }
}

// Call this after freeing some of a family's nights. If it has left the line, they're closed like
// the rest, or it would gather waiting nights while nobody could be offered to it.
pub fn close_freed_nights(edit db: State, id: Str, tonight: Night) {
  _ = db.families.update(id, family => {
    if not family.is_active { family.room.close(dates.all_upcoming(tonight)) }
  })
}

// ## For the proofs about offers

spec fn is_same_or_withdrawn(before: State, after: State, id: Text) -> Bool {
  was = before.offers.row(id) else return after.offers.row(id) is none
  after.offers.row(id) == was
    or (was.status is :open and after.offers.row(id) == Offer { ..was, status: :withdrawn })
}

// ## For the proof that no change takes away a waiting night

spec fn only_lost_holds(before: State, after: State, family_id: Text) -> Bool {
  if after.families.row(family_id) is some(now) {
    before.families.row(family_id) is some(was)
      and identical(now.room.available, was.room.available)
      and every offer_id, hold in now.room.holds { was.room.holds.get(offer_id) == hold }
  } else {
    before.families.row(family_id) is none
  }
}

// ## For the proof that a room's holds only change with its offers

spec fn lost_holds_are_withdrawn(before: State, after: State, family_id: Text) -> Bool {
  (some(was), some(now)) =
    (before.families.row(family_id), after.families.row(family_id)) else return true
  every id: Text {
    if was.room.holds.has(id) and not now.room.holds.has(id) {
      after.offers.row(id) is some(offer)
        and offer.family_id == family_id
        and offer.status is :withdrawn
    }
  }
}
