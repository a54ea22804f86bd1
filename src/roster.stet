// Keeps the families in step with the accounts.
import server/backend { Tx }
import ../share/nights { Night, tonight_at }
import ./dates
import ./offers { Offer }
import ./roles
import ./state { Family, State }

// Call this after any change to an account. A family takes turns for as long as its account is
// enabled and has the family's role.
pub fn follow_account(edit db: State, edit tx: Tx, id: Str) {
  is_active = tx.members.get(id) is some(member)
    and not member.disabled
    and roles.with_rank(member.role) is :family

  if not is_active {
    retire(edit db, id, tonight_at(tx.now))
  } else if db.families.get(id) is some(family) {
    db.families.put(id, Family { ..family, is_active })
  } else {
    db.families.insert(id, Family { number: db.families.size() + 1 })
  }
}

// A family that can't sign in can't answer its offers, and shouldn't gather waiting nights.
fn retire(edit db: State, id: Str, tonight: Night) {
  for offer_id in db.room_of(id).holds.keys() {
    if db.offers.get(offer_id) is some(offer) and offer.status is :open {
      offers.save(edit db, offer_id, Offer { ..offer, status: :withdrawn })
    }
  }

  var family = db.families.get(id) else return
  family.is_active = false
  family.room.close(dates.all_upcoming(tonight))
  db.families.put(id, family)
}
