// The brief's main rule, stated of the saved rows. It calls nothing in line.stet or offers.stet,
// which pick the family, so that a slip there can't change the rule too. Keep it that way.
import ../share/nights { Night }
import ./offers { Offer }
import ./state { Family, Needs, State }

// Whether this family suits the student, and no other that suits goes before it.
pub fn is_in_turn(
  db: State,
  family_id: Str,
  student_id: Str,
  needs: Needs,
  tonight: Night,
) -> Bool {
  chosen = db.families.get(family_id) else return false
  earlier = db.offers.all_with_key(it => it.student, student_id).values()
  suits(family_id, chosen, needs, earlier) and db.families.all().to_list().all(((id, other)) => {
    not (suits(id, other, needs, earlier) and goes_before(other, chosen, tonight))
  })
}

pub spec fn nobody_suits(db: State, student_id: Str, needs: Needs) -> Bool {
  earlier = db.offers.all_with_key(it => it.student, student_id).values()
  every (id, family) in db.families.entries() { not suits(id, family, needs, earlier) }
}

// `earlier` is the student's offers so far, from the oldest.
pub fn suits(family_id: Str, family: Family, needs: Needs, earlier: [Offer]) -> Bool {
  (room, stay) = (family.room, needs.stay)
  family.is_active
    and needs.diets.all(diet => family.diets.has(diet))
    and every night in stay.arrival..stay.departure {
      room.available.has(night) and not room.is_taken(night)
    }
    and not has_let_go(family_id, needs, earlier)
}

// Whether the family declined or missed this same offer when it last had it, and hasn't been asked
// again since.
pub fn has_let_go(family_id: Str, needs: Needs, earlier: [Offer]) -> Bool {
  any i in 0..earlier.size {
    is_same(earlier[i], family_id, needs)
      and earlier[i].status is :declined | :expired
      and not earlier[i].may_repeat
      and every later in i + 1..earlier.size { not is_same(earlier[later], family_id, needs) }
  }
}

fn is_same(offer: Offer, family_id: Str, needs: Needs) -> Bool {
  offer.family_id == family_id and offer.needs == needs
}

pub fn goes_before(ours: Family, theirs: Family, tonight: Night) -> Bool {
  (our_wait, their_wait) =
    (ours.room.waiting_nights(tonight).size, theirs.room.waiting_nights(tonight).size)
  if our_wait != their_wait { return our_wait > their_wait }
  (our_nights, their_nights) =
    (ours.room.promised_nights(tonight), theirs.room.promised_nights(tonight))
  if our_nights != their_nights { return our_nights < their_nights }
  ours.number < theirs.number
}
