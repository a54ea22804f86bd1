// Changes of plan after a family has accepted a student.
import calls { Seen }
import time { Date }
import server/backend { Staff, Tx }
import ../share/nights { Night, Stay, tonight_at }
import ./access
import ./listings
import ./offers { Offer }
import ./roster
import ./state { State }

pub data Booking { offer_id: Text, stay: Stay }

// For a student who isn't coming, or never came. The family's wait is as if they'd never been
// booked.
export mutation cancel(staff: Staff, edit db: State, edit tx: Tx, seen: Seen<Booking>) {
  tonight = tonight_at(tx.now)
  offer = unfinished(db, staff, seen, tonight)
  offers.save(edit db, seen.value.offer_id, Offer { ..offer, status: :canceled })
  roster.close_freed_nights(edit db, offer.family_id, tonight)
}

// If the student `is_moving` to another family, they're listed again for the nights that are left,
// and aren't offered to any family that they've moved out of.
export mutation shorten(
  staff: Staff,
  edit db: State,
  edit tx: Tx,
  seen: Seen<Booking>,
  leaves: Date,
  is_moving: Bool,
) {
  tonight = tonight_at(tx.now)
  var offer = unfinished(db, staff, seen, tonight)
  (planned, departure) = (offer.needs.stay, leaves.day_number())
  if not (planned.arrival < departure < planned.departure) {
    fail calls.invalid(
      "Choose a day after they arrive, and before they were due to leave.",
      field: "leaves",
    )
  }

  var student = access.student(db, staff, offer.student_id)
  offer.needs.stay = Stay { arrival: planned.arrival, departure }
  student.needs = offer.needs
  db.put_student(offer.student_id, student)
  offers.save(edit db, seen.value.offer_id, offer)
  roster.close_freed_nights(edit db, offer.family_id, tonight)

  if is_moving {
    if tonight >= planned.departure {
      fail calls.invalid("They have no nights left for another family.")
    }

    student.needs.stay = Stay { arrival: max(departure, tonight), departure: planned.departure }
    _ = listings.add_move(edit db, edit tx, offer, student)
  }
}

fn unfinished(db: State, staff: Staff, seen: Seen<Booking>, tonight: Night) -> Offer {
  offer_id = seen.value.offer_id
  offer = access.offer(db, staff, offer_id)
  check_changeable(offer, tonight)
  seen.check_unchanged(Booking { offer_id, stay: offer.needs.stay })
  offer
}

fn check_changeable(offer: Offer, tonight: Night) {
  claim succeeds == (offer.status is :accepted and tonight <= offer.needs.stay.departure)

  if offer.status is not :accepted { fail calls.invalid("This stay isn't booked.") }
  if offer.needs.stay.is_over(tonight) {
    fail calls.invalid("This stay is over, so it can't be changed.")
  }
}
