// How the office finds a family for a student's listing.
import calls { Seen }
import server/backend { Now, Staff, Tx }
import ../share/nights { Stay, midnight_of, tonight_at }
import ./access
import ./account { name_of }
import ./line { Obstacle, Place, Round }
import ./listings
import ./moves
import ./offers { Offer, Status }
import ./refusals
import ./state { Needs, State }
import ./waits

// The offer that the coordinator is about to make. It's sent back only to be compared, so they
// can't use it to choose another family. `student_id` is a listing's id.
pub data Proposal { student_id: Text, family_id: Text, needs: Needs }

pub data NamedPlace {
  key family_id: Text,
  name: Text,
  waiting_nights: Int,
  is_turn_booked: Bool,
  obstacles: List<Obstacle>,
}

pub data MadeOffer {
  key id: Text,
  family_id: Text,
  family_name: Text,
  stay: Stay,
  status: Status,
  is_over: Bool,
  made_at: Moment,
  expires_at: Moment,
  line: List<NamedPlace>,
}

// A request to stay longer. `stay` is its extra nights.
pub data MadeRequest {
  key id: Text,
  family_name: Text,
  stay: Stay,
  status: Status,
  made_at: Moment,
  expires_at: Moment,
}

// Where things stand for a listing.
pub type Step = propose(Proposal) | nobody_suits | arrival_passed | made(MadeOffer)

// `line` is today's, or the one that the standing offer was made from.
pub data Placement { step: Step, line: List<NamedPlace>, earlier: List<MadeOffer> }

pub type HoursToAnswer = Int where 1 <= it <= 72, "Give the family from 1 to 72 hours."

export query of_student(staff: Staff, db: State, now: Now, id: Text) -> Placement {
  (needs, tonight) = (access.listing(db, staff, id).needs, tonight_at(now))
  made = db.offers.all_with_key(it => it.listing, id).reversed().to_list()
  earlier = made
    .filter(((_, offer)) => not offer.stands())
    .map(((key, offer)) => shown(db, key, offer, now))
  if made.first_where(((_, offer)) => offer.stands()) is some((offer_id, offer)) {
    current = shown(db, offer_id, offer, now)
    return Placement { line: current.line, step: :made(current), earlier }
  }

  if needs.stay.arrival < tonight {
    return Placement { step: :arrival_passed, line: [], earlier }
  }

  places = offers.line_for(db, id, needs, tonight)
  step: Step = match line.chosen(places) {
    some(place) => :propose(Proposal { student_id: id, family_id: place.family_id, needs })
    none => :nobody_suits
  }

  Placement { step, line: named(db, places), earlier }
}

// Gives the listing's requests to stay longer, from the newest.
export query requests(_: Staff, db: State, now: Now, id: Text) -> List<MadeRequest> {
  made = db.offers.all_with_key(it => it.requests, id).reversed().to_list()
  made.map(((key, request)) => MadeRequest {
    id: key,
    family_name: name_of(db, request.family_id),
    stay: request.needs.stay,
    status: request.status_at(now),
    made_at: request.made_at,
    expires_at: request.expires_at,
  })
}

// Returns the offer's id.
export mutation make_offer(
  staff: Staff,
  edit db: State,
  edit tx: Tx,
  seen: Seen<Proposal>,
  hours: HoursToAnswer,
) -> Text {
  listing_id = seen.value.student_id
  (needs, tonight) = (access.listing(db, staff, listing_id).needs, tonight_at(tx.now))
  if offers.has_standing_offer(db, listing_id) {
    fail calls.invalid("This student already has an open offer or a family.")
  }

  if needs.stay.arrival < tonight {
    fail calls.invalid("This student's arrival has passed. Change their dates first.")
  }

  refusals.check_unhindered(
    listings.open_offers(db, listing_id) + listings.other_homes(db, listing_id, needs.stay)
  )

  places = offers.line_for(db, listing_id, needs, tonight)
  family_id =
    line.chosen(places)?.family_id else fail calls.invalid("No family is suitable any more.")
  seen.check_unchanged(
    Proposal { student_id: listing_id, family_id, needs },
    message: "The student or the line has changed. Check whose turn it is, and press again.",
  )

  id = tx.new_id()
  db.rounds.insert(id, Round { stay: needs.stay, places, taken_out: db.taken_out() })
  offers.add(edit db, id, Offer {
    listing_id,
    family_id,
    needs,
    made_by: tx.user_id,
    made_at: tx.now,
    expires_at: offers.deadline(tx.now, hours, needs.stay),
    link: db.links.get(listing_id),
  })

  // An open offer isn't a guest, so it takes away nobody's waiting nights.
  proof waits.none_is_lost(old db, db, tonight)

  id
}

// This withdraws a request too.
export mutation withdraw(staff: Staff, edit db: State, edit tx: Tx, id: Text) {
  offer = access.offer(db, staff, id)
  offers.check_open(offer, tx.now)
  offers.save(edit db, id, Offer { ..offer, status: :withdrawn })
}

// Moves the deadline of an offer or a request to `hours` from now. One that has expired stays over.
export mutation give_more_time(
  staff: Staff,
  edit db: State,
  edit tx: Tx,
  id: Text,
  hours: HoursToAnswer,
) {
  claim identical(db, State { ..old db, offers: db.offers })
  claim db.offers.differs_only_at((old db).offers, id)
  claim if succeeds {
    (old db).offers.row(id) is some(was)
      and db.offers.row(id) == Offer {
        ..was,
        expires_at: min(tx.now + 1h * hours, midnight_of(was.needs.stay.arrival)),
      }
  }

  offer = access.offer(db, staff, id)
  db.offers.put(id, Offer { ..offer, expires_at: later_deadline(offer, tx.now, hours) })
}

fn later_deadline(offer: Offer, now: Moment, hours: HoursToAnswer) -> Moment {
  spec asked_for = min(now + 1h * hours, midnight_of(offer.needs.stay.arrival))
  claim succeeds == (offer.status is :open and now < offer.expires_at < asked_for)
  claim if succeeds { result == asked_for }

  offers.check_open(offer, now)
  deadline = offers.deadline(now, hours, offer.needs.stay)
  if deadline > offer.expires_at { return deadline }
  if offer.expires_at < midnight_of(offer.needs.stay.arrival) {
    fail calls.invalid("That would be no later than the present deadline.")
  }

  if offer.is_request() {
    fail calls.invalid(
      "The deadline can't be later than the midnight that ends the first extra night."
    )
  }

  fail calls.invalid("The deadline can't be later than the midnight that ends the first night.")
}

// Puts a family back in line for a listing that it declined or missed, or whose student moved out
// of it. `student_id` is the listing's id.
export mutation ask_again(_: Staff, edit db: State, student_id: Text, family_id: Text) {
  claim every id: Text {
    if (old db).offers.row(id) is some(was) {
      is_named =
        was.listing_id == student_id and was.family_id == family_id and not was.is_request()
      db.offers.row(id)?.may_repeat == (was.may_repeat or (is_named and not was.stands()))
    }
  }

  claim moves.only_cleared(old db, db, student_id, family_id)

  made = db.offers.all_with_key(it => it.listing, student_id).keys()
  for done, id in made {
    invariant offers.none_is_new_or_revived(old db, db)
    invariant every other: Text {
      if (old db).offers.row(other) is some(was) {
        is_put_back = made[..done].has(other) and was.family_id == family_id and not was.stands()
        db.offers.row(other) == Offer { ..was, may_repeat: was.may_repeat or is_put_back }
      }
    }

    if db.offers.get(id) is some(offer) and offer.family_id == family_id and not offer.stands() {
      db.offers.put(id, Offer { ..offer, may_repeat: true })
    }
  }

  moves.ask_again(edit db, student_id, family_id)
}

fn shown(db: State, id: Str, offer: Offer, now: Moment) -> MadeOffer {
  MadeOffer {
    id,
    family_id: offer.family_id,
    family_name: name_of(db, offer.family_id),
    stay: offer.needs.stay,
    status: offer.status_at(now),
    is_over: offer.needs.stay.is_over(tonight_at(now)),
    made_at: offer.made_at,
    expires_at: offer.expires_at,
    line: named(db, db.rounds.get(id)?.places else panic("each offer is saved with its round")),
  }
}

fn named(db: State, places: [Place]) -> List<NamedPlace> {
  places.map(place => NamedPlace {
    family_id: place.family_id,
    name: name_of(db, place.family_id),
    waiting_nights: place.standing.waiting_nights,
    is_turn_booked: place.standing.is_turn_booked,
    obstacles: place.obstacles,
  })
}
