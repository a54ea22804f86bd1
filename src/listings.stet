// A student who changes families has a listing for each stay. This keeps them linked, so that the
// student never has two homes for one night or a new offer while one is open, and a correction
// reaches them all. moves.stet keeps the student from a family that they've left.
import server/backend { Staff, Tx }
import server/private_rows { Private, Reader }
import ../share/hindrances { Hindrance }
import ../share/nights { Stay }
import ./access
import ./account { name_of }
import ./moves
import ./offers { Offer }
import ./rules
import ./state { Listing, State }

// ## Links

// Lists the student of a stay again, as one who is moving out of its family. Returns the new id.
pub fn add_move(edit db: State, edit tx: Tx, from: Offer, take listing: Listing) -> Text {
  id = tx.new_id()
  moves.record(edit db, from, id)
  db.listings.insert(id, Private(state.office, listing))
  db.links.insert(id, db.first_listing_of(from.listing_id))
  id
}

pub fn remove(edit db: State, id: Str) {
  db.listings.remove(id)
  moves.forget_listing(edit db, id)
  db.links.remove(id)
}

// The ids of the student's other listings.
pub fn others(db: State, listing_id: Str) -> List<Text> {
  // The rule about corrections shares this with the code that makes them.
  claim every id: Text { result.has(id) == is_other(db, id, listing_id) }

  first = db.first_listing_of(listing_id)
  linked = db.links.all_with_key(it => it.first, first).keys()
  ([first] + linked).filter(id => is_other(db, id, listing_id))
}

// Whether `id` is another listing of the same student.
pub fn is_other(db: State, id: Str, listing_id: Str) -> Bool {
  id != listing_id
    and db.listings.has(id)
    and db.first_listing_of(id) == db.first_listing_of(listing_id)
}

// ## Corrections

// Saves an edit of one listing, and passes a corrected name or notes on to the student's others.
pub fn update(edit db: State, staff: Staff, id: Str, was: Listing, now: Listing) {
  proved require db.listings.row(id) == Private(state.office, was)

  correct_other_listings(edit db, staff, id, was, now)
  db.put_listing(id, now)
  proof no_listing_is_missed(old db, db, id, was, now)
}

// Only what was corrected is passed on, since older listings may each have their own wording.
fn correct_other_listings(edit db: State, staff: Staff, id: Str, was: Listing, now: Listing) {
  claim identical(db, State { ..old db, listings: db.listings })
  claim if succeeds {
    every listing: Text {
      follows_correction(old db, db, listing, is_other(old db, listing, id), was, now)
    }
  }

  linked = others(db, id)
  for done, other_id in linked {
    invariant identical(db, State { ..old db, listings: db.listings })
    invariant every listing: Text {
      follows_correction(old db, db, listing, linked[..done].has(listing), was, now)
    }

    var other = access.listing(db, staff, other_id)
    if now.name != was.name { other.name = now.name }
    if now.notes != was.notes { other.notes = now.notes }
    db.put_listing(other_id, other)
  }
}

// ## What the other listings hold

// The open offers of all the student's listings. Requests don't count.
pub fn open_offers(db: State, listing_id: Str) -> List<Hindrance> {
  claim result.is_empty() == every id: Text {
    if db.offers.row(id) is some(offer) and offer.status is :open and offer.lengthens is none {
      (offer.link else offer.listing_id) != db.first_listing_of(listing_id)
    }
  }

  db.offers
    .all_with_key(it => it.standing_by_student, db.first_listing_of(listing_id))
    .values()
    .filter(offer => offer.status is :open and not offer.is_request())
    .map(offer => Hindrance.open_offer(name_of(db, offer.family_id), offer.needs.stay))
}

// The homes that the student already has offered, requested or booked on any of these nights.
pub fn other_homes(db: State, listing_id: Str, stay: Stay) -> List<Hindrance> {
  claim result.is_empty() == every id: Text {
    if db.offers.row(id) is some(offer)
        and offer.stands()
        and offer.first_listing() == db.first_listing_of(listing_id) {
      offer.needs.stay.is_apart_from(stay)
    }
  }

  standing =
    db.offers.all_with_key(it => it.standing_by_student, db.first_listing_of(listing_id)).values()
  var found = List<Hindrance>()
  for done, offer in standing {
    invariant found.is_empty() == standing[..done].all(it => it.needs.stay.is_apart_from(stay))

    if offer.needs.stay.is_apart_from(stay) { continue }
    found.push_unique(:elsewhere(name_of(db, offer.family_id), held_by(db, offer.listing_id)))
  }

  found
}

// The nights of a listing's standing offer, with those of any open request.
fn held_by(db: State, listing_id: Str) -> Stay {
  stay = offers.standing_offer(db, listing_id)?.needs.stay else panic("a request is for a stay")
  (_, request) = offers.open_request(db, listing_id) else return stay
  Stay { ..stay, departure: request.needs.stay.departure }
}

// ## For the proofs about corrections

// Whether a linked listing gained what was corrected and nothing else, or any other is unchanged.
spec fn follows_correction(
  before: State,
  after: State,
  id: Text,
  is_linked: Bool,
  was: Listing,
  now: Listing,
) -> Bool {
  if not is_linked { return after.listings.row(id) == before.listings.row(id) }
  any earlier: Listing {
    before.listings.row(id) == Private(state.office, earlier)
      and after.listings.row(id) == Private(state.office, Listing {
        name: if now.name == was.name { earlier.name } else { now.name },
        notes: if now.notes == was.notes { earlier.notes } else { now.notes },
        needs: earlier.needs,
      })
  }
}

proof fn no_listing_is_missed(before: State, after: State, id: Text, was: Listing, now: Listing) {
  require identical(after.links, before.links)
  require before.listings.row(id) == Private(state.office, was)
  require after.listings.row(id) == Private(state.office, now)
  require every other: Text {
    other == id or follows_correction(before, after, other, is_other(before, other, id), was, now)
  }

  claim every listing: Text {
    every reader: Reader { rules.others_have_correction(before, after, listing, reader) }
  }

  prove every other: Text { after.listings.has(other) == before.listings.has(other) }
  prove every other: Text {
    every reader: Reader {
      if rules.listing_in(before, other, reader) is some(earlier)
          and rules.listing_in(after, other, reader) is some(later) {
        is_linked = before.first_listing_of(other) == before.first_listing_of(id)
        later.name == (if is_linked and now.name != was.name { now.name } else { earlier.name })
          and later.notes
            == (if is_linked and now.notes != was.notes { now.notes } else { earlier.notes })
      }
    }
  }
}
