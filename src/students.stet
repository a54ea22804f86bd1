// The office's list of students. Each entry is one listing, and each `id` here is a listing's.
import calls { Edit, Seen }
import fields
import time { Date }
import server/backend { Now, Staff, Tx }
import server/private_rows { Private }
import ../share/diets { Diet }
import ../share/nights { Night, Stay, date_of, tonight_at }
import ./access
import ./account
import ./dates
import ./listings
import ./offers { Status }
import ./state { Listing, Needs, Notes, State, UserName }

// A listing as the form has it.
pub data Details { name: UserName, arrival: Date, departure: Date, diets: List<Diet>, notes: Notes }

pub data Entry { key id: Text, details: Details }

pub type Stage = unplaced | offered | booked | staying | left

// `family` is the name of the one that has its offer, if any does.
pub data Listed {
  key id: Text,
  name: Text,
  arrival: Date,
  nights: Int,
  diets: List<Diet>,
  stage: Stage,
  family: Text,
  has_open_request: Bool,
}

pub Listed is fields.Fields

// Gives the listings whose day of leaving has passed, or else all the others.
export query list(staff: Staff, db: State, now: Now, have_left: Bool) -> List<Listed> {
  tonight = tonight_at(now)
  var listed = List<Listed>()
  for id in db.listings.all().keys() {
    listing = access.listing(db, staff, id)
    if listing.needs.stay.is_over(tonight) == have_left {
      listed.push(as_listed(db, id, listing, now))
    }
  }

  listed
}

// Gives the student's other listings, in order of arrival.
export query linked(staff: Staff, db: State, now: Now, id: Text) -> List<Listed> {
  listings.others(db, id)
    .map(other => as_listed(db, other, access.listing(db, staff, other), now))
    .sorted_by(it => it.arrival)
}

fn as_listed(db: State, id: Str, listing: Listing, now: Moment) -> Listed {
  Listing { name, needs, .. } = listing
  offer = offers.standing_offer(db, id)
  Listed {
    id,
    name,
    arrival: date_of(needs.stay.arrival),
    nights: needs.stay.length(),
    diets: needs.diets,
    stage: stage_of(offer?.status_at(now), needs.stay, tonight_at(now)),
    family: offer.map(it => account.name_of(db, it.family_id)) else "",
    has_open_request: offers.open_request(db, id) is some((_, request))
      and request.status_at(now) is :open,
  }
}

fn stage_of(status: Status?, stay: Stay, tonight: Night) -> Stage {
  match status {
    some(:open) => :offered
    some(:accepted) if tonight < stay.arrival => :booked
    some(:accepted) => if stay.is_over(tonight) { :left } else { :staying }
    else => :unplaced
  }
}

export query one(staff: Staff, db: State, id: Text) -> Entry {
  Entry { id, details: details_of(access.listing(db, staff, id)) }
}

export mutation add(_: Staff, edit db: State, edit tx: Tx, details: Details) -> Text {
  id = tx.new_id()
  listing = listing_from(details, upcoming_stay(details, tonight_at(tx.now)))
  db.listings.insert(id, Private(state.office, listing))
  id
}

export mutation update(
  staff: Staff,
  edit db: State,
  now: Now,
  id: Text,
  change: Edit<Details>,
) -> Details {
  saved = access.listing(db, staff, id)
  was = details_of(saved)
  details = change.over(was)

  // A name or a note can still be corrected after the student has arrived.
  has_same_dates = (details.arrival, details.departure) == (was.arrival, was.departure)
  stay = if has_same_dates { saved.needs.stay } else { upcoming_stay(details, tonight_at(now)) }
  listing = listing_from(details, stay)
  if listing.needs != saved.needs { check_unplaced(db, id) }
  listings.update(edit db, staff, id, saved, listing)
  details_of(listing)
}

export mutation remove(staff: Staff, edit db: State, seen: Seen<Entry>) {
  id = seen.value.id
  seen.check_unchanged(Entry { id, details: details_of(access.listing(db, staff, id)) })
  check_unplaced(db, id)
  listings.remove(edit db, id)
}

fn check_unplaced(db: State, id: Str) {
  if offers.has_standing_offer(db, id) {
    fail calls.invalid(
      "A family is counting on this student. Withdraw the offer or cancel the stay first."
    )
  }
}

fn upcoming_stay(details: Details, tonight: Night) -> Stay {
  arrival = dates.upcoming(details.arrival, tonight, "arrival")
  departure = dates.upcoming(details.departure, tonight, "departure")
  if arrival < departure { return Stay { arrival, departure } }
  fail calls.invalid("They have to leave after the day that they arrive.", field: "departure")
}

fn listing_from(details: Details, stay: Stay) -> Listing {
  needs = Needs { stay, diets: diets.in_order(details.diets) }
  Listing { name: details.name, notes: details.notes, needs }
}

fn details_of(listing: Listing) -> Details {
  Details {
    name: listing.name,
    arrival: date_of(listing.needs.stay.arrival),
    departure: date_of(listing.needs.stay.departure),
    diets: listing.needs.diets,
    notes: listing.notes,
  }
}
