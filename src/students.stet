// The arriving students, whom the office enters.
import calls { Edit, Seen }
import fields
import time { Date }
import server/backend { Now, Staff, Tx }
import server/private_rows { Private, Reader }
import ../share/diets { Diet }
import ../share/nights { Night, Stay, date_of, tonight_at }
import ./access
import ./account
import ./dates
import ./listings
import ./offers { Status }
import ./rules
import ./state { Needs, Notes, State, Student, UserName }

// A student as the form has them.
pub data Details { name: UserName, arrival: Date, departure: Date, diets: List<Diet>, notes: Notes }

pub data Entry { key id: Text, details: Details }

pub type Stage = unplaced | offered | booked | staying | left

// `family` is the name of the one that has their offer, if any does.
pub data Listed {
  key id: Text,
  name: Text,
  arrival: Date,
  nights: Int,
  diets: List<Diet>,
  stage: Stage,
  family: Text,
  has_open_request: Bool,
}

pub Listed is fields.Fields

// Gives the students who have left, or else all the others.
export query list(staff: Staff, db: State, now: Now, have_left: Bool) -> List<Listed> {
  tonight = tonight_at(now)
  var listed = List<Listed>()
  for id in db.students.all().keys() {
    student = access.student(db, staff, id)
    if student.needs.stay.is_over(tonight) == have_left {
      listed.push(as_listed(db, id, student, now))
    }
  }

  listed
}

// Gives the student's other listings, in order of arrival.
export query linked(staff: Staff, db: State, now: Now, id: Text) -> List<Listed> {
  listings.others(db, id)
    .map(other => as_listed(db, other, access.student(db, staff, other), now))
    .sorted_by(it => it.arrival)
}

fn as_listed(db: State, id: Str, student: Student, now: Moment) -> Listed {
  Student { name, needs, .. } = student
  offer = offers.standing_offer(db, id)
  Listed {
    id,
    name,
    arrival: date_of(needs.stay.arrival),
    nights: needs.stay.length(),
    diets: needs.diets,
    stage: stage_of(offer?.status_at(now), needs.stay, tonight_at(now)),
    family: offer.map(it => account.name_of(db, it.family_id)) else "",
    has_open_request: offers.open_request(db, id) is some((_, request))
      and request.status_at(now) is :open,
  }
}

fn stage_of(status: Status?, stay: Stay, tonight: Night) -> Stage {
  match status {
    some(:open) => :offered
    some(:accepted) if tonight < stay.arrival => :booked
    some(:accepted) => if stay.is_over(tonight) { :left } else { :staying }
    else => :unplaced
  }
}

export query one(staff: Staff, db: State, id: Text) -> Entry {
  Entry { id, details: details_of(access.student(db, staff, id)) }
}

export mutation add(_: Staff, edit db: State, edit tx: Tx, details: Details) -> Text {
  id = tx.new_id()
  student = student_from(details, upcoming_stay(details, tonight_at(tx.now)))
  db.students.insert(id, Private(state.office, student))
  id
}

export mutation update(
  staff: Staff,
  edit db: State,
  now: Now,
  id: Text,
  change: Edit<Details>,
) -> Details {
  saved = access.student(db, staff, id)
  was = details_of(saved)
  details = change.over(was)

  // A name or a note can still be corrected after the student has arrived.
  has_same_dates = (details.arrival, details.departure) == (was.arrival, was.departure)
  stay = if has_same_dates { saved.needs.stay } else { upcoming_stay(details, tonight_at(now)) }
  student = student_from(details, stay)
  if student.needs != saved.needs { check_unplaced(db, id) }
  correct_other_listings(edit db, staff, id, saved, student)
  db.put_student(id, student)
  proof no_listing_is_missed(old db, db, id, saved, student)
  details_of(student)
}

// Only what was corrected is passed on, since older listings may each have their own wording.
fn correct_other_listings(edit db: State, staff: Staff, id: Str, was: Student, now: Student) {
  claim identical(db, State { ..old db, students: db.students })
  claim if succeeds {
    every listing: Text {
      follows_correction(old db, db, listing, listings.is_other(old db, listing, id), was, now)
    }
  }

  linked = listings.others(db, id)
  for done, other_id in linked {
    invariant identical(db, State { ..old db, students: db.students })
    invariant every listing: Text {
      follows_correction(old db, db, listing, linked[..done].has(listing), was, now)
    }

    var other = access.student(db, staff, other_id)
    if now.name != was.name { other.name = now.name }
    if now.notes != was.notes { other.notes = now.notes }
    db.put_student(other_id, other)
  }
}

export mutation remove(staff: Staff, edit db: State, seen: Seen<Entry>) {
  id = seen.value.id
  seen.check_unchanged(Entry { id, details: details_of(access.student(db, staff, id)) })
  check_unplaced(db, id)
  db.students.remove(id)
  db.moves.remove(id)
  db.own_moves.remove(id)
  db.links.remove(id)
}

fn check_unplaced(db: State, id: Str) {
  if offers.has_standing_offer(db, id) {
    fail calls.invalid(
      "A family is counting on this student. Withdraw the offer or cancel the stay first."
    )
  }
}

fn upcoming_stay(details: Details, tonight: Night) -> Stay {
  arrival = dates.upcoming(details.arrival, tonight, "arrival")
  departure = dates.upcoming(details.departure, tonight, "departure")
  if arrival < departure { return Stay { arrival, departure } }
  fail calls.invalid("They have to leave after the day that they arrive.", field: "departure")
}

fn student_from(details: Details, stay: Stay) -> Student {
  needs = Needs { stay, diets: diets.in_order(details.diets) }
  Student { name: details.name, notes: details.notes, needs }
}

fn details_of(student: Student) -> Details {
  Details {
    name: student.name,
    arrival: date_of(student.needs.stay.arrival),
    departure: date_of(student.needs.stay.departure),
    diets: student.needs.diets,
    notes: student.notes,
  }
}

// ## For the proofs about corrections

// Whether a linked listing gained what was corrected and nothing else, or any other is unchanged.
spec fn follows_correction(
  before: State,
  after: State,
  id: Text,
  is_linked: Bool,
  was: Student,
  now: Student,
) -> Bool {
  if not is_linked { return after.students.row(id) == before.students.row(id) }
  any earlier: Student {
    before.students.row(id) == Private(state.office, earlier)
      and after.students.row(id) == Private(state.office, Student {
        name: if now.name == was.name { earlier.name } else { now.name },
        notes: if now.notes == was.notes { earlier.notes } else { now.notes },
        needs: earlier.needs,
      })
  }
}

proof fn no_listing_is_missed(before: State, after: State, id: Text, was: Student, now: Student) {
  require identical(after.links, before.links)
  require before.students.row(id) == Private(state.office, was)
  require after.students.row(id) == Private(state.office, now)
  require every other: Text {
    other == id
      or follows_correction(before, after, other, listings.is_other(before, other, id), was, now)
  }

  claim every listing: Text {
    every reader: Reader { rules.others_have_correction(before, after, listing, reader) }
  }

  prove every other: Text { after.students.has(other) == before.students.has(other) }
  prove every other: Text {
    every reader: Reader {
      if rules.student_in(before, other, reader) is some(earlier)
          and rules.student_in(after, other, reader) is some(later) {
        is_linked = before.first_listing_of(other) == before.first_listing_of(id)
        later.name == (if is_linked and now.name != was.name { now.name } else { earlier.name })
          and later.notes
            == (if is_linked and now.notes != was.notes { now.notes } else { earlier.notes })
      }
    }
  }
}
