// The nights that a family's room is available.
import calls
import time { Date }
import server/backend { Now, User }
import ../share/nights { Night, Stay, date_of, tonight_at }
import ./access
import ./dates
import ./room { Room }
import ./state { State }

// An empty night that has passed is `waited` while it counts, and `spent` once a guest has come.
pub type NightKind = unavailable | available | offered | guest | waited | spent

pub data Day { key night: Night, kind: NightKind, may_change: Bool }
pub data Month { key first: Night, days: List<Day> }
pub data Calendar { tonight: Night, months: List<Month> }

// How many months after this one a calendar begins.
pub type MonthOffset = Int where -120 <= it <= 11

pub type Availability = available | unavailable

export query mine(user: User, db: State, now: Now, offset: MonthOffset) -> Calendar {
  two_months(access.own_family(db, user).room, tonight_at(now), offset)
}

// `first` and `last` are both among the nights that are set.
export mutation set_nights(
  user: User,
  edit db: State,
  now: Now,
  first: Date,
  last: Date,
  to: Availability,
) {
  var family = access.own_family(db, user)
  span = nights_from(first, last, tonight_at(now))
  match to {
    :available => family.room.open(span)
    :unavailable => {
      if family.room.is_taken_during(span) {
        fail calls.invalid(
          "You have an offer or a guest on those dates. Decline the offer, or call the office."
        )
      }

      family.room.close(span)
    }
  }

  db.families.put(user.id, family)
}

fn nights_from(first: Date, last: Date, tonight: Night) -> Stay {
  arrival = dates.upcoming(first, tonight, "first")
  departure = dates.upcoming(last, tonight, "last") + 1
  if arrival < departure { return Stay { arrival, departure } }
  fail calls.invalid("The last night can't be before the first.", field: "last")
}

pub fn two_months(room: Room, tonight: Night, offset: MonthOffset) -> Calendar {
  months = [offset, offset + 1].map(n => {
    month = Stay { arrival: first_of_month(tonight, n), departure: first_of_month(tonight, n + 1) }
    Month { first: month.arrival, days: days_of(room, tonight, month) }
  })

  Calendar { tonight, months }
}

fn first_of_month(tonight: Night, offset: Int) -> Night {
  first = date_of(tonight).with_day(1).plus_months(offset) else panic("the year is under 9999")
  first.day_number()
}

pub fn days_of(room: Room, tonight: Night, span: Stay) -> List<Day> {
  waiting = room.waiting_nights(tonight)
  span.nights().map(night => Day {
    night,
    kind: kind_of(
      is_available: room.available.has(night),
      has_guest: room.has_guest(night),
      is_waiting: waiting.has(night),
      has_passed: night < tonight,
      is_taken: room.is_taken(night),
    ),
    may_change: dates.all_upcoming(tonight).has(night) and not room.is_taken(night),
  })
}

table kind_of(
  is_available: Bool,
  has_guest: Bool,
  is_waiting: Bool,
  has_passed: Bool,
  is_taken: Bool,
) -> NightKind {
  false | _    | _    | _    | _    => :unavailable
  _     | true | _    | _    | _    => :guest
  _     | _    | true | _    | _    => :waited
  _     | _    | _    | true | _    => :spent
  _     | _    | _    | _    | true => :offered
  _     | _    | _    | _    | _    => :available
}
