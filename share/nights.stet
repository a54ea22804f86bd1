// Nights and runs of nights, by the school's calendar.
import json { Json }
import time { Date }

// A night is the day number of its evening.
pub type Night = time.DayNumber

// Guatemala has no daylight saving time.
const behind_utc = 6h

// A guest who arrives up to this many days after a student uses up a family's turn for that
// student.
pub const booked_turn_days = 28

// This many guests to come use it up whenever they arrive. A sentence on the family's page has the
// number in words.
pub const booked_turn_guests = 2

// What the school's clocks show, as if they were in UTC.
pub fn on_school_clock(moment: Moment) -> Moment { moment - behind_utc }

// The first night that hasn't passed.
pub fn tonight_at(now: Moment) -> Night { time.date(on_school_clock(now)).day_number() }

pub fn date_of(night: Night) -> Date { Date.from_day_number(night) }

// The moment at which a night has passed.
pub fn midnight_of(night: Night) -> Moment { date_of(night).start_of_day() + 24h + behind_utc }

// The nights from `arrival` up to `departure`, which isn't one of them.
pub data Stay { arrival: Night, departure: Night } where arrival < departure
pub Stay is Json

pub fn Stay.has(self, night: Int) -> Bool { @arrival <= night < @departure }

// A stay isn't over until the day of leaving has passed too.
pub fn Stay.is_over(self, tonight: Night) -> Bool { @departure < tonight }

pub fn Stay.length(self) -> Int { @departure - @arrival }

pub fn Stay.nights(self) -> List<Night> { List.filled_by(@length(), i => Night(@arrival + i)) }

pub fn Stay.is_apart_from(self, other: Stay) -> Bool {
  claim result == every night: Night { not (@has(night) and other.has(night)) }

  @departure <= other.arrival or other.departure <= @arrival
}

test "a night passes at midnight in Guatemala, and not in UTC" {
  night = (Date.of(2027, 3, 1) else never).day_number()
  midnight = time.parse("2027-03-02T06:00:00Z") else never
  expect midnight_of(night) == midnight
  expect tonight_at(midnight - 1ms) == night and tonight_at(midnight) == night + 1
}
