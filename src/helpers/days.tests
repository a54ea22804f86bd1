// The dates that scenes use. A scene starts on March 1, 2027, at 3 in the morning in Guatemala.
import time { Date }
import ../../share/nights { Stay }

pub fn calendar_date(year: Int, month: Int, day: Int) -> Date {
  Date.of(year, month, day) else panic("there's no such date")
}

pub fn march(day: Int) -> Date { calendar_date(2027, 3, day) }
pub fn april(day: Int) -> Date { calendar_date(2027, 4, day) }
pub fn may(day: Int) -> Date { calendar_date(2027, 5, day) }
pub fn august(day: Int) -> Date { calendar_date(2027, 8, day) }
pub fn october(day: Int) -> Date { calendar_date(2027, 10, day) }

// The last night of a scene's first twelve months.
pub fn end_of_year() -> Date { calendar_date(2028, 2, 29) }

pub fn days_after(date: Date, days: Int) -> Date { date.plus_days(days) else never }

pub fn stay_between(arrival: Date, departure: Date) -> Stay {
  Stay { arrival: arrival.day_number(), departure: departure.day_number() }
}

pub fn april_stay(from: Int, to: Int) -> Stay { stay_between(april(from), april(to)) }
