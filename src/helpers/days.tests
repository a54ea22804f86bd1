// The dates that scenes use.
import time { Date }
import ../../share/nights { Stay }

// A scene starts on March 1, at 3 in the morning in Guatemala. `day` may be past the month's end.
pub fn march(day: Int) -> Date {
  (Date.of(2027, 3, 1) else never).plus_days(day - 1) else never
}

// These give a later date as a day of March, which is what the other helpers take.
pub fn april(day: Int) -> Int { 31 + day }
pub fn may(day: Int) -> Int { 61 + day }

pub fn april_stay(from: Int, to: Int) -> Stay {
  Stay { arrival: march(april(from)).day_number(), departure: march(april(to)).day_number() }
}
