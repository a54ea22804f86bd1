// Checks the dates that people enter.
import calls
import time { Date }
import ../share/nights { Night }

const nights_ahead = 366

// Refuses a date that has passed, or is too far off to plan for. The refusal is shown at `field`.
pub fn upcoming(date: Date, tonight: Night, field: Str) -> Night {
  night = date.day_number()
  if is_upcoming(night, tonight) { return night }
  if night < tonight {
    fail calls.invalid("That date has already passed.", field: field)
  }

  fail calls.invalid("Choose a date within a year from today.", field: field)
}

pub fn is_upcoming(night: Night, tonight: Night) -> Bool {
  tonight <= night <= tonight + nights_ahead
}
