// Checks the dates that people enter.
import calls
import time { Date }
import ../share/nights { Night, Stay }

const nights_ahead = 366

// Refuses a date that has passed, or is too far off to plan for. The refusal is shown at `field`.
pub fn upcoming(date: Date, tonight: Night, field: Str) -> Night {
  night = date.day_number()
  if all_upcoming(tonight).has(night) { return night }
  if night < tonight {
    fail calls.invalid("That date has already passed.", field: field)
  }

  fail calls.invalid("Choose a date within a year from today.", field: field)
}

pub fn all_upcoming(tonight: Night) -> Stay {
  Stay { arrival: tonight, departure: tonight + nights_ahead + 1 }
}
