// A program's terms, and the coverage window that they give one vehicle.
import json { Json }
import sql { Row }
import time { Date }

pub type Months = Int where 1 <= it <= 1200
pub type Threshold = Int where 1 <= it <= 100_000

pub data Terms is Row {
  coverage_months: Months,
  attempt_threshold: Threshold,
  day_threshold: Threshold,
}

// A date that a caller may send. The range leaves room for the longest window after it.
pub type Day = Date where 1900 <= it.year <= 2999, "must be in the years 1900 to 2999"

// Both days are inside the window.
pub data Window is Json { first_day: Date, last_day: Date }

// Returns the window that opens on delivery, and closes on the eve of the same day of the month,
// `months` later. If that month is too short to have such a day, all of it is covered.
pub fn window(delivered_on: Day, months: Months) -> Window {
  claim result.first_day == delivered_on

  anniversary = delivered_on.plus_months(months) else panic("a Day leaves room for any window")
  last_day = if anniversary.day < delivered_on.day {
    anniversary
  } else {
    Date.from_day_number(anniversary.day_number() - 1)
  }

  Window { first_day: delivered_on, last_day }
}
