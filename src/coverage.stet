// A program's terms, and the coverage window that they give one vehicle.
import json { Json }
import sql { Row }
import time { Date }

pub type Months = Int where 1 <= it <= 1200
pub type Threshold = Int where 1 <= it <= 100_000

pub data Terms is Json, Row {
  coverage_months: Months,
  attempt_threshold: Threshold,
  day_threshold: Threshold,
}

// A date that a caller may send. The range leaves room for the longest window after it.
pub type Day = Date where 1900 <= it.year <= 2999, "must be in the years 1900 to 2999"

// Both days are inside the window.
pub data Window is Json { first_day: Date, last_day: Date }

pub spec fn Window.has(self, day: Date) -> Bool {
  @first_day.day_number() <= day.day_number() <= @last_day.day_number()
}

// Counts the whole months since delivery, as one would a baby's age. It's negative before then.
spec fn age_in_months(delivered_on: Date, day: Date) -> Int {
  months = (day.year - delivered_on.year) * 12 + day.month - delivered_on.month
  if day.day < delivered_on.day { months - 1 } else { months }
}

// Whether the window has just the days on which the vehicle is under `months` old.
pub spec fn Window.covers(self, delivered_on: Date, months: Int) -> Bool {
  every day: Date {
    @has(day) == (0 <= age_in_months(delivered_on, day) < months)
  }
}

// Returns the window that opens on delivery, and closes on the eve of the same day of the month,
// `months` later. If that month is too short to have such a day, all of it is covered.
pub fn window(delivered_on: Day, months: Months) -> Window {
  claim result.first_day == delivered_on
  claim result.covers(delivered_on, months)

  // No buyer is covered for less than the program's months, were they all Februaries.
  claim result.last_day.day_number() - delivered_on.day_number() + 1 >= 28 * months

  anniversary = delivered_on.plus_months(months) else panic("a Day leaves room for any window")
  last_day = if anniversary.day < delivered_on.day {
    anniversary
  } else {
    Date.from_day_number(anniversary.day_number() - 1)
  }

  proof time.date_round_trip_from_day(anniversary.day_number() - 1)

  // The window's last day is the last on which the vehicle is young enough.
  prove every day: Date {
    (day.day_number() <= last_day.day_number()) == (age_in_months(delivered_on, day) < months)
  }

  Window { first_day: delivered_on, last_day }
}
