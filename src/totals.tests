import ./samples {
  Defect, NearJanuary, Stay, january, numbered, open_visit, three_tries_or_twenty_days, visit,
}

fn in_january(logged: [Visit], today: Int = 0) -> Totals {
  count(numbered(logged), january, three_tries_or_twenty_days, samples.date(today))
}

expect in_january([]) == Totals {}

test "the day in and the day out both count" {
  expect in_january([visit("leak", 3, 3)]).days_out == 1
  expect in_january([visit("leak", 3, 7)]).days_out == 5
}

test "a day on which visits overlap counts once" {
  expect in_january([visit("leak", 5, 9), visit("brakes", 3, 5)]).days_out == 7
  expect in_january([visit("leak", 1, 10), visit("leak", 2, 3), visit("leak", 5, 12)]).days_out
    == 12
}

test "each defect has its own attempts" {
  totals = in_january([visit("leak", 1, 1), visit("brakes", 1, 1), visit("leak", 9, 9)])
  expect totals.attempts == Map.of_pairs([("leak", 2), ("brakes", 1)])
}

test "only the part of a visit that's inside the window counts" {
  expect in_january([visit("leak", -3, 1)]) == Totals { days_out: 2 }
  expect in_january([visit("leak", 30, 40)])
    == Totals { attempts: Map.of_pairs([("leak", 1)]), days_out: 1 }
  expect in_january([visit("leak", 31, 40)]) == Totals {}
}

test "an open visit runs through today, or its day in if that's later, and stops with the window" {
  for (today, days) in [(3, 1), (5, 1), (6, 2), (30, 26), (400, 26)] {
    expect in_january([open_visit("leak", 5)], today).days_out == days
  }

  expect in_january([open_visit("leak", -3)], 1) == Totals { days_out: 2 }
  expect in_january([open_visit("leak", 31)], 40) == Totals {}
}

fn due_day(logged: [Visit], today: Int = 0) -> Int? {
  due_on(numbered(logged), january, three_tries_or_twenty_days, samples.date(today))
    .map(due => time.days_between(samples.delivered_on, due))
}

test "a flag is due on the day that takes the days to their threshold, if the window has it" {
  expect due_day([open_visit("leak", 0)], each(-400, 0, 18)) == 19
  expect due_day([open_visit("leak", -5)]) == 19
  expect due_day([open_visit("leak", 11)]) == 30
  expect due_day([open_visit("leak", 12)], each(12, 400)) is none
  expect due_day([visit("leak", 0, 18), Visit { ..open_visit("brakes", 5), is_void: true }]) is none

  // Days that are already counted bring it no nearer, even if they're after today.
  expect due_day([open_visit("leak", 2), visit("brakes", 2, 20)], 18) == 21
  expect due_day([open_visit("leak", 2), open_visit("brakes", 20)], 18) == 21
}

test "the totals match ticking off a calendar" (stays: List<Stay>, today: NearJanuary) {
  totals = in_january(stays.map(stay => stay.to_visit()), today)
  real = stays.filter(stay => not stay.is_void)

  var calendar = List.filled(31, false)
  for stay in real {
    for day in stay.day_in..=stay.last_day(today) {
      if 0 <= day <= 30 { calendar[day] = true }
    }
  }

  expect totals.days_out == calendar.count(is_ticked => is_ticked)
  for defect in Defect.all {
    expected = real.count(stay => stay.defect == defect and 0 <= stay.day_in <= 30)
    expect (totals.attempts.get(defect.name) else 0) == expected
  }
}

// ## The visit that crosses the line

fn crossed(logged: [Visit], today: Int = 0) -> (Int, Rule, Int)? {
  in_january(logged, today).crossing.map(found => (found.visit_id, found.rule, found.total))
}

test "a threshold is crossed when it's reached, and not before" {
  expect crossed([visit("leak", 0, 18)]) is none
  expect crossed([visit("leak", 0, 19)]) == (1, :days_out_of_service, 20)
  expect crossed([visit("leak", 1, 1), visit("leak", 2, 2), visit("brakes", 3, 3)]) is none
  expect crossed([visit("leak", 1, 1), visit("leak", 2, 2), visit("leak", 3, 3)])
    == (3, :attempts, 3)
}

test "visits cross the line in the order of their days, and then of their ids" {
  expect crossed([visit("leak", 9, 9), visit("leak", 1, 1), visit("leak", 5, 5)])
    == (1, :attempts, 3)
  expect crossed(List.filled(4, visit("leak", 1, 1))) == (3, :attempts, 3)
}

test "the crossing is the first visit to reach a threshold on a calendar" (
  stays: List<Stay>,
  today: NearJanuary,
) {
  var calendar = Set<Int>(), tried = List<Defect>()
  var expected: (Int, Rule, Int)? = none
  for day_in in -6..=30 {
    for at, stay in stays {
      if stay.is_void or stay.day_in != day_in or expected is not none { continue }
      if day_in >= 0 { tried.push(stay.defect) }
      for day in max(day_in, 0)..=min(stay.last_day(today), 30) { _ = calendar.add(day) }

      if tried.count(defect => defect == stay.defect) == 3 {
        expected = (at + 1, :attempts, 3)
      } else if calendar.size >= 20 {
        expected = (at + 1, :days_out_of_service, calendar.size)
      }
    }
  }

  expect crossed(stays.map(stay => stay.to_visit()), today) == expected
}
