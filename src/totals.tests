import ./samples { Defect, Stay, january, numbered, visit }

fn in_january(logged: [Visit]) -> Totals { count(numbered(logged), january) }

expect in_january([]) == Totals {}

test "the day in and the day out both count" {
  expect in_january([visit("leak", 3, 3)]).days_out == 1
  expect in_january([visit("leak", 3, 7)]).days_out == 5
}

test "a day on which visits overlap counts once" {
  expect in_january([visit("leak", 5, 9), visit("brakes", 3, 5)]).days_out == 7
  expect in_january([visit("leak", 1, 10), visit("leak", 2, 3), visit("leak", 5, 12)]).days_out
    == 12
}

test "each defect has its own attempts" {
  totals = in_january([visit("leak", 1, 1), visit("brakes", 1, 1), visit("leak", 9, 9)])
  expect totals.attempts == Map.of_pairs([("leak", 2), ("brakes", 1)])
}

test "only the part of a visit that's inside the window counts" {
  expect in_january([visit("leak", -3, 1)]) == Totals { days_out: 2 }
  expect in_january([visit("leak", 30, 40)])
    == Totals { attempts: Map.of_pairs([("leak", 1)]), days_out: 1 }
  expect in_january([visit("leak", 31, 40)]) == Totals {}
}

test "the totals match ticking off a calendar" (stays: List<Stay>) {
  totals = in_january(stays.map(stay => stay.to_visit()))
  real = stays.filter(stay => not stay.is_void)

  var calendar = List.filled(31, false)
  for stay in real {
    for day in stay.day_in..=stay.day_in + stay.nights {
      if 0 <= day <= 30 { calendar[day] = true }
    }
  }

  expect totals.days_out == calendar.count(is_ticked => is_ticked)
  for defect in Defect.all {
    expected = real.count(stay => stay.defect == defect and 0 <= stay.day_in <= 30)
    expect (totals.attempts.get(defect.name) else 0) == expected
  }
}
