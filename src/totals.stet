// Counts a vehicle's repair attempts and its days out of service.
import maps
import ./coverage { Window }
import ./visits { Visit }

// ## The rules
// The claims use these, and the code doesn't, so that a slip in either makes a proof fail.

// Whether a visit is an attempt inside the window, which it is if it starts there.
pub spec fn is_attempt(visit: Visit, window: Window) -> Bool {
  not visit.is_void
    and window.first_day.day_number() <= visit.date_in.day_number() <= window.last_day.day_number()
}

pub spec fn attempts_at(defect: Text, visits: Map<Int, Visit>, window: Window) -> Int {
  maps.count(visits, visit => visit.defect == defect and is_attempt(visit, window))
}

spec fn is_in_shop(visit: Visit, day: Int) -> Bool {
  not visit.is_void and visit.date_in.day_number() <= day <= visit.date_out.day_number()
}

// This counts days and not visits, so a day is counted once however many visits cover it.
pub spec fn days_out_of_service(visits: Map<Int, Visit>, window: Window) -> Int {
  range_list(window.first_day.day_number(), window.last_day.day_number() + 1)
    .count(day => any _, visit in visits { is_in_shop(visit, day) })
}

// ## Counting

pub data Totals {
  attempts: Map<Text, Int> = Map(),  // by defect
  days_out: Int = 0,
}

pub fn count(visits: Map<Int, Visit>, window: Window) -> Totals {
  claim every defect: Text {
    (result.attempts.get(defect) else 0) == attempts_at(defect, visits, window)
  }

  claim result.days_out == days_out_of_service(visits, window)

  in_order = visits.entry_list().sorted_by(entry => (day_in(entry), entry.key))
  first_day: Int = window.first_day.day_number()
  last_day: Int = window.last_day.day_number()
  var totals = Totals {}

  // The visits are taken by their day in, so no day before this one can be new.
  var next_day = first_day
  spec var latest_in = Int.min_value()
  for at, entry in in_order {
    invariant every defect: Text {
      (totals.attempts.get(defect) else 0) == in_order[..at].count(
        done => done.value.defect == defect and is_attempt(done.value, window)
      )
    }

    invariant totals.days_out
      == range_list(first_day, last_day + 1).count(day => covers(in_order[..at], day))
    invariant first_day <= next_day
    invariant every later in in_order[at..] { latest_in <= day_in(later) }
    invariant every day in max(first_day, latest_in)..=last_day {
      covers(in_order[..at], day) == (day < next_day)
    }

    visit = entry.value
    from = max(day_in(entry), next_day)
    through = min(visit.date_out.day_number(), last_day)
    spec latest_in = day_in(entry)
    spec earlier = in_order[..at]
    spec so_far = in_order[..at + 1]
    prove every day: Int {
      covers(so_far, day) == (covers(earlier, day) or is_in_shop(visit, day))
    }

    proof count_gains_run(
      first_day,
      last_day + 1,
      from,
      if visit.is_void { from } else { through + 1 },
      day => covers(earlier, day),
      day => covers(so_far, day),
    )

    if visit.is_void { continue }
    if first_day <= day_in(entry) <= last_day { totals.attempts.increment(visit.defect) }
    if from <= through {
      totals.days_out += through - from + 1
      next_day = through + 1
    }
  }

  proof count_same(
    range_list(first_day, last_day + 1),
    day => covers(in_order, day),
    day => any _, visit in visits { is_in_shop(visit, day) },
  )
  totals
}

pub type Entry = MapEntry<Int, Visit>

fn day_in(entry: Entry) -> Int { entry.value.date_in.day_number() }

// ## For the proofs

// Adding a visit that starts after the window closes changes neither total.
pub proof fn late_visit_never_counts(
  visits: Map<Int, Visit>,
  more: Map<Int, Visit>,
  late: Entry,
  window: Window,
) {
  require identical(more.entry_list(), visits.entry_list() + [late])
  require late.value.date_in.day_number() > window.last_day.day_number()
  claim every defect: Text {
    attempts_at(defect, more, window) == attempts_at(defect, visits, window)
  }

  claim days_out_of_service(more, window) == days_out_of_service(visits, window)
}

spec fn covers(entries: [Entry], day: Int) -> Bool {
  any entry in entries { is_in_shop(entry.value, day) }
}

// If `now` passes the same days as `before`, and also the run `from..to`, it counts that many more.
proof fn count_gains_run(
  start: Int,
  end: Int,
  from: Int,
  to: Int,
  before: fn(Int) -> Bool,
  now: fn(Int) -> Bool,
) {
  require start <= from
  require every day in start..end {
    if from <= day < to { now(day) and not before(day) } else { now(day) == before(day) }
  }

  claim range_list(start, end).count(now)
    == range_list(start, end).count(before) + max(min(to, end) - from, 0)
  decreases end - start

  if start < end { count_gains_run(start, end - 1, from, to, before, now) }
}
