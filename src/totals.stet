// Counts a vehicle's repair attempts and its days out of service, and finds the visit that took
// either to its threshold.
import json { Json }
import maps
import sql { Row }
import time { Date }
import ./coverage { Terms, Window }
import ./visits { Visit }

// ## The rules
// The claims use these, and the code doesn't, so that a slip in either makes a proof fail.

// Whether a visit is an attempt inside the window, which it is if it starts there.
pub spec fn is_attempt(visit: Visit, window: Window) -> Bool {
  not visit.is_void and window.has(visit.date_in)
}

pub spec fn attempts_at(defect: Text, visits: Map<Int, Visit>, window: Window) -> Int {
  maps.count(visits, visit => visit.defect == defect and is_attempt(visit, window))
}

spec fn is_in_shop(visit: Visit, day: Int) -> Bool {
  not visit.is_void and visit.date_in.day_number() <= day <= visit.date_out.day_number()
}

// This counts days and not visits, so a day is counted once however many visits cover it.
pub spec fn days_out_of_service(visits: Map<Int, Visit>, window: Window) -> Int {
  range_list(window.first_day.day_number(), window.last_day.day_number() + 1)
    .count(day => any _, visit in visits { is_in_shop(visit, day) })
}

pub spec fn reaches_threshold(visits: Map<Int, Visit>, window: Window, terms: Terms) -> Bool {
  days_out_of_service(visits, window) >= terms.day_threshold or any defect: Text {
    attempts_at(defect, visits, window) >= terms.attempt_threshold
  }
}

// ## Counting

pub type Rule = attempts | days_out_of_service
pub Rule is Json
pub Rule is Row

// The first visit with which a total reaches its threshold. It has copies of the visit's details,
// so that a flag still shows them after the visit is corrected.
pub data Crossing is Json, Row {
  visit_id: Int,
  defect: Text,
  date_in: Date,
  date_out: Date,
  rule: Rule,
  total: Int,  // as it stood after this visit
  threshold: Int,
}

// Whether the crossing is a true copy of a visit that has a day inside the window.
pub spec fn Crossing.is_among(self, visits: Map<Int, Visit>, window: Window) -> Bool {
  visits.get(@visit_id) is some(visit)
    and not visit.is_void
    and visit.defect == @defect
    and visit.date_in == @date_in
    and visit.date_out == @date_out
    and @date_in.day_number() <= window.last_day.day_number()
    and @date_out.day_number() >= window.first_day.day_number()
}

pub data Totals {
  attempts: Map<Text, Int> = Map(),  // by defect
  days_out: Int = 0,
  crossing: Crossing? = none,
}

pub fn count(visits: Map<Int, Visit>, window: Window, terms: Terms) -> Totals {
  claim every defect: Text {
    (result.attempts.get(defect) else 0) == attempts_at(defect, visits, window)
  }

  claim result.days_out == days_out_of_service(visits, window)
  claim (result.crossing is not none) == reaches_threshold(visits, window, terms)
  claim if result.crossing is some(crossing) { crossing.is_among(visits, window) }

  in_order = visits.entry_list().sorted_by(entry => (day_in(entry), entry.key))
  first_day: Int = window.first_day.day_number()
  last_day: Int = window.last_day.day_number()
  var totals = Totals {}

  // The visits are taken by their day in, so no day before this one can be new.
  var next_day = first_day
  spec var latest_in = Int.min_value()
  for at, entry in in_order {
    invariant every defect: Text {
      (totals.attempts.get(defect) else 0) == in_order[..at].count(
        done => done.value.defect == defect and is_attempt(done.value, window)
      )
    }

    invariant totals.days_out
      == range_list(first_day, last_day + 1).count(day => covers(in_order[..at], day))
    invariant first_day <= next_day
    invariant every later in in_order[at..] { latest_in <= day_in(later) }
    invariant every day in max(first_day, latest_in)..=last_day {
      covers(in_order[..at], day) == (day < next_day)
    }

    invariant (totals.crossing is not none)
      == (totals.days_out >= terms.day_threshold or any defect: Text {
        (totals.attempts.get(defect) else 0) >= terms.attempt_threshold
      })

    invariant if totals.crossing is some(crossing) { crossing.is_among(visits, window) }

    visit = entry.value
    from = max(day_in(entry), next_day)
    through = min(visit.date_out.day_number(), last_day)
    spec latest_in = day_in(entry)
    spec earlier = in_order[..at]
    spec so_far = in_order[..at + 1]
    prove every day: Int {
      covers(so_far, day) == (covers(earlier, day) or is_in_shop(visit, day))
    }

    proof count_gains_run(
      first_day,
      last_day + 1,
      from,
      if visit.is_void { from } else { through + 1 },
      day => covers(earlier, day),
      day => covers(so_far, day),
    )

    if visit.is_void { continue }
    if first_day <= day_in(entry) <= last_day { totals.attempts.increment(visit.defect) }
    if from <= through {
      totals.days_out += through - from + 1
      next_day = through + 1
    }

    if totals.crossing is none { totals.crossing = totals.crossed_by(entry, terms) }
  }

  proof count_same(
    range_list(first_day, last_day + 1),
    day => covers(in_order, day),
    day => any _, visit in visits { is_in_shop(visit, day) },
  )
  totals
}

// Call this once the visit has been counted. If it takes both totals to their thresholds, the rule
// that's recorded is the one for attempts.
fn Totals.crossed_by(self, entry: Entry, terms: Terms) -> Crossing? {
  Visit { defect, date_in, date_out, .. } = entry.value
  attempts = @attempts.get(defect) else 0
  (rule, total, threshold) = if attempts >= terms.attempt_threshold {
    (Rule.attempts, attempts, terms.attempt_threshold)
  } else if @days_out >= terms.day_threshold {
    (Rule.days_out_of_service, @days_out, terms.day_threshold)
  } else {
    return none
  }

  Crossing { visit_id: entry.key, defect, date_in, date_out, rule, total, threshold }
}

pub type Entry = MapEntry<Int, Visit>

fn day_in(entry: Entry) -> Int { entry.value.date_in.day_number() }

// ## For the proofs

// Adding a visit that starts after the window closes changes neither total.
pub proof fn late_visit_never_counts(
  visits: Map<Int, Visit>,
  more: Map<Int, Visit>,
  late: Entry,
  window: Window,
) {
  require identical(more.entry_list(), visits.entry_list() + [late])
  require late.value.date_in.day_number() > window.last_day.day_number()
  claim every defect: Text {
    attempts_at(defect, more, window) == attempts_at(defect, visits, window)
  }

  claim days_out_of_service(more, window) == days_out_of_service(visits, window)
}

spec fn covers(entries: [Entry], day: Int) -> Bool {
  any entry in entries { is_in_shop(entry.value, day) }
}

// If `now` passes the same days as `before`, and also the run `from..to`, it counts that many more.
proof fn count_gains_run(
  start: Int,
  end: Int,
  from: Int,
  to: Int,
  before: fn(Int) -> Bool,
  now: fn(Int) -> Bool,
) {
  require start <= from
  require every day in start..end {
    if from <= day < to { now(day) and not before(day) } else { now(day) == before(day) }
  }

  claim range_list(start, end).count(now)
    == range_list(start, end).count(before) + max(min(to, end) - from, 0)
  decreases end - start

  if start < end { count_gains_run(start, end - 1, from, to, before, now) }
}
