// Counts a vehicle's repair attempts and its days out of service, and finds the visit that took
// either to its threshold.
import json { Json }
import sql { Row }
import time { Date }
import ./coverage { Terms, Window }
import ./visits { Visit }

// ## The rules
// The claims use these, and the code doesn't, so that a slip in either makes a proof fail.

// A visit, with its id as the key.
pub type LoggedVisit = MapEntry<Int, Visit>

// Whether a visit is an attempt inside the window, which it is if it starts there.
pub spec fn is_attempt(visit: Visit, window: Window) -> Bool {
  not visit.is_void and window.has(visit.date_in)
}

pub spec fn attempts_at(defect: Text, visits: [LoggedVisit], window: Window) -> Int {
  visits.count(logged => logged.value.defect == defect and is_attempt(logged.value, window))
}

// An open visit counts as if its day out were today, or its day in if that's later.
spec fn last_day_out(visit: Visit, today: Date) -> Int {
  if visit.date_out is some(date_out) { return date_out.day_number() }
  if visit.date_in.day_number() > today.day_number() {
    visit.date_in.day_number()
  } else {
    today.day_number()
  }
}

// Whether the visit has the vehicle out of service on this day.
spec fn covers_day(visit: Visit, day: Int, today: Date) -> Bool {
  not visit.is_void and visit.date_in.day_number() <= day <= last_day_out(visit, today)
}

spec fn covers(visits: [LoggedVisit], day: Int, today: Date) -> Bool {
  any logged in visits { covers_day(logged.value, day, today) }
}

// This counts days and not visits, so a day is counted once however many visits cover it.
pub spec fn days_out_of_service(visits: [LoggedVisit], window: Window, today: Date) -> Int {
  range_list(window.first_day.day_number(), window.last_day.day_number() + 1)
    .count(day => covers(visits, day, today))
}

pub spec fn reaches_threshold(
  visits: [LoggedVisit],
  window: Window,
  terms: Terms,
  today: Date,
) -> Bool {
  days_out_of_service(visits, window, today) >= terms.day_threshold or any defect: Text {
    attempts_at(defect, visits, window) >= terms.attempt_threshold
  }
}

// ## Counting

pub type Rule = attempts | days_out_of_service
pub Rule is Json
pub Rule is Row

// The first visit with which a total reaches its threshold. It has copies of the visit's details,
// so that a flag still shows them after the visit is corrected.
pub data Crossing is Json, Row {
  visit_id: Int,
  defect: Text,
  date_in: Date,
  date_out: Date?,  // none if the visit was open
  rule: Rule,
  total: Int,  // as it stood after this visit
  threshold: Int,
}

// Whether the crossing is a true copy of a visit that has a day inside the window.
pub spec fn Crossing.is_among(self, visits: Map<Int, Visit>, window: Window, today: Date) -> Bool {
  visits.get(@visit_id) is some(visit)
    and not visit.is_void
    and visit.defect == @defect
    and visit.date_in == @date_in
    and visit.date_out == @date_out
    and @date_in.day_number() <= window.last_day.day_number()
    and last_day_out(visit, today) >= window.first_day.day_number()
}

// Visits are taken by their day in, and then in the order logged.
spec fn is_earlier(logged: LoggedVisit, day: Int, id: Int) -> Bool {
  logged.value.date_in.day_number() < day
    or (logged.value.date_in.day_number() == day and logged.key < id)
}

// Whether the visits before this one reach no threshold, and with it they reach the one that's
// recorded, at the total that's recorded. If they reach both, that's the one for attempts.
pub spec fn Crossing.is_first_among(
  self,
  visits: [LoggedVisit],
  window: Window,
  terms: Terms,
  today: Date,
) -> Bool {
  earlier = visits.filter(logged => is_earlier(logged, @date_in.day_number(), @visit_id))
  so_far = visits.filter(logged => is_earlier(logged, @date_in.day_number(), @visit_id + 1))
  attempts = attempts_at(@defect, so_far, window)
  not reaches_threshold(earlier, window, terms, today) and @total >= @threshold and match @rule {
    :attempts => @total == attempts and @threshold == terms.attempt_threshold
    :days_out_of_service => @total == days_out_of_service(so_far, window, today)
      and @threshold == terms.day_threshold
      and attempts < terms.attempt_threshold
  }
}

pub data Totals {
  attempts: Map<Text, Int> = Map(),  // by defect
  days_out: Int = 0,
  crossing: Crossing? = none,
}

pub fn count(visits: Map<Int, Visit>, window: Window, terms: Terms, today: Date) -> Totals {
  claim every defect: Text {
    (result.attempts.get(defect) else 0) == attempts_at(defect, visits.entry_list(), window)
  }

  claim result.days_out == days_out_of_service(visits.entry_list(), window, today)
  claim (result.crossing is not none)
    == reaches_threshold(visits.entry_list(), window, terms, today)
  claim if result.crossing is some(crossing) { crossing.is_among(visits, window, today) }
  claim if result.crossing is some(crossing) {
    crossing.is_first_among(visits.entry_list(), window, terms, today)
  }

  in_order = visits.entry_list().sorted_by(logged => (day_in(logged), logged.key))
  first_day: Int = window.first_day.day_number()
  last_day: Int = window.last_day.day_number()
  var totals = Totals {}
  proof permutation_distinct(in_order, visits.entry_list(), logged => logged.key)
  prove every j in 0..in_order.size {
    every i in 0..j {
      is_earlier(in_order[i], day_in(in_order[j]), in_order[j].key)
    }
  }

  // The visits are taken by their day in, so no day before this one can be new.
  var next_day = first_day
  spec var latest_in = Int.min_value()
  for at, logged in in_order {
    invariant every defect: Text {
      (totals.attempts.get(defect) else 0) == attempts_at(defect, in_order[..at], window)
    }

    invariant totals.days_out == days_out_of_service(in_order[..at], window, today)
    invariant first_day <= next_day
    invariant every later in in_order[at..] { latest_in <= day_in(later) }
    invariant every day in max(first_day, latest_in)..=last_day {
      covers(in_order[..at], day, today) == (day < next_day)
    }

    invariant (totals.crossing is not none)
      == (totals.days_out >= terms.day_threshold or any defect: Text {
        (totals.attempts.get(defect) else 0) >= terms.attempt_threshold
      })

    invariant if totals.crossing is some(crossing) { crossing.is_among(visits, window, today) }
    invariant if totals.crossing is some(crossing) {
      crossing.is_first_among(visits.entry_list(), window, terms, today)
    }

    visit = logged.value
    from = max(day_in(logged), next_day)
    through = min(day_out(logged, today), last_day)
    spec latest_in = day_in(logged)
    spec earlier = in_order[..at]
    spec so_far = in_order[..at + 1]
    prove every day: Int {
      covers(so_far, day, today) == (covers(earlier, day, today) or covers_day(visit, day, today))
    }

    proof count_gains_run(
      first_day,
      last_day + 1,
      from,
      if visit.is_void { from } else { through + 1 },
      day => covers(earlier, day, today),
      day => covers(so_far, day, today),
    )

    if visit.is_void { continue }
    if first_day <= day_in(logged) <= last_day { totals.attempts.increment(visit.defect) }
    if from <= through {
      totals.days_out += through - from + 1
      next_day = through + 1
    }

    proof same_totals_as_prefix(
      visits.entry_list(),
      in_order,
      at,
      day_in(logged),
      logged.key,
      window,
      today,
    )
    proof same_totals_as_prefix(
      visits.entry_list(),
      in_order,
      at + 1,
      day_in(logged),
      logged.key + 1,
      window,
      today,
    )
    if totals.crossing is none { totals.crossing = totals.crossed_by(logged, terms) }
  }

  proof same_totals(visits.entry_list(), in_order, window, today)
  totals
}

// Call this once the visit has been counted. If it takes both totals to their thresholds, the rule
// that's recorded is the one for attempts.
fn Totals.crossed_by(self, logged: LoggedVisit, terms: Terms) -> Crossing? {
  Visit { defect, date_in, date_out, .. } = logged.value
  attempts = @attempts.get(defect) else 0
  (rule, total, threshold) = if attempts >= terms.attempt_threshold {
    (Rule.attempts, attempts, terms.attempt_threshold)
  } else if @days_out >= terms.day_threshold {
    (Rule.days_out_of_service, @days_out, terms.day_threshold)
  } else {
    return none
  }

  Crossing { visit_id: logged.key, defect, date_in, date_out, rule, total, threshold }
}

fn day_in(logged: LoggedVisit) -> Int { logged.value.date_in.day_number() }

fn day_out(logged: LoggedVisit, today: Date) -> Int {
  max(day_in(logged), (logged.value.date_out else today).day_number())
}

// Returns the first day on which the days out of service would reach their threshold, if nothing
// but today changed. It's none if that day never comes.
pub fn due_on(visits: Map<Int, Visit>, window: Window, terms: Terms, today: Date) -> Date? {
  proved require days_out_of_service(visits.entry_list(), window, today) < terms.day_threshold
  claim every day: Date {
    (days_out_of_service(visits.entry_list(), window, day) >= terms.day_threshold)
      == (result is some(due) and due.day_number() <= day.day_number())
  }

  prove every a: Date, b: Date {
    if a.day_number() <= b.day_number()
        or b == window.last_day
        or not has_open(visits.entry_list()) {
      days_out_of_service(visits.entry_list(), window, a)
        <= days_out_of_service(visits.entry_list(), window, b)
    }
  } by {
    days_never_fall(visits.entry_list(), window, a, b)
  }

  if visits.all((_, visit) => visit.is_void or visit.date_out is not none) { return none }
  if count(visits, window, terms, window.last_day).days_out < terms.day_threshold { return none }

  // The days never fall as time passes, so this halves the time between the two.
  var too_soon = today, due = window.last_day
  while due.day_number() - too_soon.day_number() > 1 {
    invariant days_out_of_service(visits.entry_list(), window, too_soon) < terms.day_threshold
    invariant days_out_of_service(visits.entry_list(), window, due) >= terms.day_threshold

    middle = Date.from_day_number((too_soon.day_number() + due.day_number()).floor_div(2))
    if count(visits, window, terms, middle).days_out < terms.day_threshold {
      too_soon = middle
    } else {
      due = middle
    }
  }

  due
}

// ## For the proofs

// Adding a visit that starts after the window closes changes neither total.
pub proof fn late_visit_never_counts(
  visits: [LoggedVisit],
  late: LoggedVisit,
  window: Window,
  today: Date,
) {
  require late.value.date_in.day_number() > window.last_day.day_number()
  claim every defect: Text {
    attempts_at(defect, visits + [late], window) == attempts_at(defect, visits, window)
  }

  claim days_out_of_service(visits + [late], window, today)
    == days_out_of_service(visits, window, today)
}

// Closing a visit on today's date changes neither total.
pub proof fn closing_today_changes_no_total(
  visits: [LoggedVisit],
  at: Int,
  closed: LoggedVisit,
  window: Window,
  today: Date,
) {
  require 0 <= at < visits.size, visits[at].value.date_out is none
  require closed.value.date_out == some(today)
  require closed.value.date_in == visits[at].value.date_in
    and closed.value.defect == visits[at].value.defect
    and closed.value.is_void == visits[at].value.is_void

  spec after = visits.with_item_at(at, closed)
  claim every defect: Text {
    attempts_at(defect, after, window) == attempts_at(defect, visits, window)
  }

  claim days_out_of_service(after, window, today) == days_out_of_service(visits, window, today)

  count_same(
    range_list(window.first_day.day_number(), window.last_day.day_number() + 1),
    day => covers(after, day, today),
    day => covers(visits, day, today),
  )
}

// Renaming a defect changes no day, and gives all of its attempts to the new name.
pub proof fn renaming_moves_only_attempts(
  before: [LoggedVisit],
  after: [LoggedVisit],
  from: Text,
  to: Text,
) {
  require after.size == before.size,
    every at, logged in before {
      after[at].value
        == if logged.value.defect == from {
          Visit { ..logged.value, defect: to }
        } else {
          logged.value
        }
    }

  claim every window: Window, today: Date {
    days_out_of_service(after, window, today) == days_out_of_service(before, window, today)
  } by {
    count_same(
      range_list(window.first_day.day_number(), window.last_day.day_number() + 1),
      day => covers(after, day, today),
      day => covers(before, day, today),
    )
  }

  claim every window: Window {
    if from != to {
      attempts_at(from, after, window) == 0
        and attempts_at(to, after, window)
          == attempts_at(from, before, window) + attempts_at(to, before, window)
    }
  }
}

spec fn has_open(visits: [LoggedVisit]) -> Bool {
  any logged in visits { not logged.value.is_void and logged.value.date_out is none }
}

// Time only adds days, and adds none once the window has closed, or if no visit is open.
proof fn days_never_fall(visits: [LoggedVisit], window: Window, a: Date, b: Date) {
  claim if a.day_number() <= b.day_number() or b == window.last_day or not has_open(visits) {
    days_out_of_service(visits, window, a) <= days_out_of_service(visits, window, b)
  }

  if a.day_number() <= b.day_number() or b == window.last_day or not has_open(visits) {
    count_at_most(
      range_list(window.first_day.day_number(), window.last_day.day_number() + 1),
      day => covers(visits, day, a),
      day => covers(visits, day, b),
    )
  }
}

// The totals don't depend on the order of the visits.
proof fn same_totals(a: [LoggedVisit], b: [LoggedVisit], window: Window, today: Date) {
  require is_permutation(a, b)
  claim every defect: Text {
    attempts_at(defect, a, window) == attempts_at(defect, b, window)
  }

  claim days_out_of_service(a, window, today) == days_out_of_service(b, window, today)

  count_same(
    range_list(window.first_day.day_number(), window.last_day.day_number() + 1),
    day => covers(a, day, today),
    day => covers(b, day, today),
  )
}

// If the visits before `day` and `id` are the first `size` in order, those have the same totals.
proof fn same_totals_as_prefix(
  visits: [LoggedVisit],
  in_order: [LoggedVisit],
  size: Int,
  day: Int,
  id: Int,
  window: Window,
  today: Date,
) {
  require is_permutation(visits, in_order), 0 <= size <= in_order.size
  require every at, logged in in_order { is_earlier(logged, day, id) == (at < size) }

  spec earlier = visits.filter(logged => is_earlier(logged, day, id))
  claim every defect: Text {
    attempts_at(defect, earlier, window) == attempts_at(defect, in_order[..size], window)
  }

  claim days_out_of_service(earlier, window, today)
    == days_out_of_service(in_order[..size], window, today)

  filter_is_prefix(in_order, size, logged => is_earlier(logged, day, id))
  same_totals(earlier, in_order[..size], window, today)
}

proof fn filter_is_prefix<T: Exact>(items: [T], size: Int, test: fn(T) -> Bool) {
  require 0 <= size <= items.size, every at, item in items { test(item) == (at < size) }
  claim identical(items.filter(test), items[..size])
  decreases items.size

  if items.size > 0 {
    filter_is_prefix(items[..items.size - 1], min(size, items.size - 1), test)
  }
}

proof fn count_at_most(days: [Int], before: fn(Int) -> Bool, now: fn(Int) -> Bool) {
  require every day in days { not before(day) or now(day) }
  claim days.count(before) <= days.count(now)
}

// If `now` passes the same days as `before`, and also the run `from..to`, it counts that many more.
proof fn count_gains_run(
  start: Int,
  end: Int,
  from: Int,
  to: Int,
  before: fn(Int) -> Bool,
  now: fn(Int) -> Bool,
) {
  require start <= from
  require every day in start..end {
    if from <= day < to { now(day) and not before(day) } else { now(day) == before(day) }
  }

  claim range_list(start, end).count(now)
    == range_list(start, end).count(before) + max(min(to, end) - from, 0)
  decreases end - start

  if start < end { count_gains_run(start, end - 1, from, to, before, now) }
}
