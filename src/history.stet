// All that's known of one vehicle, as one value, and the changes that can be made to it.
import error
import json { AsText, Json }
import maps
import sql { Row }
import time { Date }
import ./coverage { Day, Terms, Window }
import ./inputs
import ./totals { Crossing }
import ./visits { Action, Visit, VisitChange, today }

pub type Vin = Text where is_vin(it), "must be 17 digits and capital letters, with no I, O or Q"

fn is_vin(text: Str) -> Bool {
  text.size == 17 and text.bytes.all(c => c is '0'..='9' | 'A'..='H' | 'J'..='N' | 'P' | 'R'..='Z')
}

pub data Vehicle is Json, Row { program_id: Int, delivered_on: Day }

// `flag_due_on` is worked out at each change, and saved so that vehicles can be found by it.
pub data VehicleRow is Row { details: Vehicle, flag_due_on: Date? = none }

pub data Claim is Row { complaint: Text }
pub data Reversal { reversed_by: Int, reversed_at: Moment, reason: Text }
pub Reversal is Json { is_saved = true }

// A flag stands until it has a reversal.
pub data Flag is Row { crossing: Crossing, raised_at: Moment, reversal: AsText<Reversal>? = none }

// Each Map's keys are its rows' ids.
pub data History {
  vehicle: VehicleRow,
  claims: Map<Int, Claim> = Map(),
  visits: Map<Int, Visit> = Map(),
  flags: Map<Int, Flag> = Map(),
}

// What a history is loaded into.
pub const blank = History {
  vehicle: VehicleRow {
    details: Vehicle { program_id: 0, delivered_on: Date { year: 1970, month: 1, day: 1 } },
  },
}

// A whole history is loaded for each change, so it has a limit on its claims and on its visits.
const max_claims = 1000
const max_visits = 1000

pub type Change =
  | log_claim(Int, Claim)
  | log_visit(Int, Visit)
  | correct_visit(Int, Visit)
  | void_visit(Int)
  | rename_defect(from: Text, to: Text)
  | correct_vehicle(Vehicle)
  | reverse_flag(Int, Reversal)
  | new_terms
  | new_day

pub fn History.is_flagged(self) -> Bool {
  claim result == not every _, flag in @flags { flag.reversal is not none }

  @flags.any((_, flag) => flag.reversal is none)
}

fn History.window(self, terms: Terms) -> Window {
  claim result.covers(@vehicle.details.delivered_on, terms.coverage_months)

  coverage.window(@vehicle.details.delivered_on, terms.coverage_months)
}

fn History.crossing(self, terms: Terms, now: Moment) -> Crossing? {
  totals.count(@visits, @window(terms), terms, today(now)).crossing
}

// Returns each defect's attempts, by its saved name.
pub fn History.attempts(self, terms: Terms, now: Moment) -> Map<Text, Int> {
  totals.count(@visits, @window(terms), terms, today(now)).attempts
}

spec fn History.reaches_threshold(self, terms: Terms, day: Date) -> Bool {
  totals.reaches_threshold(@visits.entry_list(), @window(terms), terms, day)
}

// Whether the visit with this id counts, as a stay for that defect from that day.
spec fn History.has_stay(self, id: Int, defect: Text, date_in: Date) -> Bool {
  @visits.get(id) is some(visit)
    and not visit.is_void
    and visit.defect == defect
    and visit.date_in == date_in
}

spec fn History.counts_twice(self, a: Int, b: Int) -> Bool {
  a != b
    and @visits.get(a) is some(visit)
    and not visit.is_void
    and @has_stay(b, visit.defect, visit.date_in)
}

// Whether giving this id these details would make it a repeat, of a stay that it doesn't have yet.
spec fn History.would_repeat(self, id: Int, visit: Visit) -> Bool {
  not visit.is_void
    and not @has_stay(id, visit.defect, visit.date_in)
    and any other: Int { @has_stay(other, visit.defect, visit.date_in) }
}

// Whether the first visit is still open, though the vehicle came back later with the same defect.
spec fn is_forgotten(first: Visit, second: Visit) -> Bool {
  first.outcome == :in_shop
    and not first.is_void
    and not second.is_void
    and first.defect == second.defect
    and first.date_in.day_number() < second.date_in.day_number()
}

spec fn History.has_forgotten(self, a: Int, b: Int) -> Bool {
  @visits.get(a) is some(first) and @visits.get(b) is some(second) and is_forgotten(first, second)
}

// Whether giving this id these details would make it one of such a pair.
spec fn History.would_forget(self, id: Int, visit: Visit) -> Bool {
  any other_id, other in @visits {
    other_id != id and (is_forgotten(visit, other) or is_forgotten(other, visit))
  }
}

spec fn History.allows_rename(self, from: Text, to: Text) -> Bool {
  (any _, visit in @visits { visit.defect == from })
    and (from == to or every id, visit in @visits {
      if visit.defect == from {
        not @would_repeat(id, Visit { ..visit, defect: to })
          and not @would_forget(id, Visit { ..visit, defect: to })
      }
    })
}

// The limits are written out, so that lowering `max_claims` or `max_visits` makes a proof fail.
spec fn History.allows(self, change: Change, terms: Terms, now: Moment) -> Bool {
  match change {
    :log_claim(id, _) => not @claims.has(id) and @claims.size < 1000
    :log_visit(id, visit) => not @visits.has(id)
      and @visits.size < 1000
      and @claims.has(visit.claim_id)
      and not @would_repeat(id, visit)
      and not @would_forget(id, visit)
    :correct_visit(id, visit) => @visits.has(id)
      and @claims.has(visit.claim_id)
      and not @would_repeat(id, visit)
      and not @would_forget(id, visit)
    :void_visit(id) => @visits.has(id)
    :rename_defect(from, to) => @allows_rename(from, to)
    :reverse_flag(id, _) => @flags.get(id) is some(flag)
      and flag.reversal is none
      and not @reaches_threshold(terms, today(now))
    :correct_vehicle(_) | :new_terms | :new_day => true
  }
}

// Makes the change, recounts, and raises a flag or works out when one will be due. `terms` are
// those of the program that the vehicle is in after the change. Returns an entry for the
// record for each visit that has changed. Defects' names are compared exactly, so a request's go
// through defect_names.stet first.
pub fn History.apply(edit self, change: Change, terms: Terms, now: Moment) -> List<VisitChange> {
  claim if succeeds and change is not :reverse_flag(_, _) {
    @is_flagged() == (@reaches_threshold(terms, today(now)) or (old self).is_flagged())
  }

  // Whatever the change, no buyer who has reached a threshold is left without a flag.
  claim if succeeds and @reaches_threshold(terms, today(now)) { @is_flagged() }

  // If it's left alone, a vehicle with no flag is due on just the days when it reaches a threshold.
  claim if succeeds and @is_flagged() { @vehicle.flag_due_on is none }
  claim every day: Date {
    if succeeds and not @is_flagged() {
      @reaches_threshold(terms, day)
        == (@vehicle.flag_due_on is some(due) and due.day_number() <= day.day_number())
    }
  }

  // Whatever the change, no stay comes to be counted twice. An earlier build may have saved one so.
  claim every a: Int, b: Int {
    if @counts_twice(a, b) { (old self).counts_twice(a, b) }
  }

  // Whatever the change, no visit comes to be open with a later one for its defect.
  claim every a: Int, b: Int {
    if @has_forgotten(a, b) { (old self).has_forgotten(a, b) }
  }

  // A flag is never removed, and all that can happen to it is that it's reversed, once.
  claim every id, flag in old @flags {
    @flags.get(id) == some(flag)
      or (change is :reverse_flag(named, reversal)
        and named == id
        and flag.reversal is none
        and @flags.get(id) == some(Flag { ..flag, reversal: AsText(reversal) }))
  }

  claim if succeeds and change is :reverse_flag(id, reversal) {
    @flags.get(id) == some(Flag { ..(old @flags)[id], reversal: AsText(reversal) })
  }

  // A flag is only raised on a vehicle that has none standing, and it names the visit that crossed
  // the line.
  claim every id, flag in @flags {
    if not (old @flags).has(id) {
      not (old self).is_flagged()
        and @reaches_threshold(terms, today(now))
        and flag.crossing.is_among(@visits, @window(terms), today(now))
        and flag.crossing.is_first_among(@visits.entry_list(), @window(terms), terms, today(now))
        and flag.raised_at == now
        and flag.reversal is none
    }
  }

  claim @flags.size <= (old @flags).size + 1

  // A fair change is never refused, which could keep a flag from being raised, or a wrong count
  // from being mended. One that is refused changes nothing.
  claim succeeds == (old self).allows(change, terms, now)
  claim if fails { identical(self, old self) }

  // A change does what it says to the vehicle, the visits or the claim that it names, and adds,
  // alters or removes no other.
  claim if succeeds {
    @vehicle.details
      == if change is :correct_vehicle(vehicle) { vehicle } else { (old @vehicle).details }
  }

  claim every id: Int {
    if succeeds {
      @visits.get(id) == match change {
        :log_visit(named, visit) | :correct_visit(named, visit) if named == id => some(visit)
        :void_visit(named) if named == id => some(Visit { ..(old @visits)[id], is_void: true })
        :rename_defect(from, to) if (old @visits).get(id) is some(visit) and visit.defect == from =>
          some(Visit { ..visit, defect: to })
        else => (old @visits).get(id)
      }
    }
  }

  claim every id: Int {
    if succeeds {
      @claims.get(id) == match change {
        :log_claim(named, new) if named == id => some(new)
        else => (old @claims).get(id)
      }
    }
  }

  // No visit changes off the record, and nothing goes on the record that didn't happen.
  claim every id: Int {
    if succeeds {
      (@visits.get(id) != (old @visits).get(id)) == any entry in result { entry.visit_id == id }
    }
  }

  claim if succeeds { result.all_distinct(entry => entry.visit_id) }
  claim if succeeds {
    every entry in result {
      @visits.get(entry.visit_id) == some(entry.visit) and match entry.action {
        :logged => change is :log_visit(_, _)
        :corrected => change is :correct_visit(_, _) | :rename_defect(_, _)
        :voided => change is :void_visit(_)
      }
    }
  }

  to_record = @entries_for(change)
  @make(change, terms, now)
  if not @is_flagged() and @crossing(terms, now) is some(crossing) {
    maps.add(edit @flags, Flag { crossing, raised_at: now })
  }

  @vehicle.flag_due_on = if @is_flagged() {
    none
  } else {
    totals.due_on(@visits, @window(terms), terms, today(now))
  }

  to_record
}

// Returns what a change would do to the visits, if it's accepted.
fn History.entries_for(self, change: Change) -> List<VisitChange> {
  (visit_id, action, visit) = match change {
    :log_visit(id, new) => (id, Action.logged, new)
    :correct_visit(id, new) => (id, Action.corrected, new)
    :void_visit(id) => {
      saved = @visits.get(id) else return []
      (id, Action.voided, Visit { ..saved, is_void: true })
    }
    :rename_defect(from, to) => return @renamed(from, to)
    :log_claim(_, _) | :correct_vehicle(_) | :reverse_flag(_, _) | :new_terms | :new_day =>
      return []
  }

  if @visits.get(visit_id) == some(visit) { return [] }
  [VisitChange { visit_id, action, visit }]
}

// Returns each visit that a rename would change, as it would leave it.
fn History.renamed(self, from: Text, to: Text) -> List<VisitChange> {
  claim result.all_distinct(entry => entry.visit_id)
  claim every entry in result {
    from != to
      and entry.action == :corrected
      and @visits.get(entry.visit_id) is some(visit)
      and visit.defect == from
      and entry.visit == Visit { ..visit, defect: to }
  }

  claim every id, visit in @visits {
    if visit.defect == from and from != to {
      any entry in result { entry.visit_id == id }
    }
  }

  @visits.entry_list()
    .filter(logged => logged.value.defect == from and from != to)
    .map(logged => VisitChange {
      visit_id: logged.key,
      action: :corrected,
      visit: Visit { ..logged.value, defect: to },
    })
}

fn History.make(edit self, change: Change, terms: Terms, now: Moment) {
  match change {
    :log_claim(id, new) => {
      if @claims.size >= max_claims { fail too_many() }
      maps.insert(edit @claims, id, new)
    }
    :log_visit(id, visit) => {
      if @visits.size >= max_visits { fail too_many() }
      @require_claim(visit.claim_id)
      @require_no_repeat(id, visit)
      @require_none_left_open(id, visit)
      maps.insert(edit @visits, id, visit)
    }
    :correct_visit(id, visit) => {
      if not @visits.has(id) { fail error.not_found() }
      @require_claim(visit.claim_id)
      @require_no_repeat(id, visit)
      @require_none_left_open(id, visit)
      @visits[id] = visit
    }
    :void_visit(id) => {
      edit visit = @visits.get(id) else fail error.not_found()
      visit.is_void = true
    }
    :rename_defect(from, to) => @rename(from, to)
    :correct_vehicle(vehicle) => @vehicle.details = vehicle
    :reverse_flag(id, reversal) => {
      is_still_due = @crossing(terms, now) is not none
      edit flag = @flags.get(id) else fail error.not_found()
      if flag.reversal is not none {
        fail error.conflict("That flag has already been reversed.", code: "already_reversed")
      }

      if is_still_due {
        fail error.conflict(
          "The totals still reach a threshold. Correct or void the wrong visits first.",
          code: "threshold_reached",
        )
      }

      flag.reversal = AsText(reversal)
    }
    :new_terms | :new_day => {}
  }
}

fn History.rename(edit self, from: Text, to: Text) {
  claim succeeds == (old self).allows_rename(from, to)
  claim if fails { identical(self, old self) }
  claim every id: Int {
    if succeeds {
      @visits.get(id)
        == if (old @visits).get(id) is some(visit) and visit.defect == from {
          some(Visit { ..visit, defect: to })
        } else {
          (old @visits).get(id)
        }
    }
  }

  claim every a: Int, b: Int {
    if @counts_twice(a, b) { (old self).counts_twice(a, b) }
  }

  claim every a: Int, b: Int {
    if @has_forgotten(a, b) { (old self).has_forgotten(a, b) }
  }

  // It neither costs a buyer a day or an attempt, nor adds one.
  spec before = (old @visits).entry_list()
  claim every window: Window, day: Date {
    totals.days_out_of_service(@visits.entry_list(), window, day)
      == totals.days_out_of_service(before, window, day)
  }

  claim every window: Window {
    if succeeds and from != to {
      totals.attempts_at(from, @visits.entry_list(), window) == 0
        and totals.attempts_at(to, @visits.entry_list(), window)
          == totals.attempts_at(from, before, window) + totals.attempts_at(to, before, window)
    }
  }

  if not @visits.any((_, visit) => visit.defect == from) {
    fail inputs.invalid("from", "must be the defect of one of this vehicle's visits")
  }

  // Each is checked before any is renamed, so it can only clash with a visit that already has the
  // new name. Repeats that an earlier build saved are renamed together.
  renamed = @renamed(from, to)
  for entry in renamed { @require_no_repeat(entry.visit_id, entry.visit) }
  for entry in renamed { @require_none_left_open(entry.visit_id, entry.visit) }
  for _, edit visit in @visits {
    if visit.defect == from { visit.defect = to }
  }

  proof totals.renaming_moves_only_attempts(before, @visits.entry_list(), from, to)
}

fn History.require_claim(self, id: Int) {
  if not @claims.has(id) {
    fail inputs.invalid("claim_id", "must be one of this vehicle's claims")
  }
}

fn History.require_no_repeat(self, id: Int, visit: Visit) {
  claim fails == @would_repeat(id, visit)

  // A correction that keeps its visit's stay makes no repeat, even if an earlier build saved one.
  if @visits.get(id) is some(saved) and saved.is_same_stay(visit) { return }

  for other_id, other in @visits {
    if other.is_same_stay(visit) {
      fail error.conflict(
        "Visit {other_id} already has that defect and day in. If the stay has changed, correct that visit.",
        code: "repeated_visit",
      )
    }
  }
}

fn History.require_none_left_open(self, id: Int, visit: Visit) {
  claim fails == @would_forget(id, visit)

  for other_id, other in @visits {
    if other_id == id { continue }
    if other.is_left_open_by(visit) {
      fail error.conflict(
        "Visit {other_id} is for that defect, and is still open. Give it a day out first.",
        code: "visit_still_open",
      )
    }

    if visit.is_left_open_by(other) {
      fail error.conflict(
        "Visit {other_id} is a later one for that defect, so this one needs a day out.",
        code: "visit_still_open",
      )
    }
  }
}

fn too_many() -> error.Error {
  error.conflict(
    "A vehicle can have at most {max_claims} claims and {max_visits} visits.",
    code: "too_many",
  )
}
