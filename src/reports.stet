// What callers are shown of a vehicle.
import error
import format { Flat }
import json { AsText, Json }
import sql { Row }
import tasks
import time { Date }
import server/db { Page, Tx }
import ./access
import ./coverage { Terms, Window }
import ./history { Reversal, Vehicle, Vin }
import ./totals { Crossing }
import ./visits { Action, Visit, VisitChange }

// A vehicle, with what its program says.
pub data Enrolled is Row {
  vin: Text,
  vehicle: Vehicle,
  terms: Terms,
  is_flagged: Bool,
  is_in_shop: Bool,
  flag_due_on: Date?,
}

pub fn enrolled() -> sql.Rows<Enrolled> {
  """
    select vin, program_id, delivered_on, coverage_months, attempt_threshold, day_threshold, flag_due_on,
      exists (select 1 from {access.flags()} where flag.vin = vehicle.vin and reversal is null) as is_flagged,
      exists (select 1 from {access.visits()} where visit.vin = vehicle.vin and date_out is null and not is_void) as is_in_shop
    from {access.vehicles()} join {access.programs()} on program.id = vehicle.program_id
    """
}

pub data Summary is Json {
  vin: Text,
  program_id: Int,
  window: Window,
  attempts: Map<Text, Int>,
  attempt_threshold: Int,
  days_out_of_service: Int,
  day_threshold: Int,
  is_flagged: Bool,
  is_in_shop: Bool,
  flag_due_on: Date?,
}

// The page, the list and the export all get their totals here. The claims use the same definitions
// as those on raising a flag.
fn summarize(found: Enrolled, logged: [VisitRow], today: Date) -> Summary {
  spec with_ids = logged.map(row => totals.LoggedVisit { key: row.id, value: row.details })
  claim result.window.covers(found.vehicle.delivered_on, found.terms.coverage_months)
  claim if logged.all_distinct(row => row.id) {
    result.days_out_of_service == totals.days_out_of_service(with_ids, result.window, today)
      and every defect: Text {
        (result.attempts.get(defect) else 0) == totals.attempts_at(defect, with_ids, result.window)
      }
  }

  claim result.attempt_threshold == found.terms.attempt_threshold
    and result.day_threshold == found.terms.day_threshold

  window = coverage.window(found.vehicle.delivered_on, found.terms.coverage_months)
  counted = totals.count(Map.of(logged, row => (row.id, row.details)), window, found.terms, today)
  Summary {
    vin: found.vin,
    program_id: found.vehicle.program_id,
    window,
    attempts: counted.attempts,
    attempt_threshold: found.terms.attempt_threshold,
    days_out_of_service: counted.days_out,
    day_threshold: found.terms.day_threshold,
    is_flagged: found.is_flagged,
    is_in_shop: found.is_in_shop,
    flag_due_on: found.flag_due_on,
  }
}

data VisitRow is Row { id: Int, vin: Text, details: Visit }

// Returns a summary of each vehicle, in the same order.
pub fn summaries(edit tx: Tx, vehicles: [Enrolled], today: Date) -> List<Summary> {
  vins = vehicles.map(found => found.vin)
  logged = tx.all<VisitRow>("select * from {access.visits()} where vin = any({vins})")
    .group_by(row => row.vin)
  vehicles.map(found => {
    // Counting many full histories in one go would hold up other requests.
    _ = tasks.yield_now()
    summarize(found, logged.get(found.vin) else [], today)
  })
}

data VisitView is Json { id: Int, details: Flat<Visit> }
data ClaimView is Json, Row { id: Int, complaint: Text }

data FlagView is Json, Row {
  id: Int,
  crossing: Crossing,
  raised_at: Moment,
  notified_at: Moment?,
  reversal: AsText<Reversal>?,
}

pub data Report is Json {
  summary: Flat<Summary>,
  claims: List<ClaimView>,
  visits: List<VisitView>,
  flags: List<FlagView>,
}

pub fn report(edit tx: Tx, vin: Vin) -> Report {
  found = error.found(tx.one<Enrolled>("select * from {enrolled()} where vin = {vin}"))
  logged =
    tx.all<VisitRow>("select * from {access.visits()} where vin = {vin} order by date_in, id")
  Report {
    summary: Flat(summarize(found, logged, visits.today(Clock.now()))),
    claims: tx.all<ClaimView>("select * from {access.claims()} where vin = {vin} order by id"),
    visits: logged.map(row => VisitView { id: row.id, details: Flat(row.details) }),
    flags: tx.all<FlagView>("select * from {access.flags()} where vin = {vin} order by id"),
  }
}

// The entry that a visit was given at the upgrade has no `changed_by` or `changed_at`.
data EntryRow is Row { id: Int, change: VisitChange, changed_by: Int?, changed_at: Moment? }

pub data EntryView is Json {
  id: Int,
  action: Action,
  changed_by: Int?,
  changed_at: Moment?,
  visit: VisitView,
}

fn EntryRow.view(self) -> EntryView {
  EntryView {
    id: @id,
    action: @change.action,
    changed_by: @changed_by,
    changed_at: @changed_at,
    visit: VisitView { id: @change.visit_id, details: Flat(@change.visit) },
  }
}

// Returns a visit's entries, oldest first. Fails with 404 if the vehicle has no such visit.
pub fn visit_changes(edit tx: Tx, vin: Vin, id: Int, wanted: db.PageRequest) -> Page<EntryView> {
  _ = error.found(tx.one<Int>("select id from {access.visits()} where vin = {vin} and id = {id}"))
  page = tx.page<EntryRow>(access.visit_changes().where("visit_id = {id}"), "id", wanted)
  Page { items: page.items.map(entry => entry.view()), next: page.next }
}
