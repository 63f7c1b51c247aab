// Loads a vehicle's history, changes it and saves it. Every such change goes through here.
//
// Transactions are read committed, so that a long recount can't keep losing to short changes. These
// locks keep a vehicle from being counted under terms that are no longer its own:
// - A change to one vehicle shares the terms lock, and then locks the vehicle's row. So does a
//   batch of flags that a new day raises.
// - A change to a program's terms has the terms lock to itself.
import error
import sql { Row }
import server/db { Tx }
import server/db_group
import server/row
import ./access { Adviser, Officer }
import ./coverage { Terms }
import ./defect_names
import ./history { Change, History, Vin }
import ./visits { VisitChange }

// The key of an advisory lock. Unlike a shared row lock, it's granted in the order it was asked
// for.
const terms_lock = 1

const vehicles_per_batch = 50

fn tables(edit found: History, edit stored: db_group.Tables) {
  stored.required_row("vehicle (vin)", edit found.vehicle)
  stored.rows("claim (vin, id)", edit found.claims)
  stored.rows("visit (vin, id)", edit found.visits)
  stored.rows("flag (vin, id)", edit found.flags)
}

// A recount doesn't look at claims, and a batch's complaints could be too large to load.
fn tables_to_recount(edit found: History, edit stored: db_group.Tables) {
  stored.required_row("vehicle (vin)", edit found.vehicle)
  stored.rows("visit (vin, id)", edit found.visits)
  stored.rows("flag (vin, id)", edit found.flags)
}

// db_group would also test a rule on the rows as it loads them, and log each vehicle that's about
// to be flagged by new terms as damaged. So the rule is proved of `History.apply`, and the database
// checks it at the commit.
fn any_history(_: History) -> Bool { true }

pub fn new_claim_id(edit tx: Tx) -> Int { db_group.next_id(edit tx, "claim (id)") }
pub fn new_visit_id(edit tx: Tx) -> Int { db_group.next_id(edit tx, "visit (id)") }

pub data Updated { is_flagged: Bool, visits_changed: Int }

// Fails with 404 if there's no such vehicle.
pub fn update(edit tx: Tx, caller: Adviser, vin: Vin, change: Change) -> ignorable Updated {
  tx.execute("select pg_advisory_xact_lock_shared({terms_lock})")
  terms = terms_after(edit tx, vin, change)
  now = Clock.now()
  (to_record, saved) = db_group.update(
    edit tx,
    db_group.key([vin]),
    history.blank,
    tables,
    any_history,
    found => found.apply(defect_names.respell(change, found, terms, now), terms, now),
  )
  for changed in to_record { record(edit tx, changed, caller, now) }
  Updated { is_flagged: saved.is_flagged(), visits_changed: to_record.size }
}

data NewEntry is Row { change: VisitChange, changed_by: Int, changed_at: Moment }

// Entries aren't part of a History, so that a change costs the same however many there are. The
// vehicle is locked, so a visit's entries get their ids in order.
fn record(edit tx: Tx, change: VisitChange, caller: Adviser, now: Moment) {
  tx.insert(access.visit_changes_to_add(), NewEntry {
    change,
    changed_by: access.account_id(caller),
    changed_at: now,
  })
}

// Returns the terms of the program that the vehicle will be in once the change is made.
fn terms_after(edit tx: Tx, vin: Vin, change: Change) -> Terms {
  current = error.found(
    tx.one<Int>(
      "select program_id from {access.vehicles_to_edit()} where vin = {vin} for no key update"
    )
  )
  program_id = if change is :correct_vehicle(vehicle) { vehicle.program_id } else { current }
  row.required(tx.one<Terms>("select * from {access.programs()} where id = {program_id}"))
}

// Saves a program's new terms, and flags its vehicles that reach them. Returns how many that is.
// Fails with 404 if there's no such program.
pub fn set_terms(edit tx: Tx, officer: Officer, program_id: Int, terms: Terms) -> Int {
  tx.execute("select pg_advisory_xact_lock({terms_lock})")
  tx.must_change("""
    update {access.programs_to_edit(officer)}
    set coverage_months = {terms.coverage_months}, attempt_threshold = {terms.attempt_threshold},
      day_threshold = {terms.day_threshold}
    where id = {program_id}
    """)

  vins = might_reach(edit tx, program_id, terms)

  // Postgres has no statistics for the flags that this adds. As they pile up, it would read them
  // all or start parallel workers for each batch, which takes far longer than the batch does.
  tx.execute("set local enable_seqscan = off")
  tx.execute("set local max_parallel_workers_per_gather = 0")

  now = Clock.now()
  var newly_flagged = 0
  for batch in vins.chunks(vehicles_per_batch) {
    newly_flagged += recount(edit tx, batch.map(vin => UnderTerms { vin, terms }), :new_terms, now)
  }

  newly_flagged
}

// Recounts a batch of the vehicles whose flags are due, and returns its size. It passes over any
// that are being changed, and all of them while terms are, so call it again later. If it waited for
// those, it would hold a connection that reads need.
pub fn recount_some_due(edit tx: Tx) -> Int {
  if tx.execute_one<Bool>("select pg_try_advisory_xact_lock_shared({terms_lock})") != some(true) {
    return 0
  }

  now = Clock.now()
  vins = tx.all<Text>("""
    select vin from {access.vehicles_to_edit()} where flag_due_on <= {visits.today(now)}
    order by flag_due_on limit {vehicles_per_batch} for no key update skip locked
    """)
  if vins.is_empty() { return 0 }

  batch = tx.all<UnderTerms>("""
    select * from {access.vehicles()} join {access.programs()} on program.id = vehicle.program_id
    where vin = any({vins})
    """)
  _ = recount(edit tx, batch, :new_day, now)
  batch.size
}

data UnderTerms is Row { vin: Text, terms: Terms }

// Returns how many of the vehicles are then flagged. The change has to be one that alters no visit.
fn recount(edit tx: Tx, batch: [UnderTerms], change: Change, now: Moment) -> Int {
  flagged = db_group.update_each(
    edit tx,
    batch,
    history.blank,
    (found, groups, vehicle) => groups.add(
      db_group.key([vehicle.vin]),
      edit found,
      tables_to_recount,
      any_history,
    ),
    (found, vehicle) => {
      _ = found.apply(change, vehicle.terms, now)
      found.is_flagged()
    },
  )
  flagged.count(is_flagged => is_flagged)
}

// Returns the program's unflagged vehicles that need a recount: those in the shop, and those whose
// sums reach the terms. The sums ignore the window and overlaps, so they're never too low.
fn might_reach(edit tx: Tx, program_id: Int, terms: Terms) -> List<Text> {
  tx.all<Text>("""
    select vin from (
      select vin, count(*) as attempts, sum(date_out - date_in + 1) as days,
        bool_or(date_out is null) as is_open
      from {access.vehicles()} join {access.visits()} using (vin)
      where program_id = {program_id} and not is_void
        and not exists (select 1 from {access.flags()} where flag.vin = vehicle.vin and reversal is null)
      group by vin, defect
    ) by_defect
    group by vin
    having bool_or(is_open)
      or max(attempts) >= {terms.attempt_threshold} or sum(days)::bigint >= {terms.day_threshold}
    order by vin
    """)
}
