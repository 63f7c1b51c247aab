// The database's own rules. No route should be able to break one, so these send plain statements.
import fake_net
import sql { Statement }
import time { Date }
import server/test_db
import ./coverage { Day, Months, Terms }
import ./samples { Stay, delivered_on, numbered, open_visit, visit }
import ./visits { Visit }
import ./totals

with fake_net.Network = test_db.network(), Net = fake_net.FakeNet {}
with test_db.TestDb = test_db.new(Migrations.steps)

// Runs the statements as one transaction. Returns the rule that refused it, or none if it commits.
fn broken_by(statements: [Statement]) -> Text? {
  test_db.connect(db.all_read_committed(), opened => with db.Pool = db.new_pool(), db.Db = opened {
    db.transaction(tx => for statement in statements { tx.execute(statement) }) catch e {
      return "{e}".strip_prefix("it broke the rule ").map(name => copy name) else panic("{e}")
    }

    none
  })
}

// Adds the vehicle 'car' and its visits, in a program whose thresholds are out of reach.
fn add_car(delivered: Day, months: Months, logged: [Visit]) {
  expect broken_by([
    "insert into program values (1, 'Standard', {months}, 100000, 100000)",
    "insert into vehicle values ('car', 1, {delivered})",
    "insert into claim values (1, 'car', 'It leaks.')",
  ]) is none
  expect broken_by(logged.map(add_visit) + [record_changes()]) is none
}

fn add_visit(new: Visit) -> Statement {
  """
    insert into visit (vin, claim_id, defect, date_in, date_out, outcome, is_void)
    values ('car', 1, {new.defect}, {new.date_in}, {new.date_out}, {new.outcome}, {new.is_void})
    """
}

// Adds an entry for each visit that differs from its last.
fn record_changes() -> Statement {
  """
    insert into visit_change (visit_id, claim_id, defect, date_in, date_out, outcome, is_void, action)
    select *, 'corrected' from (
      select id, claim_id, defect, date_in, date_out, outcome, is_void from visit
      except
      select visit_id, claim_id, defect, date_in, date_out, outcome, is_void from visit_change
      where id in (select max(id) from visit_change group by visit_id)) changed
    """
}

fn set_thresholds(attempts: Int, days: Int) -> Statement {
  "update program set attempt_threshold = {attempts}, day_threshold = {days}"
}

fn raise_flag() -> Statement {
  "insert into flag values (1, 'car', 1, 'leak', '2026-01-01', '2026-01-10', 'attempts', 1, 1, now())"
}

// Account 1 is the first admin.
fn reverse_flag(account_id: Int = 1, reason: Str = "A mistake.") -> Statement {
  "update flag set reversal = jsonb_build_object('reversed_by', {account_id}::bigint, 'reason', {reason}::text)"
}

// db_rules gives each rule a function of its own.
test "the rules that are listed as in force are just those that Postgres has" {
  found = test_db.connect(
    db.all_read_committed(),
    opened => with db.Pool = db.new_pool(), db.Db = opened {
      db.transaction(
        tx => tx.all<Text>(
          "select proname::text from pg_proc where starts_with(proname, 'st_rule_')"
        )
      )
    },
  )
  expect found.sorted() == rules_in_force.map(name => "st_rule_{name}").sorted()
}

// ## A vehicle that's due is flagged

const unflagged: Str = "vehicle_has_flag_when_due"

// A rule that counted too few would miss a flag, and one that counted too many would refuse a fair
// request. So this finds its totals by moving the thresholds.
fn expect_proved_totals(delivered: Day, months: Months, logged: [Visit]) {
  add_car(delivered, months, logged)
  counted = totals.count(
    numbered(logged),
    coverage.window(delivered, months),
    samples.three_tries_or_twenty_days,
    Date { year: 9999, month: 1, day: 1 },  // With no `flag_due_on`, an open visit counts for good.
  )
  (attempts, days) = (counted.attempts.values().max() else 0, counted.days_out)

  expect broken_by([set_thresholds(attempts + 1, days + 1)]) is none
  if attempts > 0 {
    expect broken_by([set_thresholds(attempts, days + 1)]) == unflagged
  }

  if days > 0 {
    expect broken_by([set_thresholds(attempts + 1, days)]) == unflagged
  }
}

test "the database counts as the proved code does" (stays: List<Stay>) {
  expect_proved_totals(delivered_on, 1, stays.map(stay => stay.to_visit()))
}

test "the database closes a window on the day that the proved code does" {
  (year, months) = each((2023, 1), (2024, 1), (2023, 13), (2999, 1200))
  delivered = Date { year, month: 1, day: each(1, 28, 29, 30, 31) }
  for_good = Visit {
    ..visit("leak", 0, 0),
    date_in: delivered,
    date_out: Date { year: 3200, month: 1, day: 1 },
  }

  expect_proved_totals(delivered, months, [for_good])
}

test "a vehicle in the shop has to be due by the day that the proved code gives" {
  logged = [
    open_visit("leak", each(-3, 8, 20)),
    visit("brakes", 2, 9),
    open_visit("noise", each(12, 30, 31)),
  ]
  add_car(delivered_on, 1, logged)
  terms = Terms { ..samples.three_tries_or_twenty_days, attempt_threshold: 100 }
  if totals.due_on(numbered(logged), samples.january, terms, delivered_on) is some(due) {
    expect broken_by([set_thresholds(100, 20)]) == unflagged
    expect broken_by([set_thresholds(100, 20), "update vehicle set flag_due_on = {due}"]) is none
    expect broken_by(["update vehicle set flag_due_on = flag_due_on + 1"]) == unflagged
  } else {
    expect broken_by([set_thresholds(100, 20)]) is none
  }
}

test "no write to any table leaves a vehicle at a threshold without a flag" {
  // Ten days count. The rest are void, or just outside the window.
  add_car(delivered_on, 1, [
    visit("leak", 0, 9),
    Visit { ..visit("leak", 20, 20), is_void: true },
    visit("leak", -1, -1),
    visit("leak", 31, 32),
  ])
  expect broken_by([set_thresholds(3, 11), "insert into program values (2, 'Strict', 1, 1, 1)"])
    is none

  writes: List<Statement> = [
    add_visit(visit("brakes", 15, 15)),
    "update visit set date_out = date_out + 1 where id = 1",
    "update visit set is_void = false",
    "update vehicle set delivered_on = delivered_on - 1",
    "update vehicle set program_id = 2",
    "update program set coverage_months = 2",
  ]
  for write in writes { expect broken_by([write, record_changes()]) == unflagged }

  expect broken_by([writes[each(0..writes.size)], record_changes(), raise_flag()]) is none
  expect broken_by([reverse_flag()]) == unflagged
}

// ## A flag is kept

// The flag's totals are under the thresholds, so it may be reversed.
fn add_flagged_car() {
  add_car(delivered_on, 1, [visit("leak", 0, 9), visit("leak", 12, 12)])
  expect broken_by([raise_flag()]) is none
}

test "a flag can't be removed or altered, and nor can its reversal" {
  add_flagged_car()
  expect broken_by(["delete from flag"]) == "flag_is_never_removed"

  edits: List<Statement> = [
    "update flag set visit_id = 2",
    "update flag set defect = 'brakes'",
    "update flag set date_in = date_in + 1",
    "update flag set date_out = date_out + 1",
    "update flag set date_out = null",
    "update flag set rule = 'days_out_of_service'",
    "update flag set total = 2",
    "update flag set threshold = 0",
    "update flag set raised_at = raised_at + interval '1 day'",
  ]
  for statement in edits {
    expect broken_by([statement]) == "flag_is_kept_but_for_one_reversal"
  }

  expect broken_by([reverse_flag()]) is none
  expect broken_by(["update flag set notified_at = now()"]) is none
  expect broken_by([reverse_flag(1, "Another reason.")]) == "flag_is_kept_but_for_one_reversal"
  expect broken_by(["update flag set reversal = null"]) is not none  // It breaks two rules.
}

test "a reversal names an officer, and has a reason" {
  add_flagged_car()
  expect broken_by(["insert into account values (2, 'ann', 'adviser'), (3, 'olga', 'officer')"])
    is none
  for refused in [reverse_flag(2), reverse_flag(4), reverse_flag(3, " ")] {
    expect broken_by([refused]) == "reversal_has_officer_and_reason"
  }

  expect broken_by([reverse_flag(3)]) is none
}

// ## Each change to a visit has one entry, which is kept

test "no visit can be added or changed without an entry that matches it" {
  add_car(delivered_on, 1, [visit("leak", 0, 9)])
  expect broken_by(["insert into claim values (2, 'car', 'It still leaks.')"]) is none
  expect broken_by([add_visit(visit("brakes", 0, 9))]) == "new_visit_is_recorded"

  // The last goes back to what an earlier entry has.
  edits: List<Statement> = [
    "update visit set claim_id = 2",
    "update visit set defect = 'brakes'",
    "update visit set date_in = date_in + 1",
    "update visit set date_out = date_out - 1",
    "update visit set outcome = 'awaiting_parts'",
    "update visit set date_out = null, outcome = 'in_shop'",
    "update visit set is_void = true",
    "update visit set is_void = false",
  ]
  for statement in edits {
    expect broken_by([statement]) == "changed_visit_is_recorded"
    expect broken_by([statement, record_changes()]) is none
  }
}

test "an entry can't be added without a change, or be altered or removed" {
  add_car(delivered_on, 1, [each(visit("leak", 0, 9), open_visit("leak", 0))])
  for is_void in [false, true] {
    extra: Statement = """
      insert into visit_change (visit_id, action, claim_id, defect, date_in, date_out, outcome, is_void)
      select id, 'corrected', claim_id, defect, date_in, date_out, outcome, {is_void} from visit
      """
    expect broken_by([extra]) == "entry_records_a_change"
  }

  expect broken_by(["update visit_change set changed_by = 1"]) == "entry_is_never_altered"
  expect broken_by(["delete from visit_change"]) == "entry_is_never_removed"
}
