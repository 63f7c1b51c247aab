// The tables, and the rules that Postgres checks at each commit.
import server/db
import server/db_group
import server/db_rules
import server/idempotency_sql
import server/jobs_sql

// ## The rules in force

// These stand once every step has run, which a test checks. Each other rule in the steps has been
// dropped, and says what replaced it.
const rules_in_force: List<Text> = [
  // A vehicle with no standing flag is under both of its thresholds. This counts for itself, so it
  // also catches a vehicle that the server never recounted. It can't read the clock, so it counts
  // an open visit through the eve of `flag_due_on`, or for good if there's none.
  "vehicle_has_flag_when_due",

  // A flag is never deleted.
  "flag_is_never_removed",

  // What a flag records never changes, and nor does its reversal, once it has one.
  "flag_is_kept_but_for_one_reversal",

  // An update that reverses a flag names an officer or an admin, and has a reason that isn't just
  // spaces.
  "reversal_has_officer_and_reason",

  // A visit that's added or changed matches its last entry.
  "new_visit_is_recorded",
  "changed_visit_is_recorded",

  // A new entry matches its visit, and differs from the entry before it.
  "entry_records_a_change",

  // An entry is never updated or deleted.
  "entry_is_never_altered",
  "entry_is_never_removed",
]

// No step has dropped a constraint or a unique index, so those all stand too. Besides the keys:
// - A vehicle has at most one standing flag, and a flag's total is at least its threshold.
// - A visit has no day out exactly when its outcome is `in_shop`. Any other's isn't before its day
//   in.
// - A program's months and thresholds are positive.

// ## The steps

pub type Migrations {}

// This is part of two steps, so never edit it.
const matches_last_entry: Literal = """
  (new.claim_id, new.defect, new.date_in, new.date_out, new.outcome, new.is_void) = (
    select claim_id, defect, date_in, date_out, outcome, is_void from visit_change
    where visit_change.visit_id = new.id order by visit_change.id desc limit 1)
  """

// Like that, but an open visit's missing day out matches too. This is also part of two steps.
const same_as_last_entry: Literal = """
  (new.claim_id, new.defect, new.date_in, new.date_out, new.outcome, new.is_void) is not distinct from (
    select (claim_id, defect, date_in, date_out, outcome, is_void) from visit_change
    where visit_change.visit_id = new.id order by visit_change.id desc limit 1)
  """

// At startup the server runs any of these that it hasn't run before. To change a table, add a step
// at the end, and never edit one that has run. A step that adds or drops a rule changes
// `rules_in_force` too.
pub Migrations is db.Schema {
  steps = [
    db.app_id("6cbf09cd4620ef32"),
    idempotency_sql.create_table,
    db.step(
      "create_account",
      """
        create table account (
          id bigserial primary key,
          name text not null,
          role text not null,
          token_hash bytea unique);
        insert into account (name, role) values ('admin', 'admin')
        """,
    ),
    db.step(
      "create_program",
      """
        create table program (
          id bigserial primary key,
          name text not null,
          coverage_months int not null check (coverage_months > 0),
          attempt_threshold int not null check (attempt_threshold > 0),
          day_threshold int not null check (day_threshold > 0))
        """,
    ),
    db.step(
      "create_vehicle",
      """
        create table vehicle (
          vin text primary key,
          program_id bigint not null references program,
          delivered_on date not null);
        create index vehicle_by_program on vehicle (program_id, vin)
        """,
    ),
    db_group.create_table,
    db.step(
      "create_claim_and_visit",
      """
        create table claim (
          id bigserial primary key,
          vin text not null references vehicle,
          complaint text not null,
          unique (vin, id));
        create table visit (
          id bigserial primary key,
          vin text not null,
          claim_id bigint not null,
          defect text not null,
          date_in date not null,
          date_out date not null check (date_out >= date_in),
          outcome text not null,
          is_void boolean not null,
          unique (vin, id),
          foreign key (vin, claim_id) references claim (vin, id))
        """,
    ),
    db.step(
      "create_flag",
      """
        create table flag (
          id bigserial primary key,
          vin text not null,
          visit_id bigint not null,
          defect text not null,
          date_in date not null,
          date_out date not null,
          rule text not null,
          total bigint not null,
          threshold bigint not null check (threshold <= total),
          raised_at timestamptz not null,
          unique (vin, id),
          foreign key (vin, visit_id) references visit (vin, id))
        """,
    ),
    db.step(
      "add_flag_reversal",
      """
        alter table flag add column reversal jsonb;
        create unique index one_standing_flag on flag (vin) where reversal is null
        """,
    ),
    jobs_sql.create_calls_table,
    db.step(
      "add_flag_notified_at",
      """
        alter table flag add column notified_at timestamptz;
        create index flag_to_notify on flag (id) where notified_at is null
        """,
    ),

    // Dropped. It knew nothing of open visits, and `vehicle_has_flag_when_due` stands in its place.
    db_rules.always(
      "due_vehicle_is_flagged",
      "vehicle",
      """
        exists (select 1 from flag where flag.vin = vehicle.vin and reversal is null)
        or not exists (
          select 1 from program,
            lateral (
              select date_trunc('month', vehicle.delivered_on::timestamp)
                + make_interval(months => program.coverage_months) as begins) last_month,
            lateral (
              select daterange(vehicle.delivered_on, least(
                last_month.begins::date + (extract(day from vehicle.delivered_on)::int - 1),
                (last_month.begins + interval '1 month')::date)) as days) covered,
            lateral (
              select max(stay.attempts) as attempts, range_agg(stay.days) as days_out
              from (
                select count(*) filter (where covered.days @> date_in) over (partition by defect) as attempts,
                  daterange(date_in, date_out, '[]') * covered.days as days
                from visit where visit.vin = vehicle.vin and not is_void) stay) counted
          where program.id = vehicle.program_id and (
            counted.attempts >= program.attempt_threshold
            or program.day_threshold <= (
              select sum(upper(run.days) - lower(run.days)) from unnest(counted.days_out) run (days))))
        """,
    ),
    db_rules.on_delete("flag_is_never_removed", "flag", "false"),

    // Dropped. `flag_is_kept_but_for_one_reversal` stands in its place.
    db_rules.on_update(
      "flag_is_only_reversed_once",
      "flag",
      """
        (new.id, new.vin, new.visit_id, new.defect, new.date_in, new.date_out, new.rule, new.total, new.threshold, new.raised_at)
          = (old.id, old.vin, old.visit_id, old.defect, old.date_in, old.date_out, old.rule, old.total, old.threshold, old.raised_at)
        and (old.reversal is null or new.reversal = old.reversal)
        """,
    ),

    db_rules.on_update(
      "reversal_has_officer_and_reason",
      "flag",
      """
        new.reversal is not distinct from old.reversal
        or (btrim(new.reversal->>'reason') <> '' and exists (
          select 1 from account
          where account.id = (new.reversal->>'reversed_by')::bigint and role in ('officer', 'admin')))
        """,
    ),

    // An older build would change visits off the record, so it mustn't start.
    db.step(
      "create_visit_change",
      """
        create table visit_change (
          id bigserial,
          visit_id bigint not null references visit,
          action text not null,
          changed_by bigint references account,
          changed_at timestamptz,
          claim_id bigint not null,
          defect text not null,
          date_in date not null,
          date_out date not null,
          outcome text not null,
          is_void boolean not null,
          primary key (visit_id, id))
        """,
    ).block_rollback(),

    // Both are dropped. `new_visit_is_recorded` and `changed_visit_is_recorded` stand in their
    // place. They come before the saved visits' entries, so that an older build that's still
    // serving can't add or change a visit after those are made.
    db_rules.on_insert("new_visit_has_entry", "visit", matches_last_entry),
    db_rules.on_update("changed_visit_has_entry", "visit", matches_last_entry),

    db.step(
      "record_saved_visits",
      """
        insert into visit_change (visit_id, action, claim_id, defect, date_in, date_out, outcome, is_void)
        select id, 'logged', claim_id, defect, date_in, date_out, outcome, is_void from visit order by id
        """,
    ),

    // Dropped. `entry_records_a_change` stands in its place.
    db_rules.on_insert(
      "entry_is_for_a_change",
      "visit_change",
      """
        (new.claim_id, new.defect, new.date_in, new.date_out, new.outcome, new.is_void) = (
          select claim_id, defect, date_in, date_out, outcome, is_void from visit where visit.id = new.visit_id)
        and (new.claim_id, new.defect, new.date_in, new.date_out, new.outcome, new.is_void) is distinct from (
          select (claim_id, defect, date_in, date_out, outcome, is_void) from visit_change earlier
          where earlier.visit_id = new.visit_id and earlier.id < new.id order by earlier.id desc limit 1)
        """,
    ),

    db_rules.on_update("entry_is_never_altered", "visit_change", "false"),
    db_rules.on_delete("entry_is_never_removed", "visit_change", "false"),

    // An open visit has no day out, and nor do its entries or its flag. A null would break the four
    // rules that compare that by `=`, so each is replaced.
    db_rules.on_insert("new_visit_is_recorded", "visit", same_as_last_entry),
    db_rules.drop("new_visit_has_entry"),
    db_rules.on_update("changed_visit_is_recorded", "visit", same_as_last_entry),
    db_rules.drop("changed_visit_has_entry"),
    db_rules.on_insert(
      "entry_records_a_change",
      "visit_change",
      """
        (new.claim_id, new.defect, new.date_in, new.date_out, new.outcome, new.is_void) is not distinct from (
          select (claim_id, defect, date_in, date_out, outcome, is_void) from visit where visit.id = new.visit_id)
        and (new.claim_id, new.defect, new.date_in, new.date_out, new.outcome, new.is_void) is distinct from (
          select (claim_id, defect, date_in, date_out, outcome, is_void) from visit_change earlier
          where earlier.visit_id = new.visit_id and earlier.id < new.id order by earlier.id desc limit 1)
        """,
    ),
    db_rules.drop("entry_is_for_a_change"),
    db_rules.on_update(
      "flag_is_kept_but_for_one_reversal",
      "flag",
      """
        (new.id, new.vin, new.visit_id, new.defect, new.date_in, new.date_out, new.rule, new.total, new.threshold, new.raised_at)
          is not distinct from (old.id, old.vin, old.visit_id, old.defect, old.date_in, old.date_out, old.rule, old.total, old.threshold, old.raised_at)
        and (old.reversal is null or new.reversal = old.reversal)
        """,
    ),
    db_rules.drop("flag_is_only_reversed_once"),

    db.step("add_vehicle_flag_due_on", "alter table vehicle add column flag_due_on date"),

    // Dropped. It could be very slow, and `vehicle_has_flag_when_due` stands in its place.
    db_rules.always(
      "vehicle_is_flagged_when_due",
      "vehicle",
      """
        exists (select 1 from flag where flag.vin = vehicle.vin and reversal is null)
        or not exists (
          select 1 from program,
            lateral (
              select date_trunc('month', vehicle.delivered_on::timestamp)
                + make_interval(months => program.coverage_months) as begins) last_month,
            lateral (
              select daterange(vehicle.delivered_on, least(
                last_month.begins::date + (extract(day from vehicle.delivered_on)::int - 1),
                (last_month.begins + interval '1 month')::date)) as days) covered,
            lateral (
              select max(stay.attempts) as attempts, range_agg(stay.days) as days_out
              from (
                select count(*) filter (where covered.days @> date_in) over (partition by defect) as attempts,
                  daterange(date_in, coalesce(date_out, greatest(
                    date_in, coalesce(vehicle.flag_due_on, upper(covered.days)) - 1)), '[]') * covered.days as days
                from visit where visit.vin = vehicle.vin and not is_void) stay) counted
          where program.id = vehicle.program_id and (
            counted.attempts >= program.attempt_threshold
            or program.day_threshold <= (
              select sum(upper(run.days) - lower(run.days)) from unnest(counted.days_out) run (days))))
        """,
    ),
    db_rules.drop("due_vehicle_is_flagged"),

    // An older build can't read an open visit, so it mustn't start.
    db.step(
      "allow_open_visit",
      """
        alter table visit alter column date_out drop not null,
          add constraint open_visit_has_no_day_out check ((date_out is null) = (outcome = 'in_shop'))
        """,
    ).block_rollback(),
    db.step("allow_open_entry", "alter table visit_change alter column date_out drop not null"),
    db.step("allow_open_flag", "alter table flag alter column date_out drop not null"),
    db.step(
      "index_open_visit",
      "create index concurrently if not exists open_visit on visit (vin) where date_out is null and not is_void",
    ),
    db.step(
      "index_vehicle_by_due",
      "create index concurrently if not exists vehicle_by_due on vehicle (flag_due_on) where flag_due_on is not null",
    ),

    // `rules_in_force` says what this means. Its first line makes Postgres look up the vehicle's
    // own flag. Given `exists` beside `or`, it may read every flag for each vehicle, if it believes
    // that there are few.
    db_rules.always(
      "vehicle_has_flag_when_due",
      "vehicle",
      """
        (select id from flag where flag.vin = vehicle.vin and reversal is null) is not null
        or not exists (
          select 1 from program,
            lateral (
              select date_trunc('month', vehicle.delivered_on::timestamp)
                + make_interval(months => program.coverage_months) as begins) last_month,
            lateral (
              select daterange(vehicle.delivered_on, least(
                last_month.begins::date + (extract(day from vehicle.delivered_on)::int - 1),
                (last_month.begins + interval '1 month')::date)) as days) covered,
            lateral (
              select max(stay.attempts) as attempts, range_agg(stay.days) as days_out
              from (
                select count(*) filter (where covered.days @> date_in) over (partition by defect) as attempts,
                  daterange(date_in, coalesce(date_out, greatest(
                    date_in, coalesce(vehicle.flag_due_on, upper(covered.days)) - 1)), '[]') * covered.days as days
                from visit where visit.vin = vehicle.vin and not is_void) stay) counted
          where program.id = vehicle.program_id and (
            counted.attempts >= program.attempt_threshold
            or program.day_threshold <= (
              select sum(upper(run.days) - lower(run.days)) from unnest(counted.days_out) run (days))))
        """,
    ),
    db_rules.drop("vehicle_is_flagged_when_due"),

    // The default comes second, so that the flags that are already saved get no key.
    db.step(
      "add_flag_mail_key",
      """
        alter table flag add column mail_key uuid;
        alter table flag alter column mail_key set default gen_random_uuid()
        """,
    ),
  ]
}
