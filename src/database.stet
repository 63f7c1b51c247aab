// The tables.
import server/db
import server/db_group
import server/idempotency_sql
import server/jobs_sql

pub type Migrations {}

// At startup the server runs any of these that it hasn't run before. To change a table, add a step
// at the end, and never edit one that has run.
pub Migrations is db.Schema {
  steps = [
    db.app_id("6cbf09cd4620ef32"),
    idempotency_sql.create_table,
    db.step(
      "create_account",
      """
        create table account (
          id bigserial primary key,
          name text not null,
          role text not null,
          token_hash bytea unique);
        insert into account (name, role) values ('admin', 'admin')
        """,
    ),
    db.step(
      "create_program",
      """
        create table program (
          id bigserial primary key,
          name text not null,
          coverage_months int not null check (coverage_months > 0),
          attempt_threshold int not null check (attempt_threshold > 0),
          day_threshold int not null check (day_threshold > 0))
        """,
    ),
    db.step(
      "create_vehicle",
      """
        create table vehicle (
          vin text primary key,
          program_id bigint not null references program,
          delivered_on date not null);
        create index vehicle_by_program on vehicle (program_id, vin)
        """,
    ),
    db_group.create_table,
    db.step(
      "create_claim_and_visit",
      """
        create table claim (
          id bigserial primary key,
          vin text not null references vehicle,
          complaint text not null,
          unique (vin, id));
        create table visit (
          id bigserial primary key,
          vin text not null,
          claim_id bigint not null,
          defect text not null,
          date_in date not null,
          date_out date not null check (date_out >= date_in),
          outcome text not null,
          is_void boolean not null,
          unique (vin, id),
          foreign key (vin, claim_id) references claim (vin, id))
        """,
    ),
    db.step(
      "create_flag",
      """
        create table flag (
          id bigserial primary key,
          vin text not null,
          visit_id bigint not null,
          defect text not null,
          date_in date not null,
          date_out date not null,
          rule text not null,
          total bigint not null,
          threshold bigint not null check (threshold <= total),
          raised_at timestamptz not null,
          unique (vin, id),
          foreign key (vin, visit_id) references visit (vin, id))
        """,
    ),
    db.step(
      "add_flag_reversal",
      """
        alter table flag add column reversal jsonb;
        create unique index one_standing_flag on flag (vin) where reversal is null
        """,
    ),
    jobs_sql.create_calls_table,
    db.step(
      "add_flag_notified_at",
      """
        alter table flag add column notified_at timestamptz;
        create index flag_to_notify on flag (id) where notified_at is null
        """,
    ),
  ]
}
