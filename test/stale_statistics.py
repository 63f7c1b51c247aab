#!/usr/bin/env python3
# Flags a fleet on the built server while Postgres believes that there are next to no flags, as it
# does until it has looked at them again. The work has to grow with the vehicles, and not with their
# square. This counts the rows that Postgres reads, which shows that on a small fleet and on any
# machine.
import contextlib
import datetime
import itertools

from harness import PORT, add_fleet, add_program, call, serving, skip_without, sql, terms, wait_until

VEHICLES = 3000
DAY_IN = datetime.date(2020, 2, 1)

# Nothing is listening there, so the mails add little to the work.
NO_RELAY = f"localhost:{PORT + 1}"

# This is only to end a run that's stuck, since it's the rows that are limited.
SECONDS = 120


def rows_read():
    """A connection reports its counts as it ends, so the server has to be stopped."""
    others = "datname = current_database() and backend_type = 'client backend' and pid <> pg_backend_pid()"
    wait_until(lambda: sql(f"select count(*) from pg_stat_activity where {others}") == "0", SECONDS)
    return int(sql("""
        select (select sum(seq_tup_read) from pg_stat_user_tables) + (select sum(idx_tup_read) from pg_stat_user_indexes)"""))


def start_again(date_out, flag_due_on):
    """Empties the database, and adds a fleet in which each vehicle has one visit."""
    sql("set client_min_messages = warning; drop owned by current_user; create schema if not exists public")
    with serving():
        add_program(months=24, attempts=10, days=100)
    sql("alter table flag set (autovacuum_enabled = false)")
    add_fleet(VEHICLES, "2020-01-01", [("leak", DAY_IN, date_out)], flag_due_on)
    sql("analyze vehicle, claim, visit, visit_change")


def set_day_threshold(days):
    return call("PUT", "/programs/1", terms(months=24, attempts=10, days=days), timeout=SECONDS)


def add_flags(number):
    return f"""
        insert into flag (vin, visit_id, defect, date_in, date_out, rule, total, threshold, raised_at, notified_at)
        select vin, id, defect, date_in, date_out, 'attempts', 1, 1, now(), now() from visit
        where vin not in (select vin from flag) limit {number};
        update vehicle set flag_due_on = null where vin in (select vin from flag)"""


def mislead_postgres(saved, rolled_back):
    sql(add_flags(saved))
    sql(f"begin; {add_flags(rolled_back)}; rollback")
    sql("vacuum (analyze, truncate false) flag")


@contextlib.contextmanager
def reading_at_most(rows_per_vehicle, past):
    before = rows_read()
    with serving(SMTP=NO_RELAY):
        yield
    each = (rows_read() - before) // VEHICLES
    assert each <= rows_per_vehicle, f"It read {each} rows for each vehicle, after {past}."


def test_new_terms(past):
    start_again("2020-02-04", flag_due_on=None)
    mislead_postgres(**past)

    # Reading all of the flags for each batch would come to 88.
    with reading_at_most(60, past):
        assert set_day_threshold(3) == {"newly_flagged": VEHICLES - past["saved"]}

    # These meet all of those flags, which Postgres still doesn't know of.
    with reading_at_most(60, past):
        assert set_day_threshold(2) == {"newly_flagged": 0}
        assert call("GET", "/vehicles?is_flagged=false", timeout=SECONDS)["items"] == []


def test_a_new_day(past):
    start_again(None, flag_due_on=DAY_IN + datetime.timedelta(99))
    mislead_postgres(**past)

    # Each batch commits, so autovacuum soon catches up. Until then a batch may read all of the flags,
    # which comes to under 200. Reading them for each vehicle would come to 1,500.
    with reading_at_most(600, past):
        wait_until(lambda: sql("select min(flag_due_on) from vehicle") == "", SECONDS)


skip_without("psql")
for saved, rolled_back in itertools.product([0, 1, 5], [0, VEHICLES]):
    past = {"saved": saved, "rolled_back": rolled_back}
    test_new_terms(past)
    test_a_new_day(past)
