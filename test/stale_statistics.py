#!/usr/bin/env python3
# Flags a fleet on the built server while Postgres believes that there are next to no flags, as it
# does until it has looked at them again. The work has to grow with the vehicles, and not with their
# square. This counts the rows that Postgres reads, which shows that on a small fleet and on any
# machine. It's given the program in PROGRAM, a free port in PORT, and a database in DATABASE_URL.
import contextlib
import http.client
import itertools
import json
import os
import shutil
import socket
import subprocess
import sys
import time

PORT = int(os.environ["PORT"])
TOKEN = "the-admins-token-for-tests"

# No relay is listening, so the mails add little to the work.
SETTINGS = {"ADMIN_TOKEN": TOKEN, "SMTP": f"localhost:{PORT + 1}", "MAIL_FROM": "tracker@example.com", "CASE_DESK": "desk@example.com"}
VEHICLES = 3000


def call(method, path, body=None):
    with contextlib.closing(http.client.HTTPConnection("127.0.0.1", PORT, timeout=120)) as connection:
        headers = {"Content-Type": "application/json", "Authorization": f"Bearer {TOKEN}"}
        connection.request(method, path, None if body is None else json.dumps(body), headers)
        response = connection.getresponse()
        text = response.read()
        assert response.status in (200, 201), (method, path, response.status, text)
        return json.loads(text)


def sql(statements):
    return subprocess.check_output(["psql", "-qAtX", os.environ["DATABASE_URL"], "-c", statements], text=True).strip()


def wait_until(condition):
    deadline = time.monotonic() + 120
    while not condition():
        assert time.monotonic() < deadline, open("server.log").read()
        time.sleep(0.05)


def is_listening():
    with socket.socket() as probe:
        return probe.connect_ex(("127.0.0.1", PORT)) == 0


@contextlib.contextmanager
def serving():
    with open("server.log", "w") as log:
        server = subprocess.Popen([os.environ["PROGRAM"]], env={**os.environ, **SETTINGS}, stderr=log)
    try:
        wait_until(is_listening)
        yield
    finally:
        server.kill()
        server.wait()


def rows_read():
    """A connection reports its counts as it ends, so the server has to be stopped."""
    others = "datname = current_database() and backend_type = 'client backend' and pid <> pg_backend_pid()"
    wait_until(lambda: sql(f"select count(*) from pg_stat_activity where {others}") == "0")
    return int(sql("""
        select (select sum(seq_tup_read) from pg_stat_user_tables) + (select sum(idx_tup_read) from pg_stat_user_indexes)"""))


def terms(days):
    return {"name": "Standard", "coverage_months": 24, "attempt_threshold": 10, "day_threshold": days}


def add_fleet(date_out, outcome, flag_due_on):
    """Starts again from an empty database. Each vehicle has one visit."""
    sql("set client_min_messages = warning; drop owned by current_user; create schema if not exists public")
    with serving():
        call("POST", "/programs", terms(days=100))
    sql(f"""
        alter table flag set (autovacuum_enabled = false);
        insert into vehicle select 'A' || lpad(n::text, 16, '0'), 1, '2020-01-01', {flag_due_on}
          from generate_series(1, {VEHICLES}) n;
        insert into claim (vin, complaint) select vin, 'It is broken.' from vehicle;
        insert into visit (vin, claim_id, defect, date_in, date_out, outcome, is_void)
          select vin, id, 'leak', '2020-02-01', {date_out}, '{outcome}', false from claim;
        insert into visit_change (visit_id, action, claim_id, defect, date_in, date_out, outcome, is_void)
          select id, 'logged', claim_id, defect, date_in, date_out, outcome, is_void from visit;
        analyze vehicle, claim, visit, visit_change""")


def add_flags(number):
    return f"""
        insert into flag (vin, visit_id, defect, date_in, date_out, rule, total, threshold, raised_at, notified_at)
        select vin, id, defect, date_in, date_out, 'attempts', 1, 1, now(), now() from visit
        where vin not in (select vin from flag) limit {number};
        update vehicle set flag_due_on = null where vin in (select vin from flag)"""


def mislead_postgres(saved, rolled_back):
    sql(add_flags(saved))
    sql(f"begin; {add_flags(rolled_back)}; rollback")
    sql("vacuum (analyze, truncate false) flag")


@contextlib.contextmanager
def reading_at_most(rows_per_vehicle, past):
    before = rows_read()
    with serving():
        yield
    each = (rows_read() - before) // VEHICLES
    assert each <= rows_per_vehicle, f"It read {each} rows for each vehicle, after {past}."


def test_new_terms(past):
    add_fleet("'2020-02-04'", "repaired", flag_due_on="null")
    mislead_postgres(**past)

    # Reading all of the flags for each batch would come to 88.
    with reading_at_most(60, past):
        assert call("PUT", "/programs/1", terms(days=3)) == {"newly_flagged": VEHICLES - past["saved"]}

    # These meet all of those flags, which Postgres still doesn't know of.
    with reading_at_most(60, past):
        assert call("PUT", "/programs/1", terms(days=2)) == {"newly_flagged": 0}
        assert call("GET", "/vehicles?is_flagged=false")["items"] == []


def test_a_new_day(past):
    add_fleet("null", "in_shop", flag_due_on="date '2020-02-01' + 99")
    mislead_postgres(**past)

    # Each batch commits, so autovacuum soon catches up. Until then a batch may read all of the flags,
    # which comes to under 200. Reading them for each vehicle would come to 1,500.
    with reading_at_most(600, past):
        wait_until(lambda: sql("select min(flag_due_on) from vehicle") == "")


if not shutil.which("psql"):
    with open(os.environ["SKIP_FILE"], "w") as reason:
        reason.write("It needs psql, to add the vehicles.")
    sys.exit()

for saved, rolled_back in itertools.product([0, 1, 5], [0, VEHICLES]):
    past = {"saved": saved, "rolled_back": rolled_back}
    test_new_terms(past)
    test_a_new_day(past)
