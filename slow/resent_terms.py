#!/usr/bin/env python3
# Sends new terms that flag 100,000 vehicles, restarts the server under them, and sends them again
# while Postgres vacuums the flags that were rolled back. It needs psql and an empty database, and
# the gate doesn't run it:
#
#     stet build && PROGRAM=tmp/main PORT=8080 DATA=$(mktemp -d) kit/bin/with-database slow/resent_terms.py
import contextlib
import http.client
import json
import os
import socket
import subprocess
import time
from concurrent.futures import ThreadPoolExecutor

PORT = int(os.environ["PORT"])
TOKEN = "the-admins-token-for-tests"
SETTINGS = {"ADMIN_TOKEN": TOKEN, "SMTP": "log", "MAIL_FROM": "tracker@example.com", "CASE_DESK": "desk@example.com"}
VEHICLES = 100_000
SECONDS_ALLOWED = 102  # by NOTES.md


def send_terms(method, path, days):
    """Returns the reply's status and body."""
    terms = {"name": "Standard", "coverage_months": 24, "attempt_threshold": 10, "day_threshold": days}
    with contextlib.closing(http.client.HTTPConnection("127.0.0.1", PORT, timeout=SECONDS_ALLOWED)) as connection:
        headers = {"Content-Type": "application/json", "Authorization": f"Bearer {TOKEN}"}
        connection.request(method, path, json.dumps(terms), headers)
        response = connection.getresponse()
        return response.status, json.loads(response.read())


def sql(statements):
    subprocess.run(["psql", "-qX", os.environ["DATABASE_URL"], "-c", statements], check=True)


def add_fleet():
    """Each vehicle has had one visit of four days."""
    assert send_terms("POST", "/programs", days=100)[0] == 201
    sql(f"""
        insert into vehicle select 'A' || lpad(n::text, 16, '0'), 1, '2020-01-01' from generate_series(1, {VEHICLES}) n;
        insert into claim (vin, complaint) select vin, 'It is broken.' from vehicle;
        insert into visit (vin, claim_id, defect, date_in, date_out, outcome, is_void)
          select vin, id, 'leak', '2020-02-01', '2020-02-04', 'repaired', false from claim;
        insert into visit_change (visit_id, action, claim_id, defect, date_in, date_out, outcome, is_void)
          select id, 'logged', claim_id, defect, date_in, date_out, outcome, is_void from visit;
        analyze vehicle, claim, visit, visit_change""")


def is_listening():
    with socket.socket() as probe:
        return probe.connect_ex(("127.0.0.1", PORT)) == 0


@contextlib.contextmanager
def serving():
    """Stops the server by SIGTERM."""
    server = subprocess.Popen([os.environ["PROGRAM"]], env={**os.environ, **SETTINGS})
    try:
        while not is_listening():
            assert server.poll() is None
            time.sleep(0.05)
        yield
    finally:
        server.terminate()
        server.wait()


with ThreadPoolExecutor(1) as pool:
    with serving():
        add_fleet()
        cut_short = pool.submit(send_terms, "PUT", "/programs/1", days=3)
        time.sleep(4)
    assert cut_short.exception() or cut_short.result()[0] != 200, "The first request has to be cut short."

    with serving():
        began = time.monotonic()
        resent = pool.submit(send_terms, "PUT", "/programs/1", days=3)
        time.sleep(5)
        sql("vacuum (analyze, truncate false) flag")
        assert resent.result() == (200, {"newly_flagged": VEHICLES})
        taken = time.monotonic() - began
        print(f"Sent again, it took {taken:.1f} s, of {SECONDS_ALLOWED} s allowed.")
        assert taken <= SECONDS_ALLOWED
