#!/usr/bin/env python3
# Times changes of terms in a large program, against what NOTES.md says that they take. Every write
# waits for those. It needs psql and an empty database, and the gate doesn't run it:
#
#     stet build && PROGRAM=tmp/main PORT=8080 DATA=$(mktemp -d) kit/bin/with-database slow/large_recount.py
import http.client
import json
import os
import socket
import subprocess
import time

PORT = int(os.environ["PORT"])
TOKEN = "the-admins-token-for-tests"
SETTINGS = {"ADMIN_TOKEN": TOKEN, "SMTP": "log", "MAIL_FROM": "tracker@example.com", "CASE_DESK": "desk@example.com"}
VEHICLES = 100_000


def call(method, path, body):
    connection = http.client.HTTPConnection("127.0.0.1", PORT, timeout=700)
    headers = {"Content-Type": "application/json", "Authorization": f"Bearer {TOKEN}"}
    connection.request(method, path, json.dumps(body), headers)
    response = connection.getresponse()
    text = response.read()
    connection.close()
    assert response.status in (200, 201), (method, path, response.status, text)
    return json.loads(text)


def terms(attempts, days):
    return {"name": "Standard", "coverage_months": 24, "attempt_threshold": attempts, "day_threshold": days}


def add_fleet():
    """Each vehicle has been in for a day with each of four defects, and none has been flagged yet."""
    call("POST", "/programs", terms(100, 100))
    statements = f"""
        insert into vehicle select 'A' || lpad(n::text, 16, '0'), 1, '2020-01-01' from generate_series(1, {VEHICLES}) n;
        insert into claim (vin, complaint) select vin, 'It is broken.' from vehicle;
        insert into visit (vin, claim_id, defect, date_in, date_out, outcome, is_void)
          select vin, id, 'defect ' || n, date '2020-02-01' + n, date '2020-02-01' + n, 'repaired', false
          from claim, generate_series(1, 4) n;
        insert into visit_change (visit_id, action, claim_id, defect, date_in, date_out, outcome, is_void)
          select id, 'logged', claim_id, defect, date_in, date_out, outcome, is_void from visit;
        analyze vehicle, claim, visit, visit_change, flag"""
    subprocess.run(["psql", "-qX", os.environ["DATABASE_URL"], "-c", statements], check=True)


def is_quick_enough(new_terms, flagged):
    """Allows twice as long as NOTES.md says."""
    began = time.monotonic()
    assert call("PUT", "/programs/1", new_terms)["newly_flagged"] == flagged
    taken, allowed = time.monotonic() - began, 2 * (flagged / 1000 + 2 * VEHICLES / 100_000)
    print(f"Flagging {flagged} took {taken:.1f} s, of {allowed:.0f} s allowed.")
    return taken <= allowed


def is_listening():
    with socket.socket() as probe:
        return probe.connect_ex(("127.0.0.1", PORT)) == 0


server = subprocess.Popen([os.environ["PROGRAM"]], env={**os.environ, **SETTINGS})
try:
    while not is_listening():
        assert server.poll() is None
        time.sleep(0.05)
    add_fleet()
    assert all([is_quick_enough(terms(3, 30), flagged=0), is_quick_enough(terms(3, 4), flagged=VEHICLES)])
finally:
    server.kill()
    server.wait()
