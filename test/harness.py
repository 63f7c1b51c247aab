# What the scripts in test/ and slow/ share: starting the built server, calling it, and reaching its
# database. They're given the program in PROGRAM, free ports from PORT, and an empty database in
# DATABASE_URL.
import collections
import contextlib
import http.client
import json
import os
import shutil
import socket
import subprocess
import sys
import tempfile
import time

PROGRAM = os.environ["PROGRAM"]
PORT = int(os.environ["PORT"])
DATABASE_URL = os.environ["DATABASE_URL"]
PSQL = ["psql", "-qAtX", "-v", "ON_ERROR_STOP=1", DATABASE_URL]

TOKEN = "the-admins-token-for-tests"
SETTINGS = {"ADMIN_TOKEN": TOKEN, "SMTP": "log", "MAIL_FROM": "tracker@example.com", "CASE_DESK": "desk@example.com"}


def skip_without(*programs):
    """Ends the script as skipped if one of these isn't installed. By hand, that's an error."""
    missing = [program for program in programs if not shutil.which(program)]
    if not missing:
        return
    reason = f"It needs {' and '.join(missing)}."
    if "SKIP_FILE" not in os.environ:
        sys.exit(reason)
    with open(os.environ["SKIP_FILE"], "w") as skip_file:
        skip_file.write(reason)
    sys.exit()


def wait_until(condition, seconds=45):
    deadline = time.monotonic() + seconds
    while not condition():
        assert time.monotonic() < deadline, f"It didn't happen in {seconds} s."
        time.sleep(0.05)


# ## The server


def environment(**settings):
    """Returns the usual settings, with these in their place. One that's None isn't set."""
    return {name: value for name, value in {**os.environ, **SETTINGS, **settings}.items() if value is not None}


def is_listening(port):
    with socket.socket() as probe:
        return probe.connect_ex(("127.0.0.1", port)) == 0


@contextlib.contextmanager
def serving(port=PORT, **settings):
    """Runs the server, and then stops it by SIGTERM, as a deploy would. A failure shows the end of its log."""
    with tempfile.TemporaryFile("w+", errors="replace") as log:
        server = subprocess.Popen([PROGRAM], env=environment(PORT=str(port), **settings), stderr=log)
        try:
            try:
                wait_until(lambda: server.poll() is not None or is_listening(port), 120)
                assert server.poll() is None, "The server didn't start."
                yield
            finally:
                server.terminate()
                server.wait()
        except Exception:
            log.seek(0)
            sys.stderr.writelines(collections.deque(log, 100))
            raise


Reply = collections.namedtuple("Reply", "status text")


def send(method, path, body=None, port=PORT, timeout=60):
    """Sends a request as the first admin, and returns its Reply, whatever that is."""
    with contextlib.closing(http.client.HTTPConnection("127.0.0.1", port, timeout=timeout)) as connection:
        headers = {"Content-Type": "application/json", "Authorization": f"Bearer {TOKEN}"}
        connection.request(method, path, None if body is None else json.dumps(body), headers)
        response = connection.getresponse()
        return Reply(response.status, response.read().decode("utf-8-sig"))


def call(method, path, body=None, status=200, port=PORT, timeout=60):
    """Like `send`, but the reply has to have this status. Returns its JSON."""
    reply = send(method, path, body, port, timeout)
    assert reply.status == status, (method, path, reply)
    return json.loads(reply.text)


# ## Programs and vehicles


def terms(months=18, attempts=4, days=30):
    return {"name": "Standard", "coverage_months": months, "attempt_threshold": attempts, "day_threshold": days}


def add_program(**limits):
    """Takes what `terms` does, and returns the program's id."""
    return call("POST", "/programs", terms(**limits), 201)["id"]


def vin_of(number):
    return f"A{number:016}"


def add_vehicle(number, program_id=1, delivered_on="2026-01-15", complaint="It's broken."):
    """Registers a vehicle, and logs a claim for it."""
    vin = vin_of(number)
    call("POST", "/vehicles", {"vin": vin, "program_id": program_id, "delivered_on": str(delivered_on)}, 201)
    claim = call("POST", f"/vehicles/{vin}/claims", {"complaint": complaint}, 201)
    return Vehicle(vin, f"/vehicles/{vin}", claim["id"])


Vehicle = collections.namedtuple("Vehicle", "vin path claim_id")


def visit(vehicle, defect, date_in, date_out):
    """Returns a visit's body. If the day out is None, the visit is open."""
    return {
        "claim_id": vehicle.claim_id,
        "defect": defect,
        "date_in": str(date_in),
        "date_out": date_out and str(date_out),
        "outcome": "repaired" if date_out else "in_shop",
    }


def flag_vehicle(number, defect):
    """Adds a vehicle to program 1, with a visit of 30 days."""
    vehicle = add_vehicle(number)
    assert call("POST", f"{vehicle.path}/visits", visit(vehicle, defect, "2026-05-01", "2026-05-30"), 201)["is_flagged"]
    return vehicle


def is_marked_sent(vehicle):
    return "notified_at" in call("GET", vehicle.path)["flags"][0]


# ## The database


def sql(statements):
    """Returns what psql prints, with a | between a row's values."""
    return subprocess.check_output([*PSQL, "-c", statements], text=True).strip()


def add_fleet(size, delivered_on, visits, flag_due_on=None):
    """Fills program 1 with vehicles numbered from 1, by the rows that requests would have saved.

    Each has the same visits, given as (defect, day in, day out), and no flag. It leaves Postgres's
    statistics as they were.
    """

    def date(day):
        return f"date '{day}'" if day else "null::date"

    rows = ", ".join(f"('{defect}', {date(date_in)}, {date(date_out)})" for defect, date_in, date_out in visits)
    sql(f"""
        insert into vehicle select 'A' || lpad(n::text, 16, '0'), 1, {date(delivered_on)}, {date(flag_due_on)}
          from generate_series(1, {size}) n;
        insert into claim (vin, complaint) select vin, 'It is broken.' from vehicle;
        insert into visit (vin, claim_id, defect, date_in, date_out, outcome, is_void)
          select vin, id, defect, date_in, date_out, case when date_out is null then 'in_shop' else 'repaired' end, false
          from claim, (values {rows}) stay (defect, date_in, date_out);
        insert into visit_change (visit_id, action, claim_id, defect, date_in, date_out, outcome, is_void)
          select id, 'logged', claim_id, defect, date_in, date_out, outcome, is_void from visit""")
