#!/usr/bin/env python3
# Runs the built server while a change of terms is held up, as a large program's recount would be.
# It's given the program in PROGRAM, a free port in PORT, and a database in DATABASE_URL.
import contextlib
import http.client
import itertools
import json
import os
import re
import shutil
import socket
import subprocess
import sys
import time
from concurrent.futures import ThreadPoolExecutor

PORT = int(os.environ["PORT"])
TOKEN = "the-admins-token-for-tests"
SETTINGS = {"ADMIN_TOKEN": TOKEN, "SMTP": "log", "MAIL_FROM": "tracker@example.com", "CASE_DESK": "desk@example.com"}
PSQL = ["psql", "-qAtX", "-v", "ON_ERROR_STOP=1", os.environ["DATABASE_URL"]]

TERMS = {"name": "Standard", "coverage_months": 12, "attempt_threshold": 1000, "day_threshold": 30}
VIN = "1HGCM82633A004352"
CAR = f"/vehicles/{VIN}"
VEHICLE = {"program_id": 1, "delivered_on": "2020-01-01"}
VISIT = {"claim_id": 1, "defect": "leak", "date_in": "2020-02-01", "date_out": "2020-02-01", "outcome": "repaired"}
numbers = itertools.count()


def new_visit():
    """Each is for a defect of its own, so that it's no repeat."""
    return {**VISIT, "defect": f"leak {next(numbers)}"}


def call(method, path, body=None, timeout=60):
    """Returns the reply's status."""
    with contextlib.closing(http.client.HTTPConnection("127.0.0.1", PORT, timeout=timeout)) as connection:
        headers = {"Content-Type": "application/json", "Authorization": f"Bearer {TOKEN}"}
        connection.request(method, path, None if body is None else json.dumps(body), headers)
        response = connection.getresponse()
        response.read()
        return response.status


def wait_until(condition):
    deadline = time.monotonic() + 45
    while not condition():
        assert time.monotonic() < deadline, open("server.log").read()
        time.sleep(0.05)


def is_listening():
    with socket.socket() as probe:
        return probe.connect_ex(("127.0.0.1", PORT)) == 0


def is_anyone_waiting():
    waiting = "select from pg_stat_activity where datname = current_database() and wait_event_type = 'Lock'"
    return subprocess.check_output([*PSQL, "-c", f"select exists ({waiting})"]) == b"t\n"


@contextlib.contextmanager
def serving(**settings):
    with open("server.log", "w") as log:
        server = subprocess.Popen([os.environ["PROGRAM"]], env={**os.environ, **SETTINGS, **settings}, stderr=log)
    try:
        wait_until(is_listening)
        yield
    finally:
        server.kill()
        server.wait()


@contextlib.contextmanager
def recounting(pool):
    """Starts a change of terms, and keeps it from finishing by locking its program's row."""
    with subprocess.Popen(PSQL, stdin=subprocess.PIPE, stdout=subprocess.PIPE, bufsize=0) as holder:
        holder.stdin.write(b"begin; select id from program where id = 1 for no key update;\n")
        assert holder.stdout.readline() == b"1\n"
        change = pool.submit(call, "PUT", "/programs/1", TERMS)
        wait_until(is_anyone_waiting)
        yield
    assert change.result() == 200


def add_car():
    assert call("POST", "/programs", TERMS) == 201
    assert call("POST", "/vehicles", {"vin": VIN, **VEHICLE}) == 201
    assert call("POST", f"{CAR}/claims", {"complaint": "It leaks."}) == 201
    assert call("POST", f"{CAR}/visits", VISIT) == 201


def test_a_vehicle_can_be_read_while_visits_wait(pool):
    with recounting(pool):
        visits = [pool.submit(call, "POST", f"{CAR}/visits", new_visit()) for _ in range(16)]
        time.sleep(1)
        assert call("GET", CAR, timeout=10) == 200
    assert all(visit.result() == 201 for visit in visits)


# Each write, its body or a function that makes one, and the status that it gets once its turn comes.
WRITES = [
    ("POST", f"{CAR}/claims", {"complaint": "It still leaks."}, 201),
    ("POST", f"{CAR}/visits", new_visit, 201),
    ("PUT", f"{CAR}/visits/1", VISIT, 200),
    ("DELETE", f"{CAR}/visits/1", None, 200),
    ("PUT", CAR, VEHICLE, 200),
    ("POST", f"{CAR}/flags/1/reversal", {"reason": "There's no such flag."}, 404),
    ("PUT", "/programs/1", TERMS, 200),
]
READS = [CAR, f"{CAR}/visits/1/changes", "/vehicles", "/programs", "/programs/1", "/flagged-vehicles.csv", "/healthz"]


def test_no_kind_of_write_holds_up_any_read(pool):
    for method, path, body, status in WRITES:
        with recounting(pool):
            writes = [pool.submit(call, method, path, body() if callable(body) else body) for _ in range(30)]
            time.sleep(0.5)
            for read in READS:
                assert call("GET", read, timeout=10) == 200, (method, path, read)
        assert [write.result() for write in writes] == [status] * 30, (method, path)


def test_a_pool_that_is_too_small_is_refused():
    for size in ["1", "2", "3"]:
        settings = {**os.environ, **SETTINGS, "SQL_POOL": size}
        ended = subprocess.run([os.environ["PROGRAM"]], env=settings, capture_output=True, text=True, timeout=20)
        assert ended.returncode == 2 and re.search(r"SQL_POOL.*\b4\b", ended.stderr), ended


def test_slow_senders_hold_up_no_write():
    with contextlib.ExitStack() as senders:
        for _ in range(30):
            sender = senders.enter_context(socket.create_connection(("127.0.0.1", PORT)))
            headers = f"Host: 127.0.0.1\r\nAuthorization: Bearer {TOKEN}\r\nContent-Length: 100"
            sender.sendall(f"POST {CAR}/visits HTTP/1.1\r\n{headers}\r\n\r\n{{".encode())
        time.sleep(0.5)
        assert call("POST", f"{CAR}/visits", new_visit(), timeout=10) == 201


if not shutil.which("psql"):
    with open(os.environ["SKIP_FILE"], "w") as reason:
        reason.write("It needs psql, to hold a lock.")
    sys.exit()

test_a_pool_that_is_too_small_is_refused()
with ThreadPoolExecutor(32) as pool:
    with serving():
        add_car()
        test_no_kind_of_write_holds_up_any_read(pool)
        test_a_vehicle_can_be_read_while_visits_wait(pool)
        test_slow_senders_hold_up_no_write()
    with serving(SQL_POOL="4"):
        test_no_kind_of_write_holds_up_any_read(pool)
