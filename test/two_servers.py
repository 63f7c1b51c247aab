#!/usr/bin/env python3
# Runs two copies of the built server on one database, with callers that race and with the largest
# history. It's given the program in PROGRAM, free ports from PORT, and a database in DATABASE_URL.
import csv
import datetime
import http.client
import io
import json
import os
import socket
import subprocess
import time
from concurrent.futures import ThreadPoolExecutor

PORTS = [int(os.environ["PORT"]), int(os.environ["PORT"]) + 1]
TOKEN = "the-admins-token-for-tests"
SETTINGS = {"ADMIN_TOKEN": TOKEN, "SMTP": "log", "MAIL_FROM": "tracker@example.com", "CASE_DESK": "desk@example.com"}
DELIVERED_ON = datetime.date(2010, 1, 1)
servers = []


def start(port):
    with open(f"{port}.log", "w") as log:
        server = subprocess.Popen([os.environ["PROGRAM"]], env={**os.environ, **SETTINGS, "PORT": str(port)}, stderr=log)
    servers.append(server)
    while server.poll() is None:
        try:
            return socket.create_connection(("127.0.0.1", port)).close()
        except ConnectionRefusedError:
            time.sleep(0.05)
    raise AssertionError(open(f"{port}.log").read())


def send(method, path, body, turn):
    """Returns the reply's status and text. Odd turns go to the second server."""
    connection = http.client.HTTPConnection("127.0.0.1", PORTS[turn % 2], timeout=60)
    headers = {"Content-Type": "application/json", "Authorization": f"Bearer {TOKEN}"}
    connection.request(method, path, None if body is None else json.dumps(body), headers)
    response = connection.getresponse()
    text = response.read().decode("utf-8-sig")
    connection.close()
    return response.status, text


def call(method, path, body=None, status=200, turn=0):
    """Returns the reply's body."""
    replied, text = send(method, path, body, turn)
    assert replied == status, (method, path, replied, text)
    return text if path.endswith(".csv") else json.loads(text)


def terms(attempts, days):
    return {"name": "Standard", "coverage_months": 1200, "attempt_threshold": attempts, "day_threshold": days}


def add_vehicle(number, program_id):
    """Returns the vehicle's path and its claim's id."""
    vin = f"{number:017}".replace("0", "A", 1)
    call("POST", "/vehicles", {"vin": vin, "program_id": program_id, "delivered_on": str(DELIVERED_ON)}, 201)
    return f"/vehicles/{vin}", call("POST", f"/vehicles/{vin}/claims", {"complaint": "é" * 2000}, 201)["id"]


def visit(vehicle, day_in, day_out, defect="leak"):
    date_in, date_out = (str(DELIVERED_ON + datetime.timedelta(day)) for day in (day_in, day_out))
    return {"claim_id": vehicle[1], "defect": defect, "date_in": date_in, "date_out": date_out, "outcome": "repaired"}


def log_visit(vehicle, day_in, day_out, defect="leak", status=201, turn=0):
    return call("POST", f"{vehicle[0]}/visits", visit(vehicle, day_in, day_out, defect), status, turn)


def test_the_largest_history(pool):
    vehicle = add_vehicle(0, call("POST", "/programs", terms(1000, 100_000), 201)["id"])
    replies = list(pool.map(lambda n: log_visit(vehicle, n, n + 4000, "é" * 100, turn=n), range(1000)))
    assert sum(reply["is_flagged"] for reply in replies) == 1
    assert log_visit(vehicle, 0, 0, status=409)["code"] == "too_many"

    shown = call("GET", vehicle[0])
    assert shown["attempts"] == {"é" * 100: 1000} and shown["days_out_of_service"] == 5000
    assert [flag["crossing"]["visit_id"] for flag in shown["flags"]] == [replies[-1]["id"]]

    first = f"{vehicle[0]}/visits/{replies[0]['id']}"
    assert call("PUT", first, visit(vehicle, 999, 999, "é" * 100), 409)["code"] == "repeated_visit"
    call("PUT", first, visit(vehicle, 1000, 1000, "é" * 100))
    assert [entry["action"] for entry in call("GET", f"{first}/changes")["items"]] == ["logged", "corrected"]


def test_one_visit_from_eight_callers(pool):
    vehicle = add_vehicle(1000, call("POST", "/programs", terms(100, 100), 201)["id"])
    for day in range(20):
        replies = list(pool.map(lambda n: send("POST", f"{vehicle[0]}/visits", visit(vehicle, day, day), n), range(8)))
        assert sorted(status for status, _ in replies) == [201] + [409] * 7, replies
    assert call("GET", vehicle[0])["attempts"] == {"leak": 20}


def open_visit(vehicle, day_in, defect="leak"):
    return {**visit(vehicle, day_in, day_in, defect), "date_out": None, "outcome": "in_shop"}


def test_open_visits_from_eight_callers(pool):
    vehicle = add_vehicle(1001, call("POST", "/programs", terms(100, 100_000), 201)["id"])
    for turn in range(20):
        bodies = [open_visit(vehicle, n, f"leak {turn}") for n in range(8)]
        replies = list(pool.map(lambda n: send("POST", f"{vehicle[0]}/visits", bodies[n], n), range(8)))
        assert sorted(status for status, _ in replies) == [201] + [409] * 7, replies
    assert len(call("GET", vehicle[0])["visits"]) == 20


def test_the_largest_history_in_the_shop(pool):
    """The last visit is open, so the longest window is searched for the day that a flag is due."""
    vehicle = add_vehicle(1002, call("POST", "/programs", terms(1000, 36_500), 201)["id"])
    list(pool.map(lambda n: log_visit(vehicle, n, n, f"{n:é>100}", turn=n), range(999)))
    call("POST", f"{vehicle[0]}/visits", open_visit(vehicle, 999), 201)
    assert call("GET", vehicle[0])["flag_due_on"] == str(DELIVERED_ON + datetime.timedelta(36_499))


def rename(vehicle, old, new, turn=0):
    return send("POST", f"{vehicle[0]}/defects/rename", {"from": old, "to": new}, turn)


def rename_in_time(vehicle, old, new):
    began = time.monotonic()
    status, text = rename(vehicle, old, new)
    seconds = time.monotonic() - began
    assert status == 200 and seconds < 10, (status, text, seconds)
    return json.loads(text)


def test_renaming_a_thousand_visits(pool):
    """The visits are all before a window of 18 months from 2026-01-15."""
    program_id = call("POST", "/programs", {**terms(4, 30), "coverage_months": 18}, 201)["id"]
    vehicle = add_vehicle(1003, program_id)
    call("PUT", vehicle[0], {"program_id": program_id, "delivered_on": "2026-01-15"})
    first = (datetime.date(2023, 1, 1) - DELIVERED_ON).days
    logged = list(pool.map(lambda day: log_visit(vehicle, day, day, turn=day), range(first, first + 1000)))

    assert rename_in_time(vehicle, "leak", "oil leak") == {"renamed": 1000, "is_flagged": False}
    for page in pool.map(lambda reply: call("GET", f"{vehicle[0]}/visits/{reply['id']}/changes"), logged):
        entries = [(entry["action"], entry["visit"]["defect"]) for entry in page["items"]]
        assert entries == [("logged", "leak"), ("corrected", "oil leak")]


def test_the_largest_renames(pool):
    """Every visit is inside the window, the names are the longest, and the last visit is open."""
    vehicle = add_vehicle(1004, call("POST", "/programs", terms(1000, 36_500), 201)["id"])
    names = [f"{n:é>100}" for n in range(3)]
    list(pool.map(lambda n: log_visit(vehicle, n, n, names[n % 2], turn=n), range(998)))
    call("POST", f"{vehicle[0]}/visits", open_visit(vehicle, 999, names[0]), 201)

    assert rename_in_time(vehicle, names[0], names[1]) == {"renamed": 500, "is_flagged": False}
    assert rename_in_time(vehicle, names[1], names[2]) == {"renamed": 999, "is_flagged": False}
    log_visit(vehicle, 998, 998, names[0])
    assert rename_in_time(vehicle, names[2], names[0]) == {"renamed": 999, "is_flagged": True}


def test_the_most_names_to_compare(pool):
    """Each is its own defect, and its character stands for 18 others."""
    vehicle = add_vehicle(1006, call("POST", "/programs", terms(1000, 36_500), 201)["id"])
    names = [f"{n:\ufdfa>100}" for n in range(999)]
    list(pool.map(lambda n: log_visit(vehicle, n, n, names[n], turn=n), range(999)))
    log_visit(vehicle, 999, 999, names[1].replace("1", "１"))

    assert rename_in_time(vehicle, names[2].replace("2", "²"), names[1]) == {"renamed": 1, "is_flagged": False}
    assert call("GET", vehicle[0])["attempts"][names[1]] == 3


def test_one_defect_renamed_by_eight_callers(pool):
    vehicle = add_vehicle(1005, call("POST", "/programs", terms(100, 100), 201)["id"])
    list(pool.map(lambda day: log_visit(vehicle, day, day), range(20)))
    name = "leak"
    for turn in range(20):
        replies = list(pool.map(lambda n: rename(vehicle, name, f"leak {turn} {n}", n), range(8)))
        statuses = [status for status, _ in replies]
        assert sorted(statuses) == [200] + [400] * 7, replies
        name = f"leak {turn} {statuses.index(200)}"
        assert call("GET", vehicle[0])["attempts"] == {name: 20}


def test_new_terms_race_with_visits(pool):
    """There are enough vehicles for the recount and the export to take several batches."""
    program_id = call("POST", "/programs", terms(3, 30), 201)["id"]
    vehicles = list(pool.map(lambda n: add_vehicle(n, program_id), range(1, 601)))
    logging = [pool.submit(log_visit, vehicle, 0, 9, turn=n) for n, vehicle in enumerate(vehicles)]
    logging[450].result()
    by_recount = call("PUT", f"/programs/{program_id}", terms(3, 10))["newly_flagged"]
    assert by_recount + sum(reply.result()["is_flagged"] for reply in logging) == len(vehicles)

    lines = csv.DictReader(io.StringIO(call("GET", "/flagged-vehicles.csv")))
    exported = [(line["vin"], line["days_out_of_service"]) for line in lines if line["program_id"] == str(program_id)]
    assert exported == [(path.removeprefix("/vehicles/"), "10") for path, _ in vehicles]


try:
    for port in PORTS:
        start(port)
    with ThreadPoolExecutor(8) as pool:
        test_the_largest_history(pool)
        test_one_visit_from_eight_callers(pool)
        test_open_visits_from_eight_callers(pool)
        test_the_largest_history_in_the_shop(pool)
        test_renaming_a_thousand_visits(pool)
        test_the_largest_renames(pool)
        test_the_most_names_to_compare(pool)
        test_one_defect_renamed_by_eight_callers(pool)
        test_new_terms_race_with_visits(pool)
finally:
    for server in servers:
        server.kill()
        server.wait()
