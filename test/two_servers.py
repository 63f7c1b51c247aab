#!/usr/bin/env python3
# Runs two copies of the built server on one database, with callers that race and with the largest
# history.
import csv
import datetime
import io
from concurrent.futures import ThreadPoolExecutor

from harness import PORT, add_program, add_vehicle, call, send, serving, terms, visit

PORTS = [PORT, PORT + 1]
DELIVERED_ON = datetime.date(2010, 1, 1)


def port_for(turn):
    return PORTS[turn % 2]


def longest_program(attempts, days):
    return add_program(months=1200, attempts=attempts, days=days)


def new_car(number, program_id):
    """Its claim has the longest complaint."""
    return add_vehicle(number, program_id, DELIVERED_ON, "é" * 2000)


def stay(vehicle, day_in, day_out, defect="leak"):
    """Returns a visit's body. A day is a number here, and day 0 is the day of delivery."""
    date_in, date_out = (None if day is None else DELIVERED_ON + datetime.timedelta(day) for day in (day_in, day_out))
    return visit(vehicle, defect, date_in, date_out)


def log_visit(vehicle, day_in, day_out, defect="leak", status=201, turn=0):
    return call("POST", f"{vehicle.path}/visits", stay(vehicle, day_in, day_out, defect), status, port_for(turn))


def test_the_largest_history(pool):
    vehicle = new_car(0, longest_program(1000, 100_000))
    replies = list(pool.map(lambda n: log_visit(vehicle, n, n + 4000, "é" * 100, turn=n), range(1000)))
    assert sum(reply["is_flagged"] for reply in replies) == 1
    assert log_visit(vehicle, 0, 0, status=409)["code"] == "too_many"

    shown = call("GET", vehicle.path)
    assert shown["attempts"] == {"é" * 100: 1000} and shown["days_out_of_service"] == 5000
    assert [flag["crossing"]["visit_id"] for flag in shown["flags"]] == [replies[-1]["id"]]

    first = f"{vehicle.path}/visits/{replies[0]['id']}"
    assert call("PUT", first, stay(vehicle, 999, 999, "é" * 100), 409)["code"] == "repeated_visit"
    call("PUT", first, stay(vehicle, 1000, 1000, "é" * 100))
    assert [entry["action"] for entry in call("GET", f"{first}/changes")["items"]] == ["logged", "corrected"]


def test_the_most_claims(pool):
    vehicle = new_car(1007, add_program())
    claims = f"{vehicle.path}/claims"
    list(pool.map(lambda n: call("POST", claims, {"complaint": "It leaks."}, 201, port_for(n)), range(999)))
    assert call("POST", claims, {"complaint": "It leaks."}, 409)["code"] == "too_many"
    log_visit(vehicle, 31, 31)


def test_one_visit_from_eight_callers(pool):
    vehicle = new_car(1000, longest_program(100, 100))
    for day in range(20):
        body = stay(vehicle, day, day)
        replies = list(pool.map(lambda n: send("POST", f"{vehicle.path}/visits", body, port_for(n)), range(8)))
        assert sorted(status for status, _ in replies) == [201] + [409] * 7, replies
    assert call("GET", vehicle.path)["attempts"] == {"leak": 20}


def test_open_visits_from_eight_callers(pool):
    vehicle = new_car(1001, longest_program(100, 100_000))
    for turn in range(20):
        bodies = [stay(vehicle, n, None, f"leak {turn}") for n in range(8)]
        replies = list(pool.map(lambda n: send("POST", f"{vehicle.path}/visits", bodies[n], port_for(n)), range(8)))
        assert sorted(status for status, _ in replies) == [201] + [409] * 7, replies
    assert len(call("GET", vehicle.path)["visits"]) == 20


def test_the_largest_history_in_the_shop(pool):
    """The last visit is open, so the longest window is searched for the day that a flag is due."""
    vehicle = new_car(1002, longest_program(1000, 36_500))
    list(pool.map(lambda n: log_visit(vehicle, n, n, f"{n:é>100}", turn=n), range(999)))
    log_visit(vehicle, 999, None)
    assert call("GET", vehicle.path)["flag_due_on"] == str(DELIVERED_ON + datetime.timedelta(36_499))


def rename(vehicle, old, new, turn=0):
    return send("POST", f"{vehicle.path}/defects/rename", {"from": old, "to": new}, port_for(turn))


def test_one_defect_renamed_by_eight_callers(pool):
    vehicle = new_car(1005, longest_program(100, 100))
    list(pool.map(lambda day: log_visit(vehicle, day, day), range(20)))
    name = "leak"
    for turn in range(20):
        replies = list(pool.map(lambda n: rename(vehicle, name, f"leak {turn} {n}", n), range(8)))
        statuses = [status for status, _ in replies]
        assert sorted(statuses) == [200] + [400] * 7, replies
        name = f"leak {turn} {statuses.index(200)}"
        assert call("GET", vehicle.path)["attempts"] == {name: 20}


def test_new_terms_race_with_visits(pool):
    """There are enough vehicles for the recount and the export to take several batches."""
    program_id = longest_program(3, 30)
    vehicles = list(pool.map(lambda n: new_car(n, program_id), range(1, 601)))
    logging = [pool.submit(log_visit, vehicle, 0, 9, turn=n) for n, vehicle in enumerate(vehicles)]
    logging[450].result()
    by_recount = call("PUT", f"/programs/{program_id}", terms(months=1200, attempts=3, days=10))["newly_flagged"]
    assert by_recount + sum(reply.result()["is_flagged"] for reply in logging) == len(vehicles)

    export = send("GET", "/flagged-vehicles.csv")
    assert export.status == 200, export
    lines = csv.DictReader(io.StringIO(export.text))
    exported = [(line["vin"], line["days_out_of_service"]) for line in lines if line["program_id"] == str(program_id)]
    assert exported == [(vehicle.vin, "10") for vehicle in vehicles]


if __name__ == "__main__":
    with serving(PORTS[0]), serving(PORTS[1]), ThreadPoolExecutor(8) as pool:
        test_the_largest_history(pool)
        test_the_most_claims(pool)
        test_one_visit_from_eight_callers(pool)
        test_open_visits_from_eight_callers(pool)
        test_the_largest_history_in_the_shop(pool)
        test_one_defect_renamed_by_eight_callers(pool)
        test_new_terms_race_with_visits(pool)
