#!/usr/bin/env python3
# Times renames on vehicles that have the most visits and the longest names, with two copies of the
# built server.
import datetime
import json
import time
from concurrent.futures import ThreadPoolExecutor

from harness import add_program, call, serving
from two_servers import DELIVERED_ON, PORTS, log_visit, longest_program, new_car, rename


def rename_in_time(vehicle, old, new):
    began = time.monotonic()
    status, text = rename(vehicle, old, new)
    seconds = time.monotonic() - began
    assert status == 200 and seconds < 10, (status, text, seconds)
    return json.loads(text)


def test_renaming_a_thousand_visits(pool):
    """The visits are all before a window of 18 months from 2026-01-15."""
    program_id = add_program()
    vehicle = new_car(1003, program_id)
    call("PUT", vehicle.path, {"program_id": program_id, "delivered_on": "2026-01-15"})
    first = (datetime.date(2023, 1, 1) - DELIVERED_ON).days
    logged = list(pool.map(lambda day: log_visit(vehicle, day, day, turn=day), range(first, first + 1000)))

    assert rename_in_time(vehicle, "leak", "oil leak") == {"renamed": 1000, "is_flagged": False}
    for page in pool.map(lambda reply: call("GET", f"{vehicle.path}/visits/{reply['id']}/changes"), logged):
        entries = [(entry["action"], entry["visit"]["defect"]) for entry in page["items"]]
        assert entries == [("logged", "leak"), ("corrected", "oil leak")]


def test_the_largest_renames(pool):
    """Every visit is inside the window, the names are the longest, and the last visit is open."""
    vehicle = new_car(1004, longest_program(1000, 36_500))
    names = [f"{n:é>100}" for n in range(3)]
    list(pool.map(lambda n: log_visit(vehicle, n, n, names[n % 2], turn=n), range(998)))
    log_visit(vehicle, 999, None, names[0])

    assert rename_in_time(vehicle, names[0], names[1]) == {"renamed": 500, "is_flagged": False}
    assert rename_in_time(vehicle, names[1], names[2]) == {"renamed": 999, "is_flagged": False}
    log_visit(vehicle, 998, 998, names[0])
    assert rename_in_time(vehicle, names[2], names[0]) == {"renamed": 999, "is_flagged": True}


def test_the_most_names_to_compare(pool):
    """Each is its own defect, and its character stands for 18 others."""
    vehicle = new_car(1006, longest_program(1000, 36_500))
    names = [f"{n:\ufdfa>100}" for n in range(999)]
    list(pool.map(lambda n: log_visit(vehicle, n, n, names[n], turn=n), range(999)))
    log_visit(vehicle, 999, 999, names[1].replace("1", "１"))

    assert rename_in_time(vehicle, names[2].replace("2", "²"), names[1]) == {"renamed": 1, "is_flagged": False}
    assert call("GET", vehicle.path)["attempts"][names[1]] == 3


with serving(PORTS[0]), serving(PORTS[1]), ThreadPoolExecutor(8) as pool:
    test_renaming_a_thousand_visits(pool)
    test_the_largest_renames(pool)
    test_the_most_names_to_compare(pool)
