#!/usr/bin/env python3
# Times changes of terms in a large program, against what NOTES.md says that they take. Every write
# waits for those. It needs psql and an empty database, and the gate doesn't run it:
#
#     stet build && PROGRAM=tmp/main PORT=8080 DATA=$(mktemp -d) kit/bin/with-database slow/large_recount.py
import pathlib
import sys
import time

sys.path.append(str(pathlib.Path(__file__).resolve().parents[1] / "test"))

from harness import add_fleet, add_program, call, serving, skip_without, sql, terms

VEHICLES = 100_000


def is_quick_enough(days, flagged):
    """Allows twice as long as NOTES.md says."""
    began = time.monotonic()
    assert call("PUT", "/programs/1", terms(months=24, attempts=3, days=days), timeout=700)["newly_flagged"] == flagged
    taken, allowed = time.monotonic() - began, 2 * (flagged / 1000 + 2 * VEHICLES / 100_000)
    print(f"Flagging {flagged} took {taken:.1f} s, of {allowed:.0f} s allowed.")
    return taken <= allowed


skip_without("psql")
with serving():
    add_program(months=24, attempts=100, days=100)

    # Each vehicle has been in for a day with each of four defects.
    add_fleet(VEHICLES, "2020-01-01", [(f"defect {day}", f"2020-02-0{day}", f"2020-02-0{day}") for day in range(2, 6)])
    sql("analyze vehicle, claim, visit, visit_change, flag")
    assert all([is_quick_enough(days=30, flagged=0), is_quick_enough(days=4, flagged=VEHICLES)])
