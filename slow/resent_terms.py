#!/usr/bin/env python3
# Sends new terms that flag 100,000 vehicles, restarts the server under them, and sends them again
# while Postgres vacuums the flags that were rolled back. It needs psql and an empty database, and
# the gate doesn't run it:
#
#     stet build && PROGRAM=tmp/main PORT=8080 DATA=$(mktemp -d) kit/bin/with-database slow/resent_terms.py
import json
import pathlib
import sys
import time
from concurrent.futures import ThreadPoolExecutor

sys.path.append(str(pathlib.Path(__file__).resolve().parents[1] / "test"))

from harness import add_fleet, add_program, send, serving, skip_without, sql, terms

VEHICLES = 100_000
SECONDS_ALLOWED = 102  # by NOTES.md


def send_new_terms():
    return send("PUT", "/programs/1", terms(months=24, attempts=10, days=3), timeout=SECONDS_ALLOWED)


skip_without("psql")
with ThreadPoolExecutor(1) as pool:
    with serving():
        add_program(months=24, attempts=10, days=100)
        add_fleet(VEHICLES, "2020-01-01", [("leak", "2020-02-01", "2020-02-04")])
        sql("analyze vehicle, claim, visit, visit_change")
        cut_short = pool.submit(send_new_terms)
        time.sleep(4)
    assert cut_short.exception() or cut_short.result().status != 200, "The first request has to be cut short."

    with serving():
        began = time.monotonic()
        resent = pool.submit(send_new_terms)
        time.sleep(5)
        sql("vacuum (analyze, truncate false) flag")
        reply = resent.result()
        assert (reply.status, json.loads(reply.text)) == (200, {"newly_flagged": VEHICLES})
        taken = time.monotonic() - began
        print(f"Sent again, it took {taken:.1f} s, of {SECONDS_ALLOWED} s allowed.")
        assert taken <= SECONDS_ALLOWED
