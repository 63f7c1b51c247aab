#!/usr/bin/env python3
# Starts two copies of the built server when 5,000 vehicles have fallen due, with a relay that has
# real TLS, while callers change some of those vehicles.
import datetime
import time
from concurrent.futures import ThreadPoolExecutor

from harness import PORT, add_fleet, add_program, call, serving, skip_without, sql, vin_of, wait_until
from tls_relay import running_relay

VEHICLES = 5000
TODAY = (datetime.datetime.now(datetime.timezone.utc) - datetime.timedelta(hours=12)).date()
DAY_IN = TODAY - datetime.timedelta(35)


def log_claim(number):
    call("POST", f"/vehicles/{vin_of(number)}/claims", {"complaint": "It still grinds."}, 201)


def test_each_is_flagged_once_within_a_minute_and_mailed(relay):
    began = time.monotonic()
    with serving(**relay.settings()), serving(PORT + 2, **relay.settings()), ThreadPoolExecutor(4) as pool:
        list(pool.map(log_claim, range(1, VEHICLES, 25)))
        wait_until(lambda: not call("GET", "/vehicles?is_flagged=false&limit=1")["items"], 60)
        flagged = time.monotonic() - began
        wait_until(lambda: len(relay.accepted) == VEHICLES, 240)
        mailed = time.monotonic() - began

    print(f"Flagged in {flagged:.1f} s, and mailed in {mailed:.1f} s.")
    assert flagged < 60
    assert sql("select count(*), count(distinct vin), count(date_out) from flag") == f"{VEHICLES}|{VEHICLES}|0"


skip_without("psql")
with serving():
    add_program()
add_fleet(VEHICLES, DAY_IN, [("gearbox", DAY_IN, None)], flag_due_on=DAY_IN + datetime.timedelta(29))
with running_relay() as relay:
    test_each_is_flagged_once_within_a_minute_and_mailed(relay)
