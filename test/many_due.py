#!/usr/bin/env python3
# Starts two copies of the built server when 5,000 vehicles have fallen due, with a relay that has
# real TLS, while callers change some of those vehicles.
import datetime
import os
import shutil
import subprocess
import sys
import time
from concurrent.futures import ThreadPoolExecutor

from tls_relay import PORT, accepted, add_program, call, serving, wait_until

VEHICLES = 5000
TODAY = (datetime.datetime.now(datetime.timezone.utc) - datetime.timedelta(hours=12)).date()
DAY_IN = TODAY - datetime.timedelta(35)


def sql(statements):
    return subprocess.check_output(["psql", "-qAtX", os.environ["DATABASE_URL"], "-c", statements], text=True).strip()


def add_fleet():
    """These are the rows that logging each open visit on its first day would have saved."""
    sql(f"""
        insert into vehicle select 'A' || lpad(n::text, 16, '0'), 1, '{DAY_IN}', date '{DAY_IN}' + 29
          from generate_series(1, {VEHICLES}) n;
        insert into claim (vin, complaint) select vin, 'It grinds.' from vehicle;
        insert into visit (vin, claim_id, defect, date_in, outcome, is_void)
          select vin, id, 'gearbox', '{DAY_IN}', 'in_shop', false from claim;
        insert into visit_change (visit_id, action, claim_id, defect, date_in, outcome, is_void)
          select id, 'logged', claim_id, defect, date_in, outcome, is_void from visit""")


def log_claim(number):
    call("POST", f"/vehicles/A{number:016}/claims", {"complaint": "It still grinds."})


def test_each_is_flagged_once_within_a_minute_and_mailed():
    began = time.monotonic()
    with serving(), serving(port=PORT + 2), ThreadPoolExecutor(4) as pool:
        list(pool.map(log_claim, range(1, VEHICLES, 25)))
        wait_until(lambda: not call("GET", "/vehicles?is_flagged=false&limit=1")["items"], 60)
        flagged = time.monotonic() - began
        wait_until(lambda: len(accepted) == VEHICLES, 240)
        mailed = time.monotonic() - began

    print(f"Flagged in {flagged:.1f} s, and mailed in {mailed:.1f} s.")
    assert flagged < 60
    assert sql("select count(*), count(distinct vin), count(date_out) from flag") == f"{VEHICLES}|{VEHICLES}|0"


if not shutil.which("psql"):
    with open(os.environ["SKIP_FILE"], "w") as reason:
        reason.write("It needs psql, to add the vehicles.")
    sys.exit()

with serving():
    add_program()
add_fleet()
test_each_is_flagged_once_within_a_minute_and_mailed()
