#!/usr/bin/env python3
# Restores a backup under the built server, which then gives out flags' ids a second time. A mailbox
# drops a mail whose Message-ID it has seen, so each flag's has to be its own.
import os
import shutil
import subprocess
import sys

from tls_relay import add_program, call, flag_vehicle, is_marked_sent, message_ids, serving, wait_until

DATABASE = os.environ["DATABASE_URL"]
VIN = "1HGCM82633A004352"
CAR = f"/vehicles/{VIN}"


def back_up():
    return subprocess.check_output(["pg_dump", "--clean", DATABASE])


def restore(backup):
    subprocess.run(["psql", "-qX", "-v", "ON_ERROR_STOP=1", DATABASE], input=backup, stdout=subprocess.DEVNULL, check=True)


def id_of_mail(vin):
    wait_until(lambda: is_marked_sent(vin))
    return message_ids[-1]


def test_a_flag_after_a_restore_has_a_new_id(backup):
    ids = []
    for number in [1, 2, 1]:
        restore(backup)
        with serving():
            ids.append(id_of_mail(flag_vehicle(number, "leak")))
    assert len(set(ids)) == 3, ids


def stay(defect, day_in, day_out):
    return {"claim_id": 1, "defect": defect, "date_in": f"2026-{day_in}", "date_out": f"2026-{day_out}", "outcome": "repaired"}


def add_car_near_the_line():
    """It has three attempts at one defect, and a fourth under another name or before its delivery."""
    call("POST", "/vehicles", {"vin": VIN, "program_id": 1, "delivered_on": "2026-01-15"})
    call("POST", f"{CAR}/claims", {"complaint": "It leaks."})
    for defect, day in [("drip", "02-22"), ("leak", "01-10"), ("leak", "02-01"), ("leak", "02-08"), ("leak", "02-15")]:
        assert not call("POST", f"{CAR}/visits", stay(defect, day, day))["is_flagged"]


WAYS_TO_FLAG = [
    ("POST", f"{CAR}/visits", stay("leak", "03-01", "03-01")),
    ("PUT", f"{CAR}/visits/1", stay("leak", "02-22", "02-22")),
    ("POST", f"{CAR}/defects/rename", {"from": "drip", "to": "leak"}),
    ("PUT", CAR, {"program_id": 1, "delivered_on": "2026-01-01"}),
    ("PUT", "/programs/1", {"name": "Standard", "coverage_months": 18, "attempt_threshold": 3, "day_threshold": 30}),
]


def test_no_two_flags_share_an_id_however_they_are_raised(backup):
    """Each way is taken twice from one backup, so that the two flags are as alike as can be."""
    for request in WAYS_TO_FLAG * 2:
        restore(backup)
        with serving():
            earlier = set(message_ids)
            call(*request)
            assert id_of_mail(VIN) not in earlier, request


def test_a_mail_that_is_waiting_in_a_backup_keeps_its_id():
    message_ids.clear()
    with serving():
        flag_vehicle(3, "deferred")
        wait_until(lambda: message_ids)
    restore(back_up())
    tries = len(message_ids)

    # A deferred mail would wait five minutes for its next try.
    subprocess.run(["psql", "-qX", DATABASE, "-c", "update st_call set next = added"], check=True)
    with serving():
        wait_until(lambda: len(message_ids) > tries)
    assert len(set(message_ids)) == 1, message_ids


if not (shutil.which("psql") and shutil.which("pg_dump")):
    with open(os.environ["SKIP_FILE"], "w") as reason:
        reason.write("It needs psql and pg_dump, to take and restore a backup.")
    sys.exit()

with serving():
    add_program()
    add_car_near_the_line()
backup = back_up()
test_no_two_flags_share_an_id_however_they_are_raised(backup)
test_a_flag_after_a_restore_has_a_new_id(backup)
test_a_mail_that_is_waiting_in_a_backup_keeps_its_id()
