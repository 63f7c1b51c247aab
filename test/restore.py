#!/usr/bin/env python3
# Restores a backup under the built server, which then gives out flags' ids a second time. A mailbox
# drops a mail whose Message-ID it has seen, so each flag's has to be its own.
import subprocess

from harness import (
    DATABASE_URL, PSQL, add_program, add_vehicle, call, flag_vehicle, is_marked_sent, serving, skip_without, sql,
    terms, visit, wait_until,
)
from tls_relay import running_relay


def back_up():
    return subprocess.check_output(["pg_dump", "--clean", DATABASE_URL])


def restore(backup):
    subprocess.run(PSQL, input=backup, stdout=subprocess.DEVNULL, check=True)


def id_of_mail(relay, vehicle):
    wait_until(lambda: is_marked_sent(vehicle))
    return relay.message_ids[-1]


def test_a_flag_after_a_restore_has_a_new_id(relay, backup):
    ids = []
    for number in [1, 2, 1]:
        restore(backup)
        with serving(**relay.settings()):
            ids.append(id_of_mail(relay, flag_vehicle(number, "leak")))
    assert len(set(ids)) == 3, ids


def one_day(car, defect, day):
    return visit(car, defect, f"2026-{day}", f"2026-{day}")


def add_car_near_the_line():
    """It has three attempts at one defect, and a fourth under another name or before its delivery."""
    car = add_vehicle(0)
    for defect, day in [("drip", "02-22"), ("leak", "01-10"), ("leak", "02-01"), ("leak", "02-08"), ("leak", "02-15")]:
        assert not call("POST", f"{car.path}/visits", one_day(car, defect, day), 201)["is_flagged"]
    return car


def ways_to_flag(car):
    return [
        ("POST", f"{car.path}/visits", one_day(car, "leak", "03-01"), 201),
        ("PUT", f"{car.path}/visits/1", one_day(car, "leak", "02-22"), 200),
        ("POST", f"{car.path}/defects/rename", {"from": "drip", "to": "leak"}, 200),
        ("PUT", car.path, {"program_id": 1, "delivered_on": "2026-01-01"}, 200),
        ("PUT", "/programs/1", terms(attempts=3), 200),
    ]


def test_no_two_flags_share_an_id_however_they_are_raised(relay, backup, car):
    """Each way is taken twice from one backup, so that the two flags are as alike as can be."""
    for request in ways_to_flag(car) * 2:
        restore(backup)
        with serving(**relay.settings()):
            earlier = set(relay.message_ids)
            call(*request)
            assert id_of_mail(relay, car) not in earlier, request


def test_a_mail_that_is_waiting_in_a_backup_keeps_its_id(relay):
    relay.message_ids.clear()
    with serving(**relay.settings()):
        flag_vehicle(3, "deferred")
        wait_until(lambda: relay.message_ids)
    restore(back_up())
    tries = len(relay.message_ids)

    # A deferred mail would wait five minutes for its next try.
    sql("update st_call set next = added")
    with serving(**relay.settings()):
        wait_until(lambda: len(relay.message_ids) > tries)
    assert len(set(relay.message_ids)) == 1, relay.message_ids


skip_without("psql", "pg_dump")
with serving():
    add_program()
    car = add_car_near_the_line()
backup = back_up()
with running_relay() as relay:
    test_no_two_flags_share_an_id_however_they_are_raised(relay, backup, car)
    test_a_flag_after_a_restore_has_a_new_id(relay, backup)
    test_a_mail_that_is_waiting_in_a_backup_keeps_its_id(relay)
