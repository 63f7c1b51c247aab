#!/usr/bin/env python3
# Restores a backup under the built server, which then gives out flags' ids a second time. A mailbox
# drops a mail whose Message-ID it has seen, so each flag's has to be its own.
import os
import shutil
import subprocess
import sys

from tls_relay import add_program, flag_vehicle, is_marked_sent, message_ids, serving, wait_until

DATABASE = os.environ["DATABASE_URL"]


def back_up():
    return subprocess.check_output(["pg_dump", "--clean", DATABASE])


def restore(backup):
    subprocess.run(["psql", "-qX", "-v", "ON_ERROR_STOP=1", DATABASE], input=backup, stdout=subprocess.DEVNULL, check=True)


def id_of_mail(vin):
    wait_until(lambda: is_marked_sent(vin))
    return message_ids[-1]


def test_a_flag_after_a_restore_has_a_new_id(backup):
    ids = []
    for number in [1, 2, 1]:
        restore(backup)
        with serving():
            ids.append(id_of_mail(flag_vehicle(number, "leak")))
    assert len(set(ids)) == 3, ids


if not (shutil.which("psql") and shutil.which("pg_dump")):
    with open(os.environ["SKIP_FILE"], "w") as reason:
        reason.write("It needs psql and pg_dump, to take and restore a backup.")
    sys.exit()

with serving():
    add_program()
test_a_flag_after_a_restore_has_a_new_id(back_up())
