#!/usr/bin/env python3
# Checks that a mail which met a wrong password goes once the server is started with the right one.
# That takes a minute. It needs an empty database, and the gate doesn't run it:
#
#     stet build && PROGRAM=tmp/main PORT=8080 DATA=$(mktemp -d) kit/bin/with-database slow/login_restart.py
import pathlib
import sys

sys.path.append(str(pathlib.Path(__file__).resolve().parents[1] / "test"))

from harness import add_program, is_marked_sent, serving, wait_until
from relay_login import test_a_wrong_password_leaves_a_mail_waiting
from tls_relay import PASSWORD, running_relay

with running_relay(needs_login=True) as relay:
    with serving(**relay.settings("a-wrong-password")):
        add_program()
        vehicle = test_a_wrong_password_leaves_a_mail_waiting(relay)
    with serving(**relay.settings(PASSWORD)):
        wait_until(lambda: is_marked_sent(vehicle), seconds=120)
        assert relay.accepted == {vehicle.vin: "stalling"}
