#!/usr/bin/env python3
# Checks that a mail which met a wrong password goes once the server is started with the right one.
# That takes a minute. It needs an empty database, and the gate doesn't run it:
#
#     stet build && PROGRAM=$PWD/tmp/main PORT=8080 DATA=$(mktemp -d) kit/bin/with-database slow/login_restart.py
import os
import pathlib
import sys

sys.path.append(str(pathlib.Path(__file__).resolve().parents[1] / "test"))
os.chdir(os.environ["DATA"])  # The relay's certificate and the server's log go here.

from relay_login import test_a_wrong_password_leaves_a_mail_waiting
from tls_relay import PASSWORD, accepted, add_program, is_marked_sent, serving, wait_until

with serving("a-wrong-password"):
    add_program()
    vin = test_a_wrong_password_leaves_a_mail_waiting()
with serving(PASSWORD):
    wait_until(lambda: is_marked_sent(vin), seconds=120)
    assert accepted == {vin: "stalling"}
