#!/usr/bin/env python3
# Runs the built server against a relay with real TLS, which takes mail only after a login.
import time

from harness import add_program, flag_vehicle, is_marked_sent, serving, wait_until
from tls_relay import PASSWORD, running_relay


def test_the_right_login_gets_a_mail_through(relay):
    vehicle = flag_vehicle(1, "stalling")
    wait_until(lambda: is_marked_sent(vehicle))
    assert relay.accepted == {vehicle.vin: "stalling"}


def test_a_wrong_password_leaves_a_mail_waiting(relay):
    """Returns its vehicle. The next try is a minute away, so slow/login_restart.py waits for that."""
    vehicle = flag_vehicle(2, "stalling")
    wait_until(lambda: relay.refused_logins)
    time.sleep(1)
    assert not relay.accepted and not is_marked_sent(vehicle)
    return vehicle


if __name__ == "__main__":
    with running_relay(needs_login=True) as relay, serving(**relay.settings(PASSWORD)):
        add_program()
        test_the_right_login_gets_a_mail_through(relay)
    with running_relay(needs_login=True) as relay, serving(**relay.settings("a-wrong-password")):
        test_a_wrong_password_leaves_a_mail_waiting(relay)
