#!/usr/bin/env python3
# Runs the built server against a relay with real TLS, which takes mail only after a login.
import time

from tls_relay import PASSWORD, accepted, add_program, flag_vehicle, is_marked_sent, refused_logins, serving, wait_until


def test_the_right_login_gets_a_mail_through():
    vin = flag_vehicle(1, "stalling")
    wait_until(lambda: is_marked_sent(vin))
    assert accepted == {vin: "stalling"}


def test_a_wrong_password_leaves_a_mail_waiting():
    """Returns its vehicle. The next try is a minute away, so slow/login_restart.py waits for that."""
    vin = flag_vehicle(2, "stalling")
    wait_until(lambda: refused_logins)
    time.sleep(1)
    assert not accepted and not is_marked_sent(vin)
    return vin


if __name__ == "__main__":
    with serving(PASSWORD):
        add_program()
        test_the_right_login_gets_a_mail_through()
    with serving("a-wrong-password"):
        test_a_wrong_password_leaves_a_mail_waiting()
