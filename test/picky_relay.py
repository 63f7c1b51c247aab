#!/usr/bin/env python3
# Runs the built server against a relay with real TLS, which fails some mails every time and accepts
# the rest.
from tls_relay import FAILURES, accepted, add_program, flag_vehicle, is_marked_sent, serving, tried, wait_until


def test_failing_mails_hold_up_no_others():
    # The server tries eight at once, so ten of any kind could fill every place.
    stuck = [flag_vehicle(number, defect) for number, defect in enumerate(list(FAILURES) * 10)]
    wait_until(lambda: tried >= set(stuck))

    defects = ["brakes", "é" * 100, "."]
    fine = [flag_vehicle(100 + number, defect) for number, defect in enumerate(defects)]
    wait_until(lambda: all(map(is_marked_sent, fine)))
    assert accepted == dict(zip(fine, defects))
    assert not any(map(is_marked_sent, stuck))


with serving():
    add_program()
    test_failing_mails_hold_up_no_others()
