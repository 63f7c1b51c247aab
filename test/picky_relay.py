#!/usr/bin/env python3
# Runs the built server against a relay with real TLS, which fails some mails every time and accepts
# the rest.
from harness import add_program, flag_vehicle, is_marked_sent, serving, wait_until
from tls_relay import FAILURES, running_relay


def test_failing_mails_hold_up_no_others(relay):
    # The server tries eight at once, so ten of any kind could fill every place.
    stuck = [flag_vehicle(number, defect) for number, defect in enumerate(list(FAILURES) * 10)]
    wait_until(lambda: relay.tried >= {vehicle.vin for vehicle in stuck})

    defects = ["brakes", "é" * 100, "."]
    fine = [flag_vehicle(100 + number, defect) for number, defect in enumerate(defects)]
    wait_until(lambda: all(map(is_marked_sent, fine)))
    assert relay.accepted == {vehicle.vin: defect for vehicle, defect in zip(fine, defects)}
    assert not any(map(is_marked_sent, stuck))


with running_relay() as relay, serving(**relay.settings()):
    add_program()
    test_failing_mails_hold_up_no_others(relay)
