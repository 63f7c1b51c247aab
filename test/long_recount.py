#!/usr/bin/env python3
# Runs the built server while a change of terms is held up, as a large program's recount would be.
import contextlib
import itertools
import socket
import subprocess
import time
from concurrent.futures import ThreadPoolExecutor

from harness import (
    PORT, PSQL, TOKEN, add_vehicle, call, send, serving, skip_without, sql, terms, visit, wait_until,
)

TERMS = terms(months=12, attempts=1000)
VEHICLE = {"program_id": 1, "delivered_on": "2020-01-01"}
numbers = itertools.count()


def one_day(car, defect):
    return visit(car, defect, "2020-02-01", "2020-02-01")


def new_visit(car):
    """Each is for a defect of its own, so that it's no repeat."""
    return one_day(car, f"leak {next(numbers)}")


def is_anyone_waiting():
    waiting = "select from pg_stat_activity where datname = current_database() and wait_event_type = 'Lock'"
    return sql(f"select exists ({waiting})") == "t"


@contextlib.contextmanager
def recounting(pool):
    """Starts a change of terms, and keeps it from finishing by locking its program's row."""
    with subprocess.Popen(PSQL, stdin=subprocess.PIPE, stdout=subprocess.PIPE, bufsize=0) as holder:
        holder.stdin.write(b"begin; select id from program where id = 1 for no key update;\n")
        assert holder.stdout.readline() == b"1\n"
        change = pool.submit(send, "PUT", "/programs/1", TERMS)
        wait_until(is_anyone_waiting)
        yield
    assert change.result().status == 200


def add_car():
    call("POST", "/programs", TERMS, 201)
    car = add_vehicle(1, **VEHICLE)
    call("POST", f"{car.path}/visits", one_day(car, "leak"), 201)
    return car


def test_a_vehicle_can_be_read_while_visits_wait(pool, car):
    with recounting(pool):
        visits = [pool.submit(send, "POST", f"{car.path}/visits", new_visit(car)) for _ in range(16)]
        time.sleep(1)
        call("GET", car.path, timeout=10)
    assert all(logged.result().status == 201 for logged in visits)


def every_write(car):
    """Each has its body or a function that makes one, and the status that it gets once its turn comes."""
    return [
        ("POST", f"{car.path}/claims", {"complaint": "It still leaks."}, 201),
        ("POST", f"{car.path}/visits", new_visit, 201),
        ("PUT", f"{car.path}/visits/1", one_day(car, "leak"), 200),
        ("DELETE", f"{car.path}/visits/1", None, 200),
        ("PUT", car.path, VEHICLE, 200),
        ("POST", f"{car.path}/flags/1/reversal", {"reason": "There's no such flag."}, 404),
        ("PUT", "/programs/1", TERMS, 200),
    ]


def every_read(car):
    return [
        car.path, f"{car.path}/visits/1/changes", "/vehicles", "/programs", "/programs/1", "/flagged-vehicles.csv",
        "/healthz",
    ]


def test_no_kind_of_write_holds_up_any_read(pool, car):
    for method, path, body, status in every_write(car):
        with recounting(pool):
            writes = [pool.submit(send, method, path, body(car) if callable(body) else body) for _ in range(30)]
            time.sleep(0.5)
            for read in every_read(car):
                assert send("GET", read, timeout=10).status == 200, (method, path, read)
        assert [write.result().status for write in writes] == [status] * 30, (method, path)


def test_slow_senders_hold_up_no_write(car):
    with contextlib.ExitStack() as senders:
        for _ in range(30):
            sender = senders.enter_context(socket.create_connection(("127.0.0.1", PORT)))
            headers = f"Host: 127.0.0.1\r\nAuthorization: Bearer {TOKEN}\r\nContent-Length: 100"
            sender.sendall(f"POST {car.path}/visits HTTP/1.1\r\n{headers}\r\n\r\n{{".encode())
        time.sleep(0.5)
        call("POST", f"{car.path}/visits", new_visit(car), 201, timeout=10)


skip_without("psql")
with ThreadPoolExecutor(32) as pool:
    with serving():
        car = add_car()
        test_no_kind_of_write_holds_up_any_read(pool, car)
        test_a_vehicle_can_be_read_while_visits_wait(pool, car)
        test_slow_senders_hold_up_no_write(car)
    with serving(SQL_POOL="4"):
        test_no_kind_of_write_holds_up_any_read(pool, car)
