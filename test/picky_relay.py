#!/usr/bin/env python3
# Runs the built server against a relay with real TLS, which fails some mails every time and accepts
# the rest. It's given the program in PROGRAM, free ports from PORT, and a database in DATABASE_URL.
import email
import email.policy
import http.client
import json
import os
import re
import shutil
import socket
import socketserver
import ssl
import subprocess
import sys
import threading
import time

PORT = int(os.environ["PORT"])
TOKEN = "the-admins-token-for-tests"
SETTINGS = {
    "ADMIN_TOKEN": TOKEN,
    "SMTP": f"localhost:{PORT + 1}",
    "SSL_CERT_FILE": os.path.abspath("relay.pem"),
    "MAIL_FROM": "tracker@example.com",
    "CASE_DESK": "desk@example.com",
}

# How the relay answers a mail about each of these defects. None hangs up.
FAILURES = {"refused": "550 5.7.1 no", "deferred": "451 4.7.1 later", "dropped": None}
tried, accepted = set(), {}


class Relay(socketserver.BaseRequestHandler):
    def handle(self):
        self.request.settimeout(30)
        self.lines = self.request.makefile("rb")
        self.say("220 relay")
        while command := self.lines.readline()[:4].upper():
            if command == b"EHLO":
                self.say("250 relay" if isinstance(self.request, ssl.SSLSocket) else "250-relay\r\n250 STARTTLS")
            elif command == b"STAR":
                self.say("220 ready")
                self.request = tls.wrap_socket(self.request, server_side=True)
                self.lines = self.request.makefile("rb")
            elif command == b"DATA":
                self.say("354 go on")
                answer = self.take_mail()
                if answer is None:
                    return
                self.say(answer)
            elif command == b"QUIT":
                return self.say("221 bye")
            else:
                self.say("250 ok")

    def finish(self):
        self.lines.close()
        self.request.close()

    def say(self, reply):
        self.request.sendall(f"{reply}\r\n".encode())

    def take_mail(self):
        raw = b""
        while (line := self.lines.readline()) not in (b".\r\n", b""):
            raw += line
        text = email.message_from_bytes(raw, policy=email.policy.default).get_content()
        vin, defect = re.search(r"Vehicle (\w+).*Defect: ([^\r\n]*)", text, re.S).groups()
        tried.add(vin)
        if defect not in FAILURES:
            accepted[vin] = defect
        return FAILURES.get(defect, "250 ok")


def call(method, path, body=None):
    connection = http.client.HTTPConnection("127.0.0.1", PORT, timeout=60)
    headers = {"Content-Type": "application/json", "Authorization": f"Bearer {TOKEN}"}
    connection.request(method, path, None if body is None else json.dumps(body), headers)
    response = connection.getresponse()
    text = response.read()
    connection.close()
    assert response.status in (200, 201), (method, path, response.status, text)
    return json.loads(text)


def flag_vehicle(number, defect):
    vin, day = f"A{number:016}", "2020-01-01"
    call("POST", "/vehicles", {"vin": vin, "program_id": 1, "delivered_on": day})
    claim_id = call("POST", f"/vehicles/{vin}/claims", {"complaint": "It's broken."})["id"]
    visit = {"claim_id": claim_id, "defect": defect, "date_in": day, "date_out": day, "outcome": "repaired"}
    assert call("POST", f"/vehicles/{vin}/visits", visit)["is_flagged"]
    return vin


def is_marked_sent(vin):
    return "notified_at" in call("GET", f"/vehicles/{vin}")["flags"][0]


def is_listening():
    with socket.socket() as probe:
        return probe.connect_ex(("127.0.0.1", PORT)) == 0


def wait_until(condition):
    deadline = time.monotonic() + 45
    while not condition():
        assert server.poll() is None and time.monotonic() < deadline, open("server.log").read()
        time.sleep(0.05)


def test_failing_mails_hold_up_no_others():
    call("POST", "/programs", {"name": "Strict", "coverage_months": 12, "attempt_threshold": 1, "day_threshold": 1})

    # The server tries eight at once, so ten of any kind could fill every place.
    stuck = [flag_vehicle(number, defect) for number, defect in enumerate(list(FAILURES) * 10)]
    wait_until(lambda: tried >= set(stuck))

    defects = ["brakes", "é" * 100, "."]
    fine = [flag_vehicle(100 + number, defect) for number, defect in enumerate(defects)]
    wait_until(lambda: all(map(is_marked_sent, fine)))
    assert accepted == dict(zip(fine, defects))
    assert not any(map(is_marked_sent, stuck))


if not shutil.which("openssl"):
    with open(os.environ["SKIP_FILE"], "w") as reason:
        reason.write("It needs openssl, to make the relay's certificate.")
    sys.exit()

subprocess.run(
    "openssl req -x509 -newkey rsa:2048 -nodes -days 2 -keyout relay.key -out relay.pem -subj /CN=localhost"
    " -addext subjectAltName=DNS:localhost -addext basicConstraints=critical,CA:false".split(),
    check=True,
    capture_output=True,
)
tls = ssl.SSLContext(ssl.PROTOCOL_TLS_SERVER)
tls.load_cert_chain("relay.pem", "relay.key")
socketserver.ThreadingTCPServer.allow_reuse_address = True
relay = socketserver.ThreadingTCPServer(("127.0.0.1", PORT + 1), Relay)
relay.daemon_threads = True
threading.Thread(target=relay.serve_forever, daemon=True).start()

with open("server.log", "w") as log:
    server = subprocess.Popen([os.environ["PROGRAM"]], env={**os.environ, **SETTINGS}, stderr=log)
try:
    wait_until(is_listening)
    test_failing_mails_hold_up_no_others()
finally:
    server.kill()
    server.wait()
