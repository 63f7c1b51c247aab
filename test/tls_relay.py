# A mail relay with real TLS, which may need a login and fails some mails every time, and a way to
# run the built server against it. Importing this starts the relay. It's given the program in PROGRAM,
# free ports from PORT, and a database in DATABASE_URL.
import base64
import contextlib
import email
import email.policy
import http.client
import json
import os
import re
import shutil
import socket
import socketserver
import ssl
import subprocess
import sys
import threading
import time

PORT = int(os.environ["PORT"])
TOKEN = "the-admins-token-for-tests"
SETTINGS = {
    "ADMIN_TOKEN": TOKEN,
    "SMTP": f"localhost:{PORT + 1}",
    "SSL_CERT_FILE": os.path.abspath("relay.pem"),
    "MAIL_FROM": "tracker@example.com",
    "CASE_DESK": "desk@example.com",
}

# How the relay answers a mail about each of these defects. None hangs up.
FAILURES = {"refused": "550 5.7.1 no", "deferred": "451 4.7.1 later", "dropped": None}
tried, accepted = set(), {}
message_ids = []  # of every try, in order

USER, PASSWORD = "tracker", "the-relays-password"
refused_logins = []


class Relay(socketserver.BaseRequestHandler):
    def handle(self):
        self.request.settimeout(30)
        self.lines = self.request.makefile("rb")
        self.say("220 relay")
        may_send = not self.server.needs_login
        while line := self.lines.readline():
            command = line[:4].upper()
            if command == b"EHLO":
                self.say("250-relay")
                self.say("250 AUTH PLAIN" if isinstance(self.request, ssl.SSLSocket) else "250 STARTTLS")
            elif command == b"STAR":
                self.say("220 ready")
                self.request = tls.wrap_socket(self.request, server_side=True)
                self.lines = self.request.makefile("rb")
            elif command == b"AUTH":
                login = base64.b64decode(line.split()[2]).decode().split("\0")[1:]
                may_send = isinstance(self.request, ssl.SSLSocket) and login == [USER, PASSWORD]
                if not may_send:
                    refused_logins.append(login)
                self.say("235 2.7.0 ok" if may_send else "535 5.7.8 wrong login")
            elif command in (b"MAIL", b"RCPT", b"DATA") and not may_send:
                self.say("530 5.7.0 log in first")
            elif command == b"DATA":
                self.say("354 go on")
                answer = self.take_mail()
                if answer is None:
                    return
                self.say(answer)
            elif command == b"QUIT":
                return self.say("221 bye")
            else:
                self.say("250 ok")

    def finish(self):
        self.lines.close()
        self.request.close()

    def say(self, reply):
        self.request.sendall(f"{reply}\r\n".encode())

    def take_mail(self):
        raw = b""
        while (line := self.lines.readline()) not in (b".\r\n", b""):
            raw += line
        mail = email.message_from_bytes(raw, policy=email.policy.default)
        vin, defect = re.search(r"Vehicle (\w+).*Defect: ([^\r\n]*)", mail.get_content(), re.S).groups()
        message_ids.append(mail["Message-ID"])
        tried.add(vin)
        if defect not in FAILURES:
            accepted[vin] = defect
        return FAILURES.get(defect, "250 ok")


def call(method, path, body=None):
    connection = http.client.HTTPConnection("127.0.0.1", PORT, timeout=60)
    headers = {"Content-Type": "application/json", "Authorization": f"Bearer {TOKEN}"}
    connection.request(method, path, None if body is None else json.dumps(body), headers)
    response = connection.getresponse()
    text = response.read()
    connection.close()
    assert response.status in (200, 201), (method, path, response.status, text)
    return json.loads(text)


def add_program():
    call("POST", "/programs", {"name": "Standard", "coverage_months": 18, "attempt_threshold": 4, "day_threshold": 30})


def flag_vehicle(number, defect):
    vin, stay = f"A{number:016}", {"date_in": "2026-05-01", "date_out": "2026-05-30"}
    call("POST", "/vehicles", {"vin": vin, "program_id": 1, "delivered_on": "2026-01-15"})
    claim_id = call("POST", f"/vehicles/{vin}/claims", {"complaint": "It's broken."})["id"]
    visit = {"claim_id": claim_id, "defect": defect, **stay, "outcome": "repaired"}
    assert call("POST", f"/vehicles/{vin}/visits", visit)["is_flagged"]
    return vin


def is_marked_sent(vin):
    return "notified_at" in call("GET", f"/vehicles/{vin}")["flags"][0]


def is_listening(port):
    with socket.socket() as probe:
        return probe.connect_ex(("127.0.0.1", port)) == 0


def wait_until(condition, seconds=45):
    deadline = time.monotonic() + seconds
    while not condition():
        assert time.monotonic() < deadline, open("server.log").read()
        time.sleep(0.05)


@contextlib.contextmanager
def serving(password=None, port=PORT):
    """Runs the server. Given a password, it logs in with that, and the relay needs a login."""
    relay.needs_login = password is not None
    accepted.clear()
    login = {"SMTP_LOGIN": f"{USER}:{password}@localhost"} if relay.needs_login else {}
    with open("server.log", "a") as log:
        server = subprocess.Popen([os.environ["PROGRAM"]], env={**os.environ, **SETTINGS, **login, "PORT": str(port)}, stderr=log)
    try:
        wait_until(lambda: is_listening(port))
        yield
    finally:
        server.terminate()
        server.wait()


if not shutil.which("openssl"):
    with open(os.environ["SKIP_FILE"], "w") as reason:
        reason.write("It needs openssl, to make the relay's certificate.")
    sys.exit()

subprocess.run(
    "openssl req -x509 -newkey rsa:2048 -nodes -days 2 -keyout relay.key -out relay.pem -subj /CN=localhost"
    " -addext subjectAltName=DNS:localhost -addext basicConstraints=critical,CA:false".split(),
    check=True,
    capture_output=True,
)
tls = ssl.SSLContext(ssl.PROTOCOL_TLS_SERVER)
tls.load_cert_chain("relay.pem", "relay.key")
socketserver.ThreadingTCPServer.allow_reuse_address = True
relay = socketserver.ThreadingTCPServer(("127.0.0.1", PORT + 1), Relay)
relay.daemon_threads = True
threading.Thread(target=relay.serve_forever, daemon=True).start()
