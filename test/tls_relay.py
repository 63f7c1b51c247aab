# A mail relay with real TLS, which may need a login, and fails some mails every time. Run the server
# against it like this:
#
#     with running_relay() as relay, serving(**relay.settings()):
import base64
import contextlib
import email
import email.policy
import re
import socketserver
import ssl
import subprocess
import tempfile
import threading

from harness import PORT, skip_without

RELAY_PORT = PORT + 1
USER, PASSWORD = "tracker", "the-relays-password"

# How the relay answers a mail about each of these defects. None hangs up.
FAILURES = {"refused": "550 5.7.1 no", "deferred": "451 4.7.1 later", "dropped": None}


class Relay(socketserver.ThreadingTCPServer):
    allow_reuse_address = True
    daemon_threads = True

    def __init__(self, certificate, key, needs_login):
        super().__init__(("127.0.0.1", RELAY_PORT), Session)
        self.certificate = certificate
        self.tls = ssl.SSLContext(ssl.PROTOCOL_TLS_SERVER)
        self.tls.load_cert_chain(certificate, key)
        self.needs_login = needs_login

        self.tried = set()  # the VINs that it's been sent a mail about
        self.accepted = {}  # each accepted mail's defect, by VIN
        self.message_ids = []  # of every try, in order
        self.refused_logins = []

    def settings(self, password=None):
        """Returns the settings that make the server use this relay, and log in if it's given a password."""
        login = password and f"{USER}:{password}@localhost"
        return {"SMTP": f"localhost:{RELAY_PORT}", "SSL_CERT_FILE": self.certificate, "SMTP_LOGIN": login}


class Session(socketserver.BaseRequestHandler):
    def handle(self):
        self.request.settimeout(30)
        self.lines = self.request.makefile("rb")
        self.say("220 relay")
        may_send = not self.server.needs_login
        while line := self.lines.readline():
            command = line[:4].upper()
            if command == b"EHLO":
                self.say("250-relay")
                self.say("250 AUTH PLAIN" if isinstance(self.request, ssl.SSLSocket) else "250 STARTTLS")
            elif command == b"STAR":
                self.say("220 ready")
                self.request = self.server.tls.wrap_socket(self.request, server_side=True)
                self.lines = self.request.makefile("rb")
            elif command == b"AUTH":
                login = base64.b64decode(line.split()[2]).decode().split("\0")[1:]
                may_send = isinstance(self.request, ssl.SSLSocket) and login == [USER, PASSWORD]
                if not may_send:
                    self.server.refused_logins.append(login)
                self.say("235 2.7.0 ok" if may_send else "535 5.7.8 wrong login")
            elif command in (b"MAIL", b"RCPT", b"DATA") and not may_send:
                self.say("530 5.7.0 log in first")
            elif command == b"DATA":
                self.say("354 go on")
                answer = self.take_mail()
                if answer is None:
                    return
                self.say(answer)
            elif command == b"QUIT":
                return self.say("221 bye")
            else:
                self.say("250 ok")

    def finish(self):
        self.lines.close()
        self.request.close()

    def say(self, reply):
        self.request.sendall(f"{reply}\r\n".encode())

    def take_mail(self):
        raw = b""
        while (line := self.lines.readline()) not in (b".\r\n", b""):
            raw += line
        mail = email.message_from_bytes(raw, policy=email.policy.default)
        vin, defect = re.search(r"Vehicle (\w+).*Defect: ([^\r\n]*)", mail.get_content(), re.S).groups()
        self.server.message_ids.append(mail["Message-ID"])
        self.server.tried.add(vin)
        if defect not in FAILURES:
            self.server.accepted[vin] = defect
        return FAILURES.get(defect, "250 ok")


@contextlib.contextmanager
def running_relay(needs_login=False):
    skip_without("openssl")
    with tempfile.TemporaryDirectory() as folder:
        subprocess.run(
            "openssl req -x509 -newkey rsa:2048 -nodes -days 2 -keyout relay.key -out relay.pem -subj /CN=localhost"
            " -addext subjectAltName=DNS:localhost -addext basicConstraints=critical,CA:false".split(),
            cwd=folder,
            check=True,
            capture_output=True,
        )
        with Relay(f"{folder}/relay.pem", f"{folder}/relay.key", needs_login) as relay:
            threading.Thread(target=relay.serve_forever, daemon=True).start()
            try:
                yield relay
            finally:
                relay.shutdown()
