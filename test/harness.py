"""What the scripts share: starting the built server, talking to it, and the largest uploads.

The server's path is in PROGRAM, and its port in PORT. This file has no #! line, so it isn't run as a test."""
import contextlib
import datetime
import os
import socket
import subprocess

PORT = int(os.environ["PORT"])
START = datetime.datetime(2026, 12, 1)
PERIOD = "2026-12-01T00:00:00Z 2027-01-01T00:00:00Z"
MAX_READINGS = 1_000_000
MAX_BYTES = 56 << 20
SENSOR = "binary_sensor.upper_hall_motion"  # This brings a history close to its limit in bytes.


def stamp(seconds):
    return (START + datetime.timedelta(seconds=seconds)).isoformat() + "Z"


def check(actual, expected):
    assert actual == expected, f"expected {expected!r}, but got {actual!r}"


@contextlib.contextmanager
def running_server():
    server = subprocess.Popen([os.environ["PROGRAM"], "--port", str(PORT)], stdout=subprocess.PIPE)
    try:
        check(server.stdout.readline().decode(), f"listening on 127.0.0.1:{PORT}\n")
        yield server
    finally:
        server.kill()
        server.wait()


class Client:
    def __init__(self, patience=120):
        """`patience` is about how many seconds it waits for a line that isn't one of progress."""
        self.patience = patience
        self.socket = socket.create_connection(("127.0.0.1", PORT), timeout=120)
        self.lines = self.socket.makefile("r")

    def send(self, text):
        self.socket.sendall(text.encode() + b"\n")

    def receive(self):
        """Returns the next line that isn't one of progress, which come once a second."""
        for _ in range(self.patience):
            line = self.lines.readline()
            assert line, "the server closed the connection"
            if line.split()[1] != "AT":
                return line.rstrip("\n")
        raise AssertionError("the server sent nothing but progress")

    def ask(self, text):
        self.send(text)
        return self.receive()


def reply_to(request, patience=120):
    """Returns a reply's lines, without their tag."""
    client = Client(patience)
    lines = [client.ask(f"a {request}")[2:]]
    while not lines[-1].startswith(("OK", "ERR")):
        lines.append(client.receive()[2:])
    return lines


def upload_rules(client, name, text):
    reply = client.ask(f"u RULES {name}\n" + text.replace(";", "\n") + "\nEND")
    assert reply.startswith("u OK"), reply


def upload_largest_history():
    """The sensor goes on at every fourth second, and off two seconds later. Returns the lines that were sent."""
    readings = "".join(
        f"{stamp(2 * n)} {SENSOR} {'off' if n % 2 else 'on'}\n" for n in reversed(range(MAX_READINGS))
    )
    check(reply_to(f"HISTORY month {PERIOD}\n{readings}END"), ["OK readings=1000000"])
    return readings


def upload_drafts():
    client = Client()
    for delay in (1000, 250, 500):
        rule = f"rule hall;when {SENSOR} is on;set lamp on;wait {delay}ms;set lamp off"
        upload_rules(client, f"ms{delay}", "device lamp off;" + rule)
