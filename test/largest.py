#!/usr/bin/env python3
"""Runs the largest inputs through the built server, which is in PROGRAM, on the port in PORT."""
import datetime
import os
import socket
import subprocess

PORT = int(os.environ["PORT"])
START = datetime.datetime(2026, 12, 1)
PERIOD = "2026-12-01T00:00:00Z 2027-01-01T00:00:00Z"
MAX_READINGS = 1_000_000
SENSOR = "binary_sensor.upper_hall_motion"  # This brings a history close to its limit in bytes.


def stamp(seconds):
    return (START + datetime.timedelta(seconds=seconds)).isoformat() + "Z"


def check(actual, expected):
    assert actual == expected, f"expected {expected!r}, but got {actual!r}"


class Client:
    def __init__(self):
        self.socket = socket.create_connection(("127.0.0.1", PORT), timeout=120)
        self.lines = self.socket.makefile("r")

    def send(self, text):
        self.socket.sendall(text.encode() + b"\n")

    def receive(self):
        line = self.lines.readline()
        assert line, "the server closed the connection"
        return line.rstrip("\n")

    def ask(self, text):
        self.send(text)
        return self.receive()


def upload_largest_history():
    """The sensor goes on at every fourth second, and off two seconds later."""
    readings = "".join(
        f"{stamp(2 * n)} {SENSOR} {'off' if n % 2 else 'on'}\n" for n in reversed(range(MAX_READINGS))
    )
    client = Client()
    check(client.ask(f"a HISTORY month {PERIOD}\n{readings}END"), "a OK readings=1000000")
    check(
        client.ask(f"b HISTORY month {PERIOD}\n{readings}{stamp(1)} lux 1\nEND"),
        "b ERR invalid line 1000001: a history has at most 1000000 readings",
    )
    comments = ("#" * 1023 + "\n") * (56 << 10)
    check(client.ask(f"c HISTORY empty {PERIOD}\n{comments}END"), "c OK readings=0")
    check(client.ask(f"d HISTORY empty {PERIOD}\n{comments}\nEND"), "* BYE that line or upload is too long")


def main():
    server = subprocess.Popen([os.environ["PROGRAM"], "--port", str(PORT)], stdout=subprocess.PIPE)
    try:
        check(server.stdout.readline().decode(), f"listening on 127.0.0.1:{PORT}\n")
        upload_largest_history()
        server.terminate()
        check(server.wait(30), 0)
    finally:
        server.kill()


main()
