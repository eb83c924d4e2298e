#!/usr/bin/env python3
"""Closes the sending side partway through a request, as `nc -N` does at the end of a file, and a
scene can't. The built server is in PROGRAM, and its port in PORT."""
import socket

from harness import Client, running_server

CUT_SHORT = "* BYE the last request had no END or no final newline, and wasn't carried out\n"


def send_and_close(text):
    """Sends just this text, closes the sending side, and returns all that comes back."""
    client = Client()
    with client.socket, client.lines:
        client.socket.sendall(text.encode())
        client.socket.shutdown(socket.SHUT_WR)
        return client.lines.read()


def check_exchange(text, expected):
    actual = send_and_close(text)
    assert actual == expected, f"for {text!r}, expected {expected!r}, but got {actual!r}"


def cut_requests_short():
    """Wherever it's cut, a request is reported, and the calls before it are still answered."""
    period = "2026-12-01T00:00:00Z 2026-12-02T00:00:00Z"
    check_exchange(f"a HISTORY day {period}\nEND\nb RULES draft\nEND\n", "a OK readings=0\nb OK devices=0 rules=0\n")
    listing = send_and_close("a LIST\n")

    replay, replayed = "r REPLAY day draft draft\n", f"r BEGIN {period}\nr OK\n"
    for request in (
        "a RULES new\ndevice lamp off\nEND\n",
        f"a HISTORY day {period}\n2026-12-01T18:00:00Z lux 12\nEND\r\n",
        "a DELETE RULES draft2\n",
    ):
        for size in range(1, len(request)):
            check_exchange(replay + request[:size], replayed + CUT_SHORT)

    for ending in ("", "\n", " \r"):
        check_exchange("a LIST\n" + ending, listing)


def main():
    with running_server():
        cut_requests_short()


main()
