#!/usr/bin/env python3
"""Closes the sending side partway through a request, as `nc -N` does at the end of a file, and a
scene can't. The built server is in PROGRAM, and its port in PORT."""
import os
import socket
import subprocess

PORT = int(os.environ["PORT"])
CUT_SHORT = "* BYE the last request had no END or no final newline, and wasn't carried out\n"


def reply_to(text):
    with socket.create_connection(("127.0.0.1", PORT), timeout=60) as client:
        client.sendall(text.encode())
        client.shutdown(socket.SHUT_WR)
        return client.makefile("r").read()


def check(text, expected):
    actual = reply_to(text)
    assert actual == expected, f"for {text!r}, expected {expected!r}, but got {actual!r}"


def cut_requests_short():
    check("a RULES draft\ndevice lamp off\nEND", CUT_SHORT)
    check("b LIST\n", "b OK\n")


def main():
    server = subprocess.Popen([os.environ["PROGRAM"], "--port", str(PORT)], stdout=subprocess.PIPE)
    try:
        server.stdout.readline()  # It's listening.
        cut_requests_short()
    finally:
        server.kill()
        server.wait()


main()
