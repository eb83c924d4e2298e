#!/usr/bin/env python3
"""Uploads histories that repeat their readings, up to both limits, to the server that's in PROGRAM."""
from harness import MAX_BYTES, MAX_READINGS, PERIOD, Client, check, reply_to, running_server, stamp

LINES = [f"{stamp(2 * n)} lux 1\n" for n in range(MAX_READINGS)]


def upload(lines):
    return Client().ask(f"u HISTORY h {PERIOD}\n{''.join(lines)}END")


def count_each_reading_once():
    check(upload(LINES + ["2026-12-01T01:00:00+01:00 lux 1.0\n"]), "u OK readings=1000000")
    check(upload(LINES[:600_000] * 2), "u OK readings=600000")
    check(upload(LINES + [f"{stamp(1)} lux 1\n"]), "u ERR invalid a history has at most 1000000 readings")
    check(reply_to("LIST"), [f"HISTORY h {PERIOD} readings=600000", "OK"])


def count_every_byte():
    most = MAX_BYTES // len(LINES[0])
    check(upload((LINES * 3)[:most]), "u OK readings=1000000")
    check(upload(LINES[:1] * most), "u OK readings=1")
    check(upload(LINES[:1] * (most + 1)), "* BYE that line or upload is too long")


def main():
    with running_server():
        count_each_reading_once()
        count_every_byte()


main()
