#!/usr/bin/env python3
"""Deletes the largest histories from the server that's in PROGRAM, and looks for them in its files."""
import concurrent.futures
import pathlib

from harness import MAX_READINGS, PERIOD, Client, check, reply_to, running_server, stamp, upload_rules

SECRET = "secretlux"
NAMES = ["h0", "h1", "h2", "h3"]


def files_with_secret():
    return [path for path in pathlib.Path("data").rglob("*") if path.is_file() and SECRET.encode() in path.read_bytes()]


def upload_histories():
    client = Client()
    readings = "".join(f"{stamp(2 * n)} {SECRET} {n % 2}\n" for n in range(MAX_READINGS))
    for name in NAMES:
        check(client.ask(f"u HISTORY {name} {PERIOD}\n{readings}END"), "u OK readings=1000000")
    check(client.ask(f"u HISTORY kept {PERIOD}\n{stamp(0)} door open\nEND"), "u OK readings=1")
    upload_rules(client, "dark", "device lamp off")
    upload_rules(client, "follow", f"device lamp off;rule r;when {SECRET} is 1;set lamp on;wait 1s;set lamp off")


def delete_during_a_replay():
    """The replay's client reads none of its differences until all four deletions have been confirmed."""
    reader = Client()
    check(reader.ask("r REPLAY h0 dark follow"), f"r BEGIN {PERIOD}")
    check(reply_to("DELETE RULES follow"), ["OK"])  # It has the sensor's name too.
    assert files_with_secret()

    with concurrent.futures.ThreadPoolExecutor() as pool:
        check(list(pool.map(lambda name: reply_to(f"DELETE HISTORY {name}"), NAMES)), [["OK"]] * len(NAMES))
    check(files_with_secret(), [])

    for at in range(2, 2 * MAX_READINGS, 4):
        check(reader.receive(), f"r DIFF lamp {stamp(at)} {stamp(at + 1)} current=off draft=on")
    check(reader.receive(), "r OK")


def main():
    with running_server():
        upload_histories()
        delete_during_a_replay()

    with running_server():
        check(files_with_secret(), [])
        check(reply_to("LIST"), [f"HISTORY kept {PERIOD} readings=1", "RULES dark", "OK"])


main()
