#!/usr/bin/env python3
"""Runs the largest inputs through the built server, which is in PROGRAM, on the port in PORT."""
import socket
import time

from harness import (
    MAX_BYTES, MAX_READINGS, PERIOD, Client, check, running_server, stamp, upload_drafts, upload_largest_history,
    upload_rules,
)

LARGEST_BODY = ("#" * 1023 + "\n") * (MAX_BYTES // 1024)


def upload_up_to_the_limits():
    readings = upload_largest_history()
    client = Client()
    check(
        client.ask(f"b HISTORY month {PERIOD}\n{readings}{stamp(1)} lux 1\nEND"),
        "b ERR invalid a history has at most 1000000 readings",
    )
    check(client.ask(f"c HISTORY empty {PERIOD}\n{LARGEST_BODY}END"), "c OK readings=0")
    check(client.ask(f"d HISTORY empty {PERIOD}\n{LARGEST_BODY}\nEND"), "* BYE that line or upload is too long")


def replay_drafts_at_once():
    client = Client()

    # The replies have to go on after the client has closed its sending side.
    client.send("25 REPLAY month ms1000 ms250\n5 REPLAY month ms1000 ms500")
    client.socket.shutdown(socket.SHUT_WR)
    counts, finished = {"25": 0, "5": 0}, []
    for line in client.lines:
        tag, kind = line.split()[:2]
        if kind == "DIFF":
            second = 4 * counts[tag]
            start = f"{stamp(second)[:-1]}.{tag}Z"
            check(line, f"{tag} DIFF lamp {start} {stamp(second + 1)} current=on draft=off\n")
            counts[tag] += 1
        elif kind == "OK":
            finished.append(tag)
    check(counts, {"25": MAX_READINGS // 2, "5": MAX_READINGS // 2})
    check(sorted(finished), ["25", "5"])


def upload_while_a_replay_streams():
    """Like most clients, this one reads nothing until it has sent all of its upload."""
    client = Client()
    check(client.ask("a REPLAY month ms1000 ms500"), f"a BEGIN {PERIOD}")
    time.sleep(2)  # The replay fills the connection's buffers.
    client.send(f"u HISTORY empty {PERIOD}\n{LARGEST_BODY}END")
    client.socket.shutdown(socket.SHUT_WR)
    lines = [line for line in client.lines if not line.startswith("a AT ")]
    check(sum(line.startswith("a DIFF ") for line in lines), MAX_READINGS // 2)
    check(sorted(line for line in lines if " DIFF " not in line), ["a OK\n", "u OK readings=0\n"])


def ask_about_the_last_reading():
    client = Client()
    last_on = stamp(2 * MAX_READINGS - 4)
    check(client.ask(f"w WHY month ms500 lamp {last_on}"), f"w STATE lamp on since {last_on}")


def repeat_every_minute():
    """Each of 200 rules fires at every minute of the month."""
    client = Client()
    rules = "".join(f"rule r{n};when every 1m;set lamp on;wait 1s;set lamp off;" for n in range(200))
    upload_rules(client, "minutely", "device lamp off;" + rules)
    upload_rules(client, "dark", "device lamp off")
    check(client.ask("a REPLAY month dark minutely"), f"a BEGIN {PERIOD}")
    for second in range(0, 31 * 86_400, 60):
        check(client.receive(), f"a DIFF lamp {stamp(second)} {stamp(second + 1)} current=off draft=on")
    check(client.receive(), "a OK")


def ask_after_a_month_of_loops():
    client = Client()
    rules = "rule a;when every 30m;when pump is off;set pump on;rule b;when pump is on;set pump off"
    upload_rules(client, "spin", "device pump off;" + rules)
    last_cut = "2026-12-31T23:30:00Z"
    check(client.ask("w WHY month spin pump 2026-12-31T23:59:59Z"), f"w STATE pump off since {last_cut}")
    check(client.receive(), f"w STOPPED {last_cut} a b")


def replay_largest_tangle():
    """Each of 200 rules sets off all of them."""
    client = Client()
    names = [f"r{n}" for n in range(200)]
    rules = "".join(f"rule {name};when s changes;when d changes;set d 1;set d 0;" for name in names)
    upload_rules(client, "tangle", "device d 0;" + rules)
    check(client.ask(f"u HISTORY one {PERIOD}\n{stamp(1)} s 1\nEND"), "u OK readings=1")
    upload_rules(client, "none", "")
    check(client.ask("a REPLAY one none tangle"), f"a BEGIN {PERIOD}")
    check(client.receive(), f"a LOOP draft {stamp(1)} {' '.join(names)}")
    check(client.receive(), "a OK")


def start_long_replay(client):
    """Starts a replay that would take minutes, and waits for its first line of progress."""
    ages = "0000-01-01T00:00:00Z 9999-01-01T00:00:00Z"
    check(client.ask(f"u HISTORY ages {ages}\nEND"), "u OK readings=0")
    alarms = "".join(f"when time is {n // 60:02}:{n % 60:02};" for n in range(1440))
    upload_rules(client, "busy", f"device lamp off;rule r;{alarms}set lamp on")
    check(client.ask("long REPLAY ages busy busy"), f"long BEGIN {ages}")
    assert client.lines.readline().startswith("long AT ")


def interrupt_long_replays(server):
    client = Client()
    start_long_replay(client)
    check(client.ask("stop CANCEL long"), "long ERR canceled by stop")
    check(client.receive(), "stop OK")

    start_long_replay(client)
    server.terminate()
    check(client.receive(), "* BYE the server is stopping")


def main():
    with running_server():
        upload_up_to_the_limits()
        upload_drafts()
        replay_drafts_at_once()
        upload_while_a_replay_streams()

    # The first server was killed, so this one has only what reached its files.
    with running_server() as server:
        replay_drafts_at_once()
        ask_about_the_last_reading()
        repeat_every_minute()
        ask_after_a_month_of_loops()
        replay_largest_tangle()
        interrupt_long_replays(server)
        check(server.wait(30), 0)


main()
