#!/usr/bin/env python3
"""Times the calls in README.md's limits, and checks their totals. It takes several minutes.

Run it in an empty folder, with the built server's path in PROGRAM and a free port in PORT."""
import pathlib
import sys
import time

sys.path.insert(0, str(pathlib.Path(__file__).resolve().parent.parent / "test"))
from harness import MAX_READINGS, PERIOD, Client, check, reply_to, running_server, stamp, upload_rules

MINUTES = 31 * 24 * 60
LOOP = "rule a;when lamp is on;set lamp off;rule b;when lamp is off;set lamp on"
KICKED_LOOP = f"device x 0;rule go;when lux changes;set lamp on;set lamp off;{LOOP}"


def upload_flips(name, sensor, count, seconds_apart, values):
    readings = "".join(f"{stamp(seconds_apart * n)} {sensor} {values[n % 2]}\n" for n in range(count))
    check(Client().ask(f"u HISTORY {name} {PERIOD}\n{readings}END"), f"u OK readings={count}")


def time_totals(title, rules, request, expected):
    """The rules are uploaded as `draft`. One line of the reply has to begin with `expected`."""
    upload_rules(Client(), "draft", f"device lamp off;{rules}")
    began = time.monotonic()
    lines = reply_to(f"TOTALS {request}", patience=3_600)
    print(f"{time.monotonic() - began:6.1f} s  {title}", flush=True)
    assert lines[-1] == "OK" and any(line.startswith(expected) for line in lines), lines


def time_readings_and_delays():
    upload_flips("million", "m", MAX_READINGS, 2, ["on", "off"])
    rule = "rule r;when m is on;set lamp on;wait 1s;set lamp off"
    time_totals("one rule", rule, "million draft draft", "CHANGES lamp current=1000000 draft=1000000")
    rules = ";".join(f"rule r{n};when time is 00:00;wait 23h;set lamp on" for n in range(200))
    time_totals("200 rules in delays", rules, "million draft draft", "CHANGES lamp current=1 draft=1")
    rules = ";".join(f"rule r{n};when m changes;set lamp on" for n in range(200))
    time_totals("200 rules run", rules, "million idle draft", "CHANGES lamp current=0 draft=1")


def time_loops():
    upload_flips("changes", "lux", 2_000, 60, [0, 1])
    time_totals("a loop", KICKED_LOOP, "changes idle draft", "LOOPS draft 2000 ")
    watchers = ";".join(f"rule w{n};when lamp changes;set x 1" for n in range(20))
    time_totals("a watched loop", f"{KICKED_LOOP};{watchers}", "changes idle draft", "LOOPS draft 2000 ")


def time_timers():
    upload_flips("minutes", "m", MINUTES, 60, ["on", "off"])
    rule = "rule r;" + "".join(f"when m is on for {ms}ms;" for ms in range(1_000, 2_800)) + "set lamp on"
    fired = "CHANGES lamp current=0 draft=1"
    time_totals("1,800 timers fire, for a day", rule, f"minutes idle draft to={stamp(86_400)}", fired)
    time_totals("1,800 timers fire, for the month", rule, "minutes idle draft", fired)
    rule = "rule r;" + "".join(f"when m is off for {seconds}s;" for seconds in range(3, 2_000)) + "set lamp on"
    time_totals("1,997 timers start and drop", rule, "million idle draft", fired)


def main():
    with running_server():
        upload_rules(Client(), "idle", "device lamp off")
        time_readings_and_delays()
        time_loops()
        time_timers()


main()
