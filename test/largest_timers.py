#!/usr/bin/env python3
"""Runs the largest inputs through triggers with `for`, on the server that's in PROGRAM."""
from harness import (
    MAX_READINGS, PERIOD, SENSOR, Client, check, reply_to, running_server, stamp, upload_largest_history, upload_rules,
)


def time_largest_history():
    """The sensor is on for two seconds at a time, so the shorter timer always fires and the longer never."""
    triggers = f"when {SENSOR} is on for 1s;when {SENSOR} is on for 2s"
    upload_rules(Client(), "timed", f"device lamp off;rule r;{triggers};set lamp on;wait 2s;set lamp off")
    lines = reply_to("REPLAY month dark timed")
    assert lines[1:] == [
        *(f"DIFF lamp {stamp(at + 1)} {stamp(at + 3)} current=off draft=on" for at in range(0, 2 * MAX_READINGS, 4)),
        "OK",
    ]
    check(reply_to("TOTALS month dark timed")[-3:], ["CHANGES lamp current=0 draft=1000000", "APART lamp 277h46m40s", "OK"])


def run_most_timers():
    """Each reading starts or drops all of them. About a day's readings stand for the month's, which take a minute."""
    triggers = [f"when {SENSOR} is off for {seconds}s" for seconds in range(3, 2_000)]
    upload_rules(Client(), "most", ";".join(["device lamp off", "rule r", *triggers, "set lamp on"]))
    check(reply_to(f"WHY month most lamp {stamp(100_003)}")[2:-1], [
        f"WAITING {stamp(100_002)} rule r: {trigger}" for trigger in triggers
    ])


def keep_most_timers_idle():
    """Timers cost next to nothing in the moments that don't touch them."""
    triggers = [f"when other{n} is on for 1s" for n in range(1_996)] + [f"when {SENSOR} is off for 3s"]
    upload_rules(Client(), "idle", ";".join(["device lamp off", "rule r", *triggers, "set lamp on"]))
    last_off = 2 * MAX_READINGS - 2
    check(reply_to("WHY month idle lamp 2026-12-31T00:00:00Z"), [
        f"STATE lamp on since {stamp(last_off + 3)}",
        f"CAUSE {stamp(last_off + 3)} rule r: set lamp on",
        f"CAUSE {stamp(last_off + 3)} rule r: {triggers[-1]}",
        f"CAUSE {stamp(last_off)} sensor {SENSOR}: read off",
        "OK",
    ])


def main():
    with running_server():
        upload_largest_history()
        upload_rules(Client(), "dark", "device lamp off")
        time_largest_history()
        run_most_timers()
        keep_most_timers_idle()


main()
