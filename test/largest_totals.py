#!/usr/bin/env python3
"""Runs the largest inputs through TOTALS and a narrowed REPLAY, on the server that's in PROGRAM."""
from harness import (
    PERIOD, Client, check, reply_to, running_server, stamp, upload_drafts, upload_largest_history, upload_rules,
)

DAY = 86_400


def add_up_largest_history():
    """The lamp goes on 500,000 times, for a second or for a quarter of one."""
    check(reply_to("TOTALS month ms1000 ms250"), [
        f"BEGIN {PERIOD}",
        f"SPAN {PERIOD}",
        "TIME lamp off current=605h6m40s draft=709h16m40s",
        "TIME lamp on current=138h53m20s draft=34h43m20s",
        "CHANGES lamp current=1000000 draft=1000000",
        "APART lamp 104h10m",
        "OK",
    ])
    days = reply_to("TOTALS month ms1000 ms250 by=day")
    check(
        [line for line in days if line.startswith("APART")],
        ["APART lamp 4h30m"] * 23 + ["APART lamp 40m"] + ["APART lamp 0s"] * 7,
    )


def narrow_to_the_last_difference():
    last_on = stamp(1_999_996)[:-1]
    window = f"{last_on}.5Z {last_on}.6Z"
    check(reply_to(f"REPLAY month ms1000 ms250 device=lamp from={last_on}.5Z to={last_on}.6Z"), [
        f"BEGIN {window}",
        f"DIFF lamp {last_on}.25Z {stamp(1_999_997)} current=on draft=off",
        "OK",
    ])


def add_up_most_devices():
    """Each side declares 2,000 devices of its own, with the longest names."""
    names = [f"{side}{n:099}" for side in "ab" for n in range(2_000)]
    upload_rules(Client(), "a", ";".join(f"device {name} 1" for name in reversed(names[:2_000])))
    upload_rules(Client(), "b", ";".join(f"device {name} 1" for name in names[2_000:]))
    expected = [f"BEGIN {PERIOD}"]
    for day in range(31):
        expected.append(f"SPAN {stamp(day * DAY)} {stamp((day + 1) * DAY)}")
        for name in names:
            expected += [
                f"TIME {name} 1 current=24h draft=24h",
                f"MEAN {name} current=1 draft=1",
                f"CHANGES {name} current=0 draft=0",
                f"APART {name} 0s",
            ]
    assert reply_to("TOTALS month b a by=day") == expected + ["OK"]


def add_up_most_values():
    """Every 20 minutes, a dial goes from 1 to 999, a second at a time, and stays there."""
    steps = ";wait 1s;".join(f"set dial {n}" for n in range(1, 1_000))
    upload_rules(Client(), "dial", f"device dial 0;rule r;when every 20m;{steps}")
    check(reply_to("TOTALS month dial dial")[2:], [
        *(f"TIME dial {n} current=37m12s draft=37m12s" for n in range(1, 999)),
        "TIME dial 999 current=125h14m24s draft=125h14m24s",
        "MEAN dial current=583.5825 draft=583.5825",
        "CHANGES dial current=2229768 draft=2229768",
        "APART dial 0s",
        "OK",
    ])


def cancel_most_days():
    """The days of ten thousand years stream, though nothing happens in them."""
    client = Client()
    ages = "0000-01-01T00:00:00Z 9999-12-31T00:00:00Z"
    check(client.ask(f"u HISTORY ages {ages}\nEND"), "u OK readings=0")
    check(client.ask("long TOTALS ages a b by=day"), f"long BEGIN {ages}")
    check(client.receive(), "long SPAN 0000-01-01T00:00:00Z 0000-01-02T00:00:00Z")
    progress = next(line for line in client.lines if line.startswith("long AT "))
    assert progress < "long AT 1000", progress
    client.send("stop CANCEL long")
    check(next(line for line in client.lines if line.startswith("long ERR")), "long ERR canceled by stop\n")
    check(client.receive(), "stop OK")


def main():
    with running_server():
        upload_largest_history()
        upload_drafts()
        add_up_largest_history()
        narrow_to_the_last_difference()
        add_up_most_devices()
        add_up_most_values()
        cancel_most_days()


main()
