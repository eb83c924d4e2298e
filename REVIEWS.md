# Reviews

## 2027-01-08, at 301808c: no bug found

### What I tried, on the built server
- About 2,100 random homes against a model of my own. They had timers, delays, clock triggers and
  loops, and many began at or inside a change of the clocks. Every narrowed `REPLAY`, daily `TOTALS` and
  `WHY` agreed. A noon trigger agreed with Python's in every zone from 2024 to 2028, apart from Morocco,
  Cuba and parts of Canada from late 2026. The server's zone data (2026f) is newer than Python's (2025b).
- Odd lengths, numbers, names and zones, the years 0 and 9999, CRLF, a BOM, Latin-1 in a comment,
  and a loop of two million steps.
- The largest uploads, 24 histories, and eight replays during eight uploads and the replacing of their
  history. Also 33 calls on one connection, canceling, hanging up, HTTP requests, and replies sent back in.
- Killing and stopping it while busy, a second server on the same folder, and a folder reached by a link.
  It refuses to start on a store that's cut in half or has a flipped bit, and warns if it's been emptied.

### For the owner to decide
README.md or NOTES.md allows each of these, but each could mislead you. In a rule set, `;` is a new line.
The first four use a history of December 2026 whose one reading is `mode cold`, at its start.

1. **A cycle that you meant is cut, so the month's totals are far too low.** This is the open question
   in NOTES.md. Try `device heater off; rule start; when mode is cold; set heater on; rule cap; when
   heater is on for 20m; set heater off; rule again; when heater is off for 10m; set heater on`. A real
   home would heat for 496h, but `TOTALS` gives 183h20m, and a `LOOPS` line for the cut on the 12th. The
   ticket says that a timer fires for every stretch. With `1h` for both lengths, it isn't cut or named.
2. **`WHY` doesn't mention a cut that reached a device only through an `if`.** Add `device fan off; rule f;
   when time is 12:00; if heater is on; set fan on; wait 1h; set fan off` to those rules. At 12:30 on the
   25th, it says that the fan has been off since the 11th, with no `STOPPED` line, though the cut is why.
3. **A forgotten value is accepted.** `when mode is not for 5m` waits for the value `not`, so it never
   fires, and there's no `ERR` or `WARN`. `when mode is for 5m` is refused.
4. **`LOOP` can leave out a rule that keeps the loop going.** With `device a 0; device k 0; rule helper; when
   k is 1; set k 0; rule go; when mode is cold; when a changes; if k is 0; set k 1; set a 1; set a 0`, it
   names only `go`, which would end by itself without `helper`.
5. **Some calls are slower than README.md's limits suggest.** On a million readings, `TOTALS` took 22 s
   with 200 rules in delays on each side. A two-rule loop that a sensor set off 20,000 times took 19 s.
   With 20 other rules watching its device, each stop took 6 ms instead of 1, or two minutes for the month.
6. **Don't swap the data folder under a running server.** It notices within about a second, and then
   refuses uploads. One that it confirms before that is saved in the folder that was moved away.
