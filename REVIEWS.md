# Reviews

## 2027-01-08, at 301808c: no bug found

### What I tried, on the built server
- About 2,100 random homes against a model of my own. They had timers, delays, clock triggers and
  loops, and many began at or inside a change of the clocks. Every narrowed `REPLAY`, daily `TOTALS` and
  `WHY` agreed. A noon trigger agreed with Python's in every zone from 2024 to 2028, apart from Morocco,
  Cuba and parts of Canada from late 2026. The server's zone data (2026f) is newer than Python's (2025b).
- Odd lengths, numbers, names and zones, the years 0 and 9999, CRLF, a BOM, Latin-1 in a comment,
  and a loop of two million steps.
- The largest uploads, 24 histories, and eight replays during eight uploads and the replacing of their
  history. Also 33 calls on one connection, canceling, hanging up, HTTP requests, and replies sent back in.
- Killing and stopping it while busy, a second server on the same folder, and a folder reached by a link.
  It refuses to start on a store that's cut in half or has a flipped bit, and warns if it's been emptied.

### For the owner to decide
README.md or NOTES.md allows each of these, but each could mislead you. In a rule set, `;` is a new line.
The first four use a history of December 2026 whose one reading is `mode cold`, at its start.

1. **A cycle that you meant is cut, so the month's totals are far too low.** This is the open question
   in NOTES.md. Try `device heater off; rule start; when mode is cold; set heater on; rule cap; when
   heater is on for 20m; set heater off; rule again; when heater is off for 10m; set heater on`. A real
   home would heat for 496h, but `TOTALS` gives 183h20m, and a `LOOPS` line for the cut on the 12th. The
   ticket says that a timer fires for every stretch. With `1h` for both lengths, it isn't cut or named.
2. **`WHY` doesn't mention a cut that reached a device only through an `if`.** Add `device fan off; rule f;
   when time is 12:00; if heater is on; set fan on; wait 1h; set fan off` to those rules. At 12:30 on the
   25th, it says that the fan has been off since the 11th, with no `STOPPED` line, though the cut is why.
3. **A forgotten value is accepted.** `when mode is not for 5m` waits for the value `not`, so it never
   fires, and there's no `ERR` or `WARN`. `when mode is for 5m` is refused.
4. **`LOOP` can leave out a rule that keeps the loop going.** With `device a 0; device k 0; rule helper; when
   k is 1; set k 0; rule go; when mode is cold; when a changes; if k is 0; set k 1; set a 1; set a 0`, it
   names only `go`, which would end by itself without `helper`.
5. **Some calls are slower than README.md's limits suggest.** On a million readings, `TOTALS` took 22 s
   with 200 rules in delays on each side. A two-rule loop that a sensor set off 20,000 times took 19 s.
   With 20 other rules watching its device, each stop took 6 ms instead of 1, or two minutes for the month.
6. **Don't swap the data folder under a running server.** It notices within about a second, and then
   refuses uploads. One that it confirms before that is saved in the folder that was moved away.

## 2027-01-08, at adfb0bb: one small bug

This review looked where the one above didn't. That one's six questions are still open.

### The bug: a repeated line counts against the limit on readings
- **Input.** `h HISTORY big 2026-12-01T00:00:00Z 2027-01-01T00:00:00Z`, then 600,000 lines such as
  `2026-12-01T00:00:02Z lux 1`, two seconds apart, then the same lines again, and `END`. That's 31 MiB, as
  from two exports that overlap. A million readings and just one repeated line does it too.
- **The right answer** is `OK readings=600000`, which those lines get when they're sent once. NOTES.md says
  that a repeated line counts once, and README.md has room for 1,000,000 readings and 56 MiB. With 500,000
  lines sent twice, the server does say `OK readings=500000`.
- **It answered** `ERR invalid line 1000001: a history has at most 1000000 readings`. Nothing was lost.

### What I tried, on the built server
- 103 daily times, `if time between` and `if day is`, at 551 changes of the clocks in seven years from 1995
  to 2100, with histories that begin before, at and after each. All agreed with Python, apart from Moldova
  from 2023 and Morocco in 2038. That's probably the newer zone data, but I had no second copy of it.
- Rule 12 of NOTES.md. A store that was written before `when every` existed opens in today's server. On a
  million readings, four pairs of rule sets gave the same `REPLAY` and `WHY`, about as fast, at 4c2a12d,
  7f50f84 and today.
- 45 kills and stops during six clients' uploads and deletions. The store rewrote its log 52 times meanwhile,
  and in 15 rounds a limit on file size stood in for a full disk. None of 1,202 confirmed changes was lost, no
  refused upload was saved, and uploads worked again once there was room.
- 24 histories of the largest size, replaced and then restarted. They took 3 GB of memory, 4 GB of disk and
  12 s to start. Also a full store of rule sets, most of them near 1 MiB.
- 400 callers at once, who each got the right answer or `* BYE the server is full`. Half a request while a
  replay streams, canceling with a long chain of causes, and other callers beside six of the worst tangles.
- More spellings of times, lengths and numbers, Unicode spaces, and requests with the tag forgotten.

### For the owner to decide
The first two use a history of December 2026 whose one reading is `motion on`, at its start.

7. **An endless loop is never named if something else keeps starting it over.** Take `device lamp off; rule
   hall; when motion is on; set lamp on; rule a; when lamp is on; wait 5m; set lamp off; rule b; when lamp is
   off; wait 5m; set lamp on`. It's stopped and named on the 4th. Now add `rule night; when time is 23:00; set
   lamp on; set lamp off`. The lamp changes 8,927 times, all month, with no `LOOP` or `LOOPS` line. With `1m`
   delays, motion twice a day can hide the loop too. The totals are true, and no one chain uses up its count.
   But SPEC.md says that such rules are named, and README.md warns only of a history that's too short.
8. **A test that no reading ever passes gets no `WARN`.** With `when motion is On` or `when motion > 0`, the
   draft just seems to change nothing. A misspelled sensor does get one, though not in `WHY`.
9. **`DELETE HISTORY` doesn't erase the readings from the disk at once.** A small history was still readable
   in the data folder after the server had stopped, until its next start. After I deleted 24 large ones, the
   folder held 1 GB, even after a restart. That matters if you delete a history to keep it private.
