# Notes

## Open questions
- **When is a loop with delays in it endless?** A replay can't look ahead to see whether a reading
  would end it. So every chain of rules gets 1,000 runs from the reading or clock time that began it,
  delays or not, and then 50 laps. A pump that's meant to cycle every hour is reported as a loop, and
  stopped, after 23 days, while one that cycles every two hours runs all month and is never named. The
  alternative is to let any loop run whose laps take more than, say, a minute.
- **Which rules does a loop's line name?** Those in the chain that was stopped, which falls short of
  rule 3 in two ways. A rule is left out if it keeps the loop going only through another's condition, or
  only ever sets off one that's already lined up. And a circle that would have ended by itself is named
  too, if a loop sets it off and it needs over 50 laps, or that loop has 20 rules or more. The
  alternative is to name every rule that ran during the laps, bystanders and all.
- **What follows a stopped loop?** Only that chain is cut. Its devices stay as they were at the cut,
  its rules can be set off again later, and the replay goes on, so the rest of the month still counts.
- **Who may connect?** The brief has one user and no sign-in, so the server listens on loopback only.

## What must always hold
1. A replay never uses a reading from its own future.
2. Triggers at the same moment always resolve in the same order, however I ordered my upload and
   whatever else the server is doing.
3. Rules that set each other off endlessly are stopped and named, and no other rule is.
4. A reported difference starts and ends exactly when the device differed, and none is left out.
5. When I ask why, I get the causes that really led to that state in the replay. I'm told of the latest
   loop that names one of their rules and was stopped since the earliest of them, if there is one, and
   never of a loop later than the time that I asked about.
6. An upload is saved whole or not at all, a confirmed one isn't lost, and it never changes a replay
   that's already running.

## Other rules
- A history's period includes its start but not its end, and so does `if time between`.
- A history is refused if a reading is outside its period, or a sensor has two different values at one
  moment. A repeated line counts once.
- A time or a number with too many decimals is refused, and never rounded. A delay is rounded down to
  the microsecond, and has to be longer than zero.
- A leap second counts as the second that follows it.
- Until its first reading, a sensor passes no test, not even `is not`. That reading counts as a change.
- A device's starting value triggers nothing. Nor does a reading or a `set` that repeats the present
  value, and `WHY` goes back to the change that made the value what it is.
- A word is neither above nor below any number, so a sensor that goes from 10 to `unavailable` and back
  triggers `when lux < 30` again.
- If only one of the two rule sets declares a device, it keeps that starting value under the other.
- A clock trigger that daylight saving skips fires at the jump, and one that it repeats fires only the
  first time.
- A `DIFF` is sent when its period ends, and a change in either value begins a new period. Those that
  end together are in order of device name, after that moment's `LOOP` lines, `current` first.
- An upload replaces any of the same kind and name. Every call, including `WHY`, uses what was saved
  when that call began.
- A connection's calls pause while it sends an upload or doesn't read. They go on if it closes only its
  sending side, and end if it disconnects, it reads nothing for a day, or the server stops.
- A client can send 128 MiB of requests while it's behind with its replies, and then has to read.
- Every line needs its newline, even the last. A request that's cut short isn't carried out, and gets a
  `* BYE` once the calls before it have ended.
- Commands and `END` can be in either case, but names, values and the rule language are case-sensitive.
- A line that isn't a tag and a known command ends the connection, and so do 30 minutes with no
  request or running call. A request has 30 minutes to arrive, with no pause of over 5.
