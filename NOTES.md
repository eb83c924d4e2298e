# Notes

## What must always hold
1. A replay never uses a reading from its own future.
2. Triggers at the same moment always resolve in the same order, however I ordered my upload and
   whatever else the server is doing.
3. A chain of rules that set each other off, with delays and timers or without, is stopped when its count
   of runs is used up, and never sooner. The `LOOP` line names the rule that was stopped and those that ran
   in its last laps of that chain. README.md gives the count, and says when those aren't just the rules to blame.
4. A reported difference starts and ends exactly when the device differed, and none is left out.
5. Totals agree with the replay to the microsecond. On each side, a device's `TIME` lines add up to the
   span, and `APART` is just the time within the span that its `DIFF` lines cover.
6. Narrowing or splitting never changes what happened. I get each difference of my devices that shares time
   with the window, whole, and every loop that's stopped before `to`, whatever `from` and `device` say. The
   days' lengths and changes add up to the window's, and nothing at or after `to` affects a total.
7. When I ask why, I get the causes that really led to that state in the replay. I'm told of the latest
   loop that names one of their rules and was stopped since the earliest of them, if there is one, and
   never of a loop later than the time that I asked about.
8. `when every` fires at each of its times in the history, once, and at no other. Repeating in this way
   never makes a rule a loop.
9. A `for` trigger fires once for each unbroken stretch that lasts its length, at exactly that time, and
   at no other. A stretch begins with a change that makes its test true, so never with a starting value.
   If that firing would go past its chain's count, rule 3 stops the rule then.
10. A `when` or an `if` gets `WARN no value passes` exactly when its sensor or device has values and none of
    them passes its test.
11. An upload is saved whole or not at all, and a confirmed one isn't lost. Every call uses what was saved
    when it began, whatever is uploaded or deleted while it runs.
12. Within the limit on bytes, repeating a history's lines, in any spelling, never changes whether it's
    accepted or what's saved.
13. Once `DELETE HISTORY` says `OK`, no file of the data folder has its readings, or those of an upload that
    it replaced.

## Other rules

### Times and values
- A history's period includes its start but not its end, and so does `if time between`.
- A time or a number with too many decimals is refused, and never rounded. A delay is rounded down to
  the microsecond, and has to be longer than zero. An interval is rounded in the same way before it's
  checked.
- A leap second counts as the second that follows it.
- A clock trigger that daylight saving skips fires at the jump, and one that it repeats fires only the
  first time.

### What rules do
- A `device` or `zone` line also counts for the rules above it, though a `set` has to come after its device.
- If only one of the two rule sets declares a device, it keeps that starting value under the other.
- Until its first reading, a sensor passes no test, not even `is not`. That reading counts as a change.
- A device's starting value triggers nothing. Nor does a reading or a `set` that repeats the present
  value, and `WHY` goes back to the change that made the value what it is.
- A word is neither above nor below any number, so a sensor that goes from 10 to `unavailable` and back
  triggers `when lux < 30` again.
- A `set` in the moment that a timer ends is too late to drop it. The timer is used up even if the rule's
  conditions fail, or something else triggered the rule first.
- `when mode is not for 5m` waits for the value `not` to last, since `when mode is not` tests for that value.
- A timer counts as a run of its chain only if it fires.
- Stopping a loop cuts only that chain, and its rules can be set off again later.

### Replies
- A warning judges each test by itself. A starting value counts as passing a `when` though it triggers nothing,
  and so does a `set` that never runs, or a value that never lasts as long as `for` asks.
- A `DIFF` is sent when its period ends, and a change in either value begins a new period. Those that
  end together are in order of device name, after that moment's `LOOP` lines, `current` first.
- A change at the very start of a window counts in its `CHANGES`, and one at its end doesn't.
- A narrowed `REPLAY` plays on past `to` until the differences that it has to send have ended, so its
  `AT` lines can be outside the window. So can those of any call that hasn't reached `from` yet.
- Only a request's first mistake is told. An option that can't be read comes first, then a missing upload,
  in the order that they're named, and then the devices and times that don't fit those uploads.
- An upload replaces any of the same kind and name.
- `LIST` has the histories and then the rule sets, each in order of name, with capitals first.

### Connections
- A connection's calls pause while it sends an upload or doesn't read. They go on if it closes only its
  sending side, and end if it disconnects, it reads nothing for a day, or the server stops.
- An upload under a tag that's in use is read to its `END`, and is neither saved nor run as requests.
- A client can send 128 MiB of requests while it's behind with its replies, and then has to read.
- Every line needs its newline, even the last. A request that's cut short isn't carried out, and gets a
  `* BYE` once the calls before it have ended.
- Commands and `END` can be in either case, but names, values, options and the rule language are
  case-sensitive.
- A line that isn't a tag and a known command ends the connection, and so do 30 minutes with no
  request or running call. A request has 30 minutes to arrive, with no pause of over 5.
