# Notes

## What must always hold
1. A replay never uses a reading from its own future.
2. Triggers at the same moment always resolve in the same order, however I ordered my upload and
   whatever else the server is doing.
3. A chain of rules that set each other off is stopped when its count of runs is used up, and never
   sooner. The `LOOP` line names the rule that was stopped and those that ran in its last laps of that
   chain. README.md gives the count, and says when those aren't just the rules to blame.
4. A reported difference starts and ends exactly when the device differed, even if that's outside the
   window. None is left out, unless it's of a device that I didn't ask for or shares no time with the
   window.
5. When I ask why, I get the causes that really led to that state in the replay. I'm told of the latest
   loop that names one of their rules and was stopped since the earliest of them, if there is one, and
   never of a loop later than the time that I asked about.
6. An upload is saved whole or not at all, a confirmed one isn't lost, and it never changes a replay
   that's already running.
7. `when every` fires at each of its times in the history, once, and at no other. Repeating in this way
   never makes a rule a loop.
8. Totals agree with the replay to the microsecond. On each side, a device's `TIME` lines add up to the
   span, and `APART` is just the time within the span that its `DIFF` lines cover.
9. Narrowing or splitting never changes what happened. The days' lengths and changes add up to the
   window's, and nothing at or after `to` affects a total.
10. `LOOP` and `LOOPS` cover every loop that's stopped before `to`, whatever `from` and `device` say.
11. A `for` trigger fires once for each unbroken stretch that lasts its length, at exactly that time, and
    at no other. A stretch begins with a change that makes its test true, so never with a starting value.
    If that firing would go past its chain's count, rule 3 stops the rule then.
12. Adding to the rule language never changes the answers for a rule set that was already accepted, or
    slows them down.
13. A `when` or an `if` gets `WARN no value passes` exactly when its sensor or device has values and none of
    them passes its test. A warning refuses nothing, and changes no other line.
14. Once `DELETE HISTORY` says `OK`, no file of the data folder has its readings, or those of an upload that
    it replaced, and no other upload is lost.
15. Within the limit on bytes, repeating a history's lines, in any spelling, never changes whether it's
    accepted or what's saved.

## Other rules
- A loop with delays or `for` triggers is still a loop, and has the same count. A replay can't know
  whether I meant one, or whether a later reading will end it. A timer counts as a run only if it fires.
- Each chain has its own count, so a loop that something keeps starting over is never stopped or named.
- The replay goes on after a stopped loop, with its devices as they were at the cut. Only that chain is
  cut, and its rules can be set off again later.
- The server listens on loopback only, and has no sign-in.
- A call can't be canceled within one moment of its history, however tangled that moment is.
- A history's period includes its start but not its end, and so does `if time between`.
- A history is refused if a reading is outside its period, or a sensor has two different values at one
  moment.
- A time or a number with too many decimals is refused, and never rounded. A delay is rounded down to
  the microsecond, and has to be longer than zero. An interval is rounded in the same way before it's
  checked.
- A leap second counts as the second that follows it.
- Until its first reading, a sensor passes no test, not even `is not`. That reading counts as a change.
- A device's starting value triggers nothing. Nor does a reading or a `set` that repeats the present
  value, and `WHY` goes back to the change that made the value what it is.
- A word is neither above nor below any number, so a sensor that goes from 10 to `unavailable` and back
  triggers `when lux < 30` again.
- A timer fires before that moment's delays end and its rules run, so a `set` in that moment is too late
  to drop it. It's used up even if the rule's conditions fail, or something else triggered the rule first.
- `when mode is not for 5m` waits for the value `not` to last, since `when mode is not` tests for that value.
- A warning judges each test by itself. A starting value counts as passing a `when` though it triggers nothing,
  and so does a `set` that never runs, or a value that never lasts as long as `for` asks.
- If only one of the two rule sets declares a device, it keeps that starting value under the other.
- A clock trigger that daylight saving skips fires at the jump, and one that it repeats fires only the
  first time.
- A `DIFF` is sent when its period ends, and a change in either value begins a new period. Those that
  end together are in order of device name, after that moment's `LOOP` lines, `current` first.
- A change at the very start of a window counts in its `CHANGES`, and one at its end doesn't.
- A narrowed `REPLAY` plays on past `to` until the differences that it has to send have ended, so its
  `AT` lines can be outside the window. So can those of any call that hasn't reached `from` yet.
- An option that can't be read is `invalid` even if an upload is `missing` too. Devices and the window
  are checked once the uploads are found.
- An upload replaces any of the same kind and name. Every call, including `WHY`, uses what was saved
  when that call began.
- A connection's calls pause while it sends an upload, deletes a history or doesn't read. They go on if
  it closes only its sending side, and end if it disconnects, it reads nothing for a day, or the server stops.
- A client can send 128 MiB of requests while it's behind with its replies, and then has to read.
- Every line needs its newline, even the last. A request that's cut short isn't carried out, and gets a
  `* BYE` once the calls before it have ended.
- Commands and `END` can be in either case, but names, values, options and the rule language are
  case-sensitive.
- A line that isn't a tag and a known command ends the connection, and so do 30 minutes with no
  request or running call. A request has 30 minutes to arrive, with no pause of over 5.
