# Household Routine Rehearsals

Try new rules for your lights and heating on last month, before you live with them. You upload what your
home's sensors read, the rules that you have now, and a draft. This TCP server replays the readings under
both, and streams the periods in which a device would have differed. It can also add up what changed, and
tell you why a device was as it was at any moment.

When things happen in a replay, and what's reported of them, is proved. That the rules do what their lines
say is only tested. [The last section](#whats-proved-and-whats-tested) draws the line exactly.

## Try it

Build the server and start it, from the top of this project:

    stet build
    tmp/main --port 7000 --data data

It listens on 127.0.0.1 only, has no sign-in, and saves uploads in the `--data` folder. Swapping that
folder while it runs isn't supported. Run the rest in another terminal, in the same folder. Any client that
sends lines over TCP will do, and these commands use OpenBSD's `nc`.

The demo has three uploads. The first is one evening's readings, and the second is the rules in use today.
The third is a thriftier draft, which turns the lamp off sooner, and the heating down once the lamp has been
off for an hour.

    $ cat demo/evening.txt
    1 HISTORY evening 2026-12-01T17:00:00Z 2026-12-01T23:00:00Z
    2026-12-01T17:00:00Z lux 12
    2026-12-01T18:00:00Z motion on
    2026-12-01T18:00:40Z motion off
    2026-12-01T18:04:00Z motion on
    2026-12-01T18:04:30Z motion off
    END

    2 RULES today
    zone Europe/London
    device lamp off
    device heating 20

    rule hall-on
      when motion is on
      if lux < 30
      set lamp on

    rule hall-off
      when motion is off
      wait 5m
      if motion is off
      set lamp off

    rule night
      when time is 22:00
      set heating 16
    END

    3 RULES thrifty
    device lamp off
    device heating 20

    rule hall-on
      when motion is on
      if lux < 30
      set lamp on

    rule hall-off
      when motion is off
      wait 2m  # instead of five
      if motion is off
      set lamp off

    rule nobody-about
      when lamp is off
      wait 1h
      if lamp is off
      set heating 16
    END

Send them. Each request begins with a tag of your choosing, here 1, 2 and 3, and so does its reply.

    $ nc -N 127.0.0.1 7000 < demo/evening.txt
    1 OK readings=5
    2 OK devices=2 rules=3
    3 OK devices=2 rules=3

Now replay the evening under both rule sets. Each `DIFF` line is a period in which a device differed. The
draft would have left the hall dark twice while today's rules lit it, and turned the heating down almost
three hours earlier.

    $ echo 'a REPLAY evening today thrifty' | nc -N 127.0.0.1 7000
    a BEGIN 2026-12-01T17:00:00Z 2026-12-01T23:00:00Z
    a DIFF lamp 2026-12-01T18:02:40Z 2026-12-01T18:04:00Z current=on draft=off
    a DIFF lamp 2026-12-01T18:06:30Z 2026-12-01T18:09:30Z current=on draft=off
    a DIFF heating 2026-12-01T19:06:30Z 2026-12-01T22:00:00Z current=20 draft=16
    a OK

Add up what that comes to for the heating:

    $ echo 't TOTALS evening today thrifty device=heating' | nc -N 127.0.0.1 7000
    t BEGIN 2026-12-01T17:00:00Z 2026-12-01T23:00:00Z
    t SPAN 2026-12-01T17:00:00Z 2026-12-01T23:00:00Z
    t TIME heating 16 current=1h draft=3h53m30s
    t TIME heating 20 current=5h draft=2h6m30s
    t MEAN heating current=19.333333 draft=17.405556
    t CHANGES heating current=1 draft=1
    t APART heating 2h53m30s
    t OK

Ask why the heating was down at eight o'clock. The causes go back, latest first, to the reading that
began it all.

    $ echo 'w WHY evening thrifty heating 2026-12-01T20:00:00Z' | nc -N 127.0.0.1 7000
    w STATE heating 16 since 2026-12-01T19:06:30Z
    w CAUSE 2026-12-01T19:06:30Z rule nobody-about: set heating 16
    w CAUSE 2026-12-01T19:06:30Z rule nobody-about: if lamp is off (off since 2026-12-01T18:06:30Z)
    w CAUSE 2026-12-01T18:06:30Z rule nobody-about: wait 1h
    w CAUSE 2026-12-01T18:06:30Z rule nobody-about: when lamp is off
    w CAUSE 2026-12-01T18:06:30Z rule hall-off: set lamp off
    w CAUSE 2026-12-01T18:06:30Z rule hall-off: if motion is off (off since 2026-12-01T18:04:30Z)
    w CAUSE 2026-12-01T18:04:30Z rule hall-off: wait 2m
    w CAUSE 2026-12-01T18:04:30Z rule hall-off: when motion is off
    w CAUSE 2026-12-01T18:04:30Z sensor motion: read off
    w OK

## Writing rules

A rule set declares its devices and lists its rules, with one of these on each line. Indenting is optional.

| Line | Meaning |
|-|-|
| `zone Europe/Berlin` | The clock that the rules go by. It's UTC by default. |
| `device lamp off` | A device that later rules may set, and its starting value. Any other name is a sensor. |
| `rule name` | Begins a rule, which has triggers and then steps, and ends with a `set`. |
| `when lux < 30` | A trigger, as the test becomes true. The tests are `is`, `is not`, `<`, `<=`, `>` and `>=`. |
| `when lux < 30 for 10m` | A trigger, once the test has held for that long. The length is written as a delay is. Only a `when` with a test can have one. |
| `when door changes`, `when time is 07:00` | Two more triggers. Any one trigger starts the rule. |
| `when every 30m` | A clock trigger that fires at midnight UTC and at each such interval after, whatever the zone. The interval is written as a delay is, and is a whole number of minutes that divides 24 hours evenly. |
| `if lux < 30`, `if time between 22:00 and 06:00`, `if day is sat sun` | A condition. The run ends here unless it holds. |
| `wait 1m30s` | A delay. A new trigger starts the rule over, if the conditions that it opens with hold. |
| `set lamp on` | An action, which can trigger other rules. |

Each line with `for` has its own timer, which starts when the same line without `for` would have triggered
the rule. A change that fails the test drops the timer, even if it's undone within the same moment, and any
other change leaves it running. The rule checks its conditions when the timer ends. In `WHY`, the trigger's
`CAUSE` line has the time that it fired, and is followed by the change that started its timer.

Each moment resolves in the same order:
1. All of its readings land, in order of sensor name, and then its clock triggers fire. Then so do the
   timers that end, in the order that they're written.
2. The rules whose delays end go on, in the order that they're written.
3. The rules that have been triggered run, once each and in the order that they're written. Each sees
   what the earlier ones did, so the last to set a device wins. The rules that they trigger run in
   another such round, and so on.

## Loops

Rules can set each other off without end, as when one turns a lamp off whenever it goes on, and another turns
it on whenever it goes off. The server stops such a loop and names its rules, in a `LOOP` line of `REPLAY`, a
`LOOPS` line of `TOTALS` or a `STOPPED` line of `WHY`.

### When a loop is stopped

A chain of rules that set each other off gets 1,000 runs, with delays and timers or without. After those,
each rule can run 50 more times in it. One that comes round again is stopped, and is named along with the
rules that ran in between. From the chain's 2,000th run on, a rule is stopped after a single lap. The
replay then goes on, with the devices as they were at the cut.

### Loops that are never named

A slow loop is stopped only if the history lasts long enough for its count to run out. Two rules that
cycle a pump every hour are stopped after 23 days, but at two hours they run all month and are
never named. To repeat something on purpose, use `when every`, since each firing begins a new chain.

Nor is a loop stopped or named if something keeps starting it over. Each chain has its own count, and a
reading or a clock trigger begins a new one, which can take the old one's place. Two rules that flash a
lamp every five minutes are stopped on the fourth day. Add a nightly rule that sets the lamp, and they
flash it all month with no `LOOP`, `LOOPS` or `STOPPED` line. A replay can't know whether an interrupted
chain would have ended.

To spot either kind, look in `TOTALS` for a device with far more `CHANGES` than you expect. That lamp has
8,927. Then ask `WHY` about it, at a time when nothing else has set it for a while. A `SKIPPED` line with
a large number means that its causes went in circles, and the `CAUSE` lines above it name the rules.

### Which rules are named

The rules that a `LOOP` line names aren't always just the ones to blame:
- A rule is left out if it keeps the loop going only through another's condition, or only ever sets off
  one that's already lined up.
- A circle that would have ended by itself is named too, if a loop sets it off and it needs over 50
  laps, or that loop has 20 rules or more.

## The protocol

A request is a line with a tag of your choosing and then a command. Each line of its reply has that
tag, and the last is `OK …` or `ERR code reason`. You needn't wait for one call to end before you send
the next: replays, totals and questions run side by side, on one connection or on several.

| Command | What it does |
|-|-|
| `HISTORY name start end` | Saves the `time sensor value` lines that follow, up to `END`. They can be in any order. |
| `RULES name` | Saves the rules that follow, up to `END`. Any rule set can be the current one or a draft. |
| `REPLAY history current draft option…` | Streams where the two rule sets differ. |
| `TOTALS history current draft option…` | Adds up what each device did under the two rule sets. It's a call like `REPLAY`, with the same errors and `BEGIN`, `WARN` and `AT` lines. |
| `WHY history rules device time` | Gives the device's value at that time, and its causes, latest first. |
| `CANCEL tag` | Ends one of this connection's calls. |
| `LIST`, `DELETE HISTORY name`, `DELETE RULES name` | Lists and deletes uploads. A deleted history is also erased from the data folder. |

| Reply line | What it means |
|-|-|
| `DIFF device start end current=… draft=…` | The device had these values from `start` until just before `end`. It ends with `ongoing` if the history ran out first. |
| `LOOP side time rule…` | These rules of the `current` or `draft` set kept setting each other off, and were stopped. |
| `WARN …` | A sensor has no readings, or a device has readings that are ignored. |
| `WARN no value passes side rule name: line` | No value passes the test in this `when` or `if`, so it may be mistyped. These follow the other warnings, `current` first and then in written order. |
| `STOPPED time rule…` | A loop was stopped, so the causes may have been cut short. It follows `STATE`, and is the latest `LOOP` that names a rule among the causes, from the time of the earliest cause to the time that you asked about, both included. |
| `WAITING time rule …` | Since then, a rule has been in a delay, or had a timer running, that may end in setting the device. The delays come first, and then the timers, each in written order. |
| `SKIPPED n …` | The causes went in circles, and only each rule's last two runs are shown. |
| `AT time` | How far a long call has got. It comes about once a second. |

For `WARN no value passes`, a sensor's values are all of its readings in the history, and a device's are
its starting value and those of every `set` of it in that rule set. A sensor with no readings gets only its
own warning. `changes`, and lines about the clock or the day, never get one. `WHY` sends no warnings.

The error codes are `invalid`, `missing`, `full`, `canceled`, and `down` if the server couldn't do it.
`* ERR busy` refuses a request whose tag is in use, and `* BYE reason` ends the connection.

Times are in RFC 3339, exact to the microsecond, and replies give them in UTC. A name has ASCII
letters, digits, `_`, `-` and `.`. A value is a name that begins with a letter, or a number with up to
six decimals. In an upload, `#` begins a comment. A history is refused if a reading is outside its period, or
if a sensor has two different values at one moment.

## Totals

`TOTALS` sends no `DIFF` or `LOOP` lines. For the window, or for each of its days, it sends
`SPAN start end` and then these for each device of either set, in order of name:

| Reply line | What it means |
|-|-|
| `TIME device value current=… draft=…` | How long it had that value. There's one for each value that either side held for some time: numbers first, ascending, and then words. |
| `MEAN device current=… draft=…` | The average, weighted by time, if all those values are numbers. It's rounded to six decimals, with halves away from zero. |
| `CHANGES device current=… draft=…` | How many moments left it with a different value than they found. A flip and back within one moment doesn't count, but leaving its starting value in the history's first moment does. |
| `APART device length` | How long the two sides differed. |

A length is exact, in hours, minutes and seconds, as in `288h`, `1h0.25s` or `0s`.

A stopped loop makes totals misleading. So just before `OK`, each side that had any gets one line,
`current` first: `LOOPS side count first rule…`. It has the number of that side's `LOOP` lines, the time
of the first, and every rule that they name, in written order.

## Options

These can follow the three names of `REPLAY` or `TOTALS`, in any order:

| Option | What it does |
|-|-|
| `device=lamp,boiler` | Reports only those devices. One that's listed twice counts once. |
| `from=time`, `to=time` | Gives a window, which includes its start but not its end. They default to the history's own, and `BEGIN` gives the window. |
| `by=day` | For `TOTALS` only. Splits the window into days, and sends each as it ends. A day begins when `when time is 00:00` would fire in the current set, and a change at midnight belongs to the new day. The first and last may be partial. |

The rules still run from the history's start, with all their devices, and `WARN` lines are unchanged.
`REPLAY` sends the `DIFF` lines that share some time with the window, whole, with their true starts and
ends. `LOOP` and `LOOPS` cover every loop before `to`, whatever `from` and `device` say, since an earlier
cut shapes what follows.

A call is `invalid` if an option is unknown, malformed or repeated, if neither rule set declares one of
its devices, or if its window is empty, backwards or reaches outside the history.

## Deleting a history

By the time `DELETE HISTORY` says `OK`, no file in the data folder has its readings, or those of an earlier
upload that it replaced. That takes rewriting all the other uploads, so the time goes by their size, and the
disk needs room for another copy of them. It's instant if they're small, and takes a second or two beside
four histories of a million readings. Beside 23 of the largest it takes 9 to 12 s, and longer if it has to
wait for another deletion. Meanwhile that connection's calls pause, and other connections can be held up for
a few seconds at a time.

`ERR down it was deleted, but its readings may still be on disk` means that the rewriting failed. They may
also be left after `ERR down it may have been saved`, or if no answer came. Deleting it again then gives
`missing`, and erases nothing. Once the disk works, delete any other history, even an empty one that you
upload for the purpose. Otherwise a server that keeps running erases them within a day.

Deleting doesn't erase:
- The disk blocks that the files used to take up, or swap. Encrypt the disk to keep those private.
- Backups, snapshots or copies of the folder, or the same readings in a history with another name.
- The server's memory. A call that's running still finishes with the history that it began with.
- Rule sets, which can have the same sensors' names and values.

Replacing an upload or deleting a rule set doesn't erase the old one at once, but the next `DELETE HISTORY` does.

## Limits

There's room for 24 histories of up to 1,000,000 readings and 56 MiB, and for 500 rule sets of up to
200 rules, 2,000 lines and 1 MiB. A line can have 1,024 bytes, and a connection 32 running calls.
A repeated reading counts once, however it's spelled, but the 56 MiB counts everything that's sent.

The time zones are built into the program, so they can go out of date. If a country changes its clocks, rules
in its zone go by the old ones, with no warning, until you build the server again with a newer Stet.

The largest history takes about 100 MB of memory, and saving it can pause the server for a second. A call
can't be interrupted within one moment of its history, and a loop that's contrived to be as tangled as the
limits allow holds up its connection for tens of seconds.

Nothing limits a call's time, which can reach hours. It's the number of moments that are played, times the
work in each, on each side. There's a moment for every reading, clock trigger, and end of a delay or a timer.
- Every moment looks at all the clock triggers, and all the rules that are in a delay.
- Every change looks at the triggers that watch it, and runs the rules that it sets off.
- A moment in which a timer ends, or a change that a `for` line watches, looks at all the `for` lines. So
  twice as many timers, if they end at different times, take four times as long.
- A loop goes round over a thousand times before each stop, and so does every rule that watches its devices.

slow/timings.py measures these times of `TOTALS`. They vary with the machine and its load.

| Rules | History | Time |
|-|-|-|
| One rule with a short delay, on both sides | A million readings | 3 s |
| 200 rules of `when time is 00:00`, `wait 23h` and a `set`, on both sides | A million readings | 7 to 10 s |
| 200 rules that every reading sets off | A million readings | 70 s |
| A loop of two rules, which each change sets off | 2,000 changes | 2 s, or 1 ms a stop |
| The same, with 20 more rules that watch its device | 2,000 changes | 18 s, or 9 ms a stop |
| About 2,000 timers, which each reading starts or drops | A million readings | 1 minute |
| 1,800 timers of different lengths, which all fire | A sensor that flips every minute | 8 to 10 s a day, or 4 to 6 minutes a month |

So a loop that `when every 1m` sets off takes most of a minute for a month, or seven minutes with those 20 rules.

`TOTALS` takes about as long as `REPLAY`. An early `to` makes either quicker, but a late `from` doesn't,
since the rules always run from the history's start.

## What's proved, and what's tested

The proofs cover when things happen in a replay, and what's reported of them. **That the rules do what
their lines say is only tested.** That includes reading the lines, what each test means, that a reading or
a `set` takes effect, that a triggered rule then runs, and the order of the three steps within a moment.

### Proved

These hold for all histories and rules:
- **Histories.** Given an upload's readings, the history has all of them and no others, and is the same
  however they were ordered or repeated. They're refused only if the period is empty, one is outside it,
  a sensor has two values at once, or more of them are different than the limit allows. Reading them from
  their lines, that the limit is a million, and the limits on bytes are only tested.
- **Time.** Each reading is handed to the rules at its own moment, and at no other. Time only goes forward,
  and no moment is played twice. `WHY` plays all of the history up to the moment you ask about, and
  nothing later. Which causes, delays and timers it then lists is only tested.
- **Order.** The rules of a round are lined up in the order that they're written, whatever order they were
  triggered in. So are those whose delays end together. A replay doesn't depend on the real time, on
  chance or on other calls.
- **Loops.** Every moment's rounds come to an end, and no chain has more than 2,200 runs. A rule is
  stopped only if it has run 50 times since its chain's 1,000th run, or once since then if the chain has
  reached 2,000. The replay names that rule and all that the chain ran between those runs, with their
  side and time, and no other rule. That a run is counted in the chain that set it off is only tested, and so
  is the order of the names.
  The rules that are named aren't always just the ones to blame, and the section on loops says when.
- **Stopped loops in `WHY`.** It picks the latest loop that names a rule among the causes, and was stopped
  between the earliest cause and the moment you ask about. It picks none only if there is none. Finding
  the causes' rules and earliest time, and wording the `STOPPED` line, are only tested.
- **Intervals.** After any moment, the next time of a `when every` is the first that's a whole number of
  intervals from midnight UTC. That each of those times starts the rule once, in a new chain, is only tested.
- **Timers.** A change starts just the timers whose tests it makes true, and drops just those whose tests
  it fails. A timer runs only while its test holds, and is due exactly its length after the change that
  started it. The replay never skips that moment, and fires just the timers that are due in it, though a
  rule that one triggers can still be stopped as a loop. That nothing else drops a timer is only tested.
- **Differences.** Given the values that the devices take under each rule set, a replay finds every
  period in which they differ and no other, with its exact times and values. Each comes once, in order of
  its end and then its device, and is `ongoing` only if it lasts to the end of the history.
  src/timeline.stet has the definition.
- **Narrowing.** Of what it finds, `REPLAY` reports just the differences of the chosen devices that share
  time with the window, whole and in the same order, and just the loops before `to`. It stops before
  the history's end only once the window is over and all of those differences have ended. Reading the
  options, and which of them are refused, are only tested.
- **Totals.** Given the same values, the spans fill the window with no gap or overlap, none is empty, and
  each has just the chosen devices. Each time, count of changes and time apart is what you'd get by
  looking at every microsecond of its span. So a side's times add up to the span, the spans add up to
  the window, and the time apart is just what the differences cover. Nothing at or after `to` is played.
  src/measures.stet has the definition. Where the days begin, the order of devices and values, which
  values get a line, `MEAN` and `LOOPS` are only tested.
- **Tests that no value passes.** Of a rule set's tests, it picks just those whose sensor or device has
  values that all fail, and keeps their order. Listing the tests from the rule set's lines, the wording and
  order of the `WARN` lines, and the other two warnings are only tested.
- **Room.** An upload is refused for room only if it has a new name and all the places of its kind are
  taken. Saving or deleting one changes no other. This takes the store's word for what its tables do.

A replay's proofs begin with a history and two rule sets, and stop where each difference, loop or span
becomes lines of the reply. Picking the uploads that you named, wording those lines and sending them are
only tested. The proofs are about calls that finish, so they don't rule out a panic, or a replay that
never ends. That the library's schedules give a later time for a daily trigger, or for the next day, is
checked on every call.

### Only tested

Everything else is only tested, in these four ways:
- **Against a model.** Whole replies to `REPLAY`, `TOTALS` and `WHY` are compared, line by line, with those of
  a separate, plain model, on random homes and options. The homes have words and decimals, times to the
  microsecond, changes of the clocks, and different devices on each side, but at most three devices, five
  rules and three days. The model is src/model.tests.
- **Against known answers.** Examples check the parsing, the limits and the session at the top of this page.
  Loops, timers, intervals and days are also tried on cases whose answers are worked out in another way. Those
  include loops of up to nine rules, every interval for a whole day, and zones that skip midnight, repeat it
  or leave out a day.
- **With faults and races.** The real server runs on a simulated network and disk, with concurrent and slow
  clients, crashes and failing writes. The tests then check that the uploads came back as they were, and
  that a deleted history is in no file. Most are in src/scenes/.
- **At full size.** The scripts in test/ run the built server on the largest histories and rule sets, kill it
  and start it again, and cut requests off at every byte.

To check it all, run `stet prove --thorough` and then `stet test --thorough --scripts`.
