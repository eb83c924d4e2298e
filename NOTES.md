# Notes

## Open questions
- **When is a loop with delays in it endless?** A replay can't look ahead to see whether a reading
  would end it. So every chain of rules gets 1,000 runs from the reading or clock time that began it,
  delays or not. A lamp that's meant to blink for longer than that is reported as a loop.
- **What follows a stopped loop?** Only that chain is cut. Its devices stay as they were at the cut,
  its rules can be set off again later, and the replay goes on, so the rest of the month still counts.
- **Who may connect?** The brief has one user and no sign-in, so the server listens on loopback only.

## What must always hold
1. A replay never uses a reading from its own future.
2. Triggers at the same moment always resolve in the same order, however I ordered my upload and
   whatever else the server is doing.
3. Rules that set each other off endlessly are stopped and named, and no other rule is.
4. A reported difference starts and ends exactly when the device differed, and none is left out.
5. When I ask why, I get the causes that really led to that state in the replay.
6. An upload is saved whole or not at all, a confirmed one isn't lost, and it never changes a replay
   that's already running.
