# Notes

## Open question
- Is rule 14 meant to hold even in the tightest case? With 128 MB that's full of both loads and notes, 1,000 drivers of whom 8 send at once, and a flood of strangers, some steps get `ERR down` if the machine is busy. That's the second case in slow/thousand_drivers.py, and it passes without the flood. For now no more memory is kept, and the driver sends the step again.

## Rules that must always hold
1. I'm never told to drive a car through an occupied position, or into one.
2. On every leg, including after partial deliveries, my trailer is within its height and weight limits, and the cars take no more off either end than it allows.
3. I can't close a stop while a car for a later dealer is on the ground, or a car for this dealer is aboard.
4. No car is loaded before it's scanned and inspected, and I can't leave until every strap is confirmed, in the prompted order.
5. A car isn't buried behind a later dealer's car when the planner can find a way to avoid it within the limits.
6. The moves that I'm listed at a stop are the ones that I'm then prompted for, and none is wasted on the way to the plan's layout.
7. Following the prompts finishes my trip, with every car that I started with either left in the yard or delivered once, to the dealer that `SHOW LOAD` names.
8. The deck settings that I'm given are within my trailer's reach, and clear the cars beneath, parked or passing. The travel height is my load's real height.
9. My trip starts empty, and is altered only by a step that a driver confirms, by being abandoned, or in one of these three ways. None of them alters what's aboard, an inspection or a damage note, or breaks another rule here. One that's refused alters nothing.
   - A change keeps every stop that's closed and every step that I've confirmed, except the scan of a car that it names and that I'm still inspecting. Once I've been told to move a car, my plan stays until I've said where that car is.
   - `UNSCAN` takes back only my scan and, if that car is aboard, its four straps.
   - `REOPEN` takes back only my last `CLOSE`, and only until the next `ARRIVE`.
10. From its start, and while it's under way, my trip's trailer is described as it was planned for, and is on no other trip. None of my cars is in another open load.
11. A delivered load is never reopened after a later trip has started with its trailer or its cars.
12. What the server has confirmed, including a damage note, is still there after a crash.
13. Only a token whose own line in the staff file has a valid role signs in.
14. Connections that haven't signed in never cost me a step, or my connection, once I have.

## Other rules

### Trailers and loads
- Names are 1 to 40 letters, digits and hyphens. A VIN is 17 characters with no I, O or Q, and its check digit isn't tested. Commands are in capitals, but the case of a name, a VIN or a position doesn't matter.
- A route names each dealer once, and can't drop one that still has cars. A stop with no cars still has to be reached and closed.
- Editing a load, or altering its trailer's description, voids its plan until `PLAN` is sent again, even if that's then undone. Sending a trailer's description unchanged doesn't. `highest` and `lift` are part of the description.
- A car can't join a second load until its first is delivered or abandoned, or has left it in the yard.
- A load whose trailer has been removed keeps its cars, and can't be edited until it's given another by `HITCH`. It can still be removed.

### Plans
- The same load on the same trailer always gets the same plan.
- A car that stays aboard may change position at a stop, since that's sometimes the only way to keep the next leg within the limits.
- A change uses the lower deck alone, as `PLAN` does, only if it replans in the yard with nothing aboard. Any other change, and a plan that's already saved, may leave a car on top that would fit below.
- An upper position with no `highest` may be raised beyond the height limit to let a car pass. A car may be driven over a position that couldn't carry it, and the upper deck is loaded while the lower is empty.
- An upper position's `highest` applies whether or not it holds a car, and exactly `highest` is allowed.
- For a passing car's headroom, a stretch of lower deck with no position is taken to be as high as the position in front of it.
- `lift` is compared with each end's exact load, and an excess is rounded up. A plan's `front=` and `rear=` are rounded up too, so a load of -100.5 kg is shown as -100, and needs `lift=101`.
- `ERR unfit` names one limit, though the best layout may break several. `lift` and then `highest` come after the others. Of the positions that can't rise far enough, it names the one nearest the front, and the most that any car needs of it.

### Trips
- Any driver may work on any load, so that one can relieve another, and a server is for one fleet. A trip doesn't depend on a connection.
- Straps go front-left, rear-right, front-right, rear-left. A reloaded car is scanned and strapped again, but not inspected again.
- An `UNSCAN` of a car that isn't scanned is `ERR order`.
- Damage is recorded only between a car's `SCAN` and its `INSPECTED`, so a car whose scan was cancelled has to be scanned again first. The same words twice are kept once. Removing a load removes its notes.

### Changes
- A change moves no car on a leg that has begun, so on the road nothing moves until the next `ARRIVE`. Any straps that are still due come before the new plan's moves.
- While a car is scanned, a change is `ERR busy` unless it names that car. During the inspection such a change cancels the scan. After that it's accepted only if it alters nothing.
- A change that breaks one of its own rules is told so even while a car is scanned. `ERR busy` comes next, and `ERR unfit` last.
- A `REROUTE` with no dealer is `ERR conflict`. A `ROUTE` with no dealer, and a `LEAVE` or `REDIRECT` with no car, are `ERR bad`.
- A change is `ERR busy` if a driver's step, an `UNSCAN`, a `REOPEN` or another change overtakes it while it's being planned, even one that's undone in time. A damage note doesn't overtake it, and after `ABANDON` it's `ERR conflict`.
- After a change, `temporary-unloads` counts those that were still to come then, in its reply and in `SHOW PLAN`. A change that alters nothing counts them afresh, and keeps the plan and the prompt.
- Undoing a change plans the trip afresh, so it may leave more temporary unloads than there were before.
- Adding an empty stop at the end of a trip is never unfit, and never adds a temporary unload.
- A car that has been left is no longer in its load, so naming it again is `ERR missing`. `SHOW DAMAGE` still covers it, and `SHOW LOAD` has a line `left vin` for each, in the order named.
- In `SHOW LOAD`, a car that had another dealer at `START` has `was=dealer`, even if that dealer has since been dropped from the route.

### Reopening
- A stop can be reopened any number of times. Nothing is replanned, changes made since its `CLOSE` stay, and the reply is the prompt to close it again.
- Once a stop is reopened, the leg that leaves it no longer counts as begun, so a change may move its cars.
- Reopening the last dealer puts a delivered load under way again. It's `ERR conflict` while the trailer is removed or described differently, or a car is in another open load, and works again once that's undone. An abandoned load can only be removed.
- A later trip counts against a delivered load for every car that it started with, even one that it then leaves in the yard, and even after it has ended or been removed. Cars that the delivered load left in the yard don't count. A trailer is known by its name, even if it has been removed and added again.
- A load that was delivered before the server kept track of later trips is never reopened. But one that had been reopened, and was still under way at that upgrade, counts as delivered at its new `CLOSE`.

### The server
- Once data and connections are within about 9 MB of taking 70% of the server's memory (`STET_MEMORY`, or the machine's), `START`, `PLAN` and the dispatcher's edits get `ERR full`, apart from `REMOVE` and `ABANDON`. `DAMAGE`, `REOPEN` and changes work for another 4 MB. Of the rest, about 1 MB is for connections that haven't signed in, and 4 MB is for the steps and `UNSCAN`s of the trips under way, which lets 1,000 full trucks finish.
- From 2 MB before new work is refused, only the newest 100 connections that haven't signed in are kept, and the others are cut off with no reply. One that's turned away then, or after 30 others in 10 seconds, is closed at once, so it may miss its `ERR` if it's still sending.
- A connection is closed if its first line doesn't sign in, or after 30 minutes of silence.
- The server doesn't start if the staff file is a pipe, has a line with an invalid role, or gives a name both roles. A short token only gets a warning in the log, and guesses through a VPN or a tunnel aren't slowed.
