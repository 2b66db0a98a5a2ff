# Notes

## Open questions
Each has the answer that the program gives for now. The owner's earlier answers are under "Settled with the owner".
- Should a load that an older version had delivered and then reopened, and that was still under way at the upgrade, be shut for good once it's closed again? Saved data can't tell it from any other trip that was under way, so its new `CLOSE` counts as its delivery, and it can be reopened until the next trip starts with its trailer or a car.
- Should more memory be kept for drivers who all send a step at the same moment? Each such request takes memory too. On 128 MB that's full of both loads and damage notes, 1,000 drivers finish if 8 send at once, but with 50 at once some get `ERR down` and have to send the step again. That needs no strangers.

## Rules that must always hold
1. I'm never told to drive a car through an occupied position, or into one.
2. My trailer is within its height and weight limits on every leg, including after partial deliveries.
3. I can't close a stop while a car for a later dealer is on the ground, or a car for this dealer is aboard.
4. No car is loaded before it's scanned and inspected, and I can't leave until every strap is confirmed, in the prompted order.
5. A car isn't buried behind a later dealer's car when the planner can find a way to avoid it within the limits.
6. What the server has confirmed, including a damage note, is still there after a crash.
7. The moves that I'm listed at a stop are the ones that I'm then prompted for, and none is wasted on the way to the plan's layout. Following the prompts finishes my trip.
8. The deck settings that I'm given clear the cars beneath, parked or passing, and the travel height is my load's real height.
9. My trip starts empty, on the trailer as it's now described, and changes only by a step that a driver confirms, by a driver's `UNSCAN` or `REOPEN`, by a dispatcher's `LEAVE`, `REDIRECT` or `REROUTE`, or by being abandoned.
10. I'm never given a deck setting that my trailer can't reach, for the road or for a move.
11. On no leg do the cars take more off either end than my trailer allows, including after partial deliveries.
12. A change never alters what's recorded as aboard, or a stop that I've closed and haven't reopened. It never loses a step that I've confirmed, other than the scan of a car that it names and that I'm still inspecting.
13. If I follow the prompts, every car that I started with ends up either left in the yard or delivered once, to the dealer that `SHOW LOAD` names.
14. `REOPEN` takes back only my last `CLOSE`, and only until the next `ARRIVE`. It never alters what's aboard, a strap, an inspection, a damage note, the plan or an earlier stop.
15. While my trip is under way, its trailer is described as it was planned for, and is on no other trip. None of my cars is in another open load.
16. Once I've been told to move a car, my plan doesn't change until I've said where that car is.
17. `UNSCAN` takes back only my scan and, if that car is aboard, its four straps. It never alters what's aboard, an inspection, a damage note or the plan.
18. All of these hold after any changes, `UNSCAN`s and reopenings, and one that's refused changes nothing.
19. Only a token whose own line in the staff file has a valid role signs in.
20. A delivered load is never reopened after a later trip has started with its trailer or its cars.
21. Connections that haven't signed in never cost me a step, or my connection, once I have.

## Other rules
- A change that breaks one of its own rules is told so even while a car is scanned. `ERR busy` comes next, and `ERR unfit` last.
- A change that's overtaken by `ABANDON` is `ERR conflict`. A damage note doesn't overtake a change, and outlasts a cancelled scan.
- A `REOPEN` overtakes a change that's being planned even if the stop is closed again in time, and so does a `CLOSE` or a `SCAN` that's taken back in time.
- Once a stop is reopened, the leg that leaves it no longer counts as begun, so a change may move its cars.
- A later trip counts against a delivered load for every car that it started with, even one that it then leaves in the yard. A trailer is known by its name, even if it has been removed and added again.
- A car that has been left is no longer in its load, so naming it again is `ERR missing`. Cars that are left together are listed in the order named.
- Adding an empty stop at the end of a trip is never unfit, and never adds a temporary unload.
- `was=` names the dealer at `START`, even if that dealer has since been dropped from the route.
- No plan needs an upper position above its `highest`, for the road or to let a lower car pass at any stop, whether or not that position holds a car. Exactly `highest` is allowed.
- `lift` is compared with each end's exact load, and an excess is rounded up. A plan's `front=` and `rear=` are rounded up too, so a load of -100.5 kg is shown as -100, and needs `lift=101`.
- `highest` and `lift` are part of a trailer's description. Leaving one out means no limit, so sending its line again without it removes the limit.
- `ERR unfit` names one limit, though the best layout may break several. `lift` and then `highest` come after the others. Of the positions that can't rise far enough, it names the one nearest the front, and the most that any car needs of it.
- Editing a load, or changing its trailer's description, voids its plan until `PLAN` is sent again, even if the change is undone. Sending a trailer's description unchanged doesn't.
- The same load on the same trailer always gets the same plan.
- If the lower deck alone can carry a load, within the limits and with no temporary unload, `PLAN` uses it alone. So does a change that replans in the yard with nothing aboard. Any other change, and a plan that's already saved, may leave a car on top that would fit below.
- A trailer can't be changed, removed or used for another trip while one is under way. A car can't join a second load until its first is delivered or abandoned, or has left it in the yard.
- A load whose trailer has been removed keeps its cars, and can't be edited until it's given another by `HITCH`. It can still be removed.
- A route names each dealer once, and can't drop one that still has cars. A stop with no cars still has to be reached and closed.
- For a passing car's headroom, a stretch of lower deck with no position is taken to be as high as the position in front of it.
- Straps go front-left, rear-right, front-right, rear-left. A reloaded car is scanned and strapped again, but not inspected again.
- Damage is recorded only between a car's `SCAN` and its `INSPECTED`, so a car whose scan was cancelled has to be scanned again first. The same words twice are kept once. Removing a load removes its notes.
- Names are 1 to 40 letters, digits and hyphens. A VIN is 17 characters with no I, O or Q, and its check digit isn't tested. Commands are in capitals, but the case of a name, a VIN or a position doesn't matter.
- The server holds 10,000 trailers and 100,000 loads, which take about 2.3 GB if all are as large as can be. Damage notes are on top of that, at up to 1 MB a load. A load has at most 16 cars and 16 stops, a car 100 notes of 500 bytes, and a line 1,024 bytes. No height is over 10,000 mm, and no weight over 100,000 kg.
- Once data and connections are within about 9 MB of taking 70% of the server's memory (`STET_MEMORY`, or the machine's), `START`, `PLAN` and the dispatcher's edits get `ERR full`, apart from `REMOVE` and `ABANDON`. `DAMAGE`, `REOPEN`, `LEAVE`, `REDIRECT` and `REROUTE` work for another 4 MB. Of the rest, about 1 MB is for connections that haven't signed in, and 4 MB is for the steps and `UNSCAN`s of the trips under way, which lets 1,000 full trucks finish.
- From 2 MB before new work is refused, only the newest 100 connections that haven't signed in are kept, and the others are cut off with no reply. One that's turned away then, or after 30 others in 10 seconds, is closed at once, so it may miss its `ERR` if it's still sending.
- A connection is closed if its first line doesn't sign in, or after 30 minutes of silence. A trip doesn't depend on a connection.

### Settled with the owner
- "Behind" means further back on the same deck. The upper deck also tilts down over the rear of the lower one, so a trailer says which lower positions have to be clear for any upper car to move.
- The limits are overall height, with the upper deck raised over the car beneath it; each upper position's reach; the weight on each position, on the whole trailer, on each end, and on the upper deck beyond the lower; and the weight taken off either end. The last three can get worse when a car is delivered. Length and width aren't checked.
- The height limit and the weight limits, including `lift`, apply only on the road. So a car may be driven over a position that couldn't carry it, and the upper deck is loaded while the lower is empty.
- Each upper position rises by itself. One with no `highest` rises as far as is needed: to the height limit on the road, and beyond it to let a car pass.
- A plan may bury a car if no way to avoid it is found in about a second, and `PLAN` says how many. Very rarely, a longer search would find one.
- A token is withdrawn by editing the staff file and restarting. Until then it works. A short token only gets a warning in the log, and guesses through a VPN or a tunnel aren't slowed.
- A car that stays aboard may change position at a stop, since that's sometimes the only way to keep the next leg within the limits.
- A dispatcher changes a load that has started only by `LEAVE`, `REDIRECT` and `REROUTE`, which plan the rest of its trip from where the cars stand.
- A `REDIRECT` that alters nothing keeps the scan of a car that it names, so that it's safe to send again. One that doesn't name the scanned car is still `ERR busy`.
- A change that alters nothing counts `temporary-unloads` afresh, in its reply and then in `SHOW PLAN`. Every position stays.
- A `REROUTE` with no dealer is `ERR conflict`. A `ROUTE` with no dealer, and a `LEAVE` or `REDIRECT` with no car, are `ERR bad`.
- There's no prompt to hand over a car that was unloaded temporarily, and is then redirected to this dealer. The dispatcher has to tell the driver.
- Undoing a change may leave more temporary unloads than there were before it.
- A car's measurements can't be corrected after `START`.
- Delivery frees a load's trailer and cars. So its `REOPEN` is refused while the trailer is removed or described differently, or a car is in another open load, and works again once that's undone. Only a later trip's `START` ends it for good.
- Any driver may work on any load, so that one can relieve another. A server is for one fleet.
