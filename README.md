# Car transporter loading guide

A TCP server that plans where new cars ride on a two-deck transporter, and prompts the driver through loading and delivery. It looks for a plan that keeps to the height and weight limits on every leg, with as few cars as it can find unloaded before their dealer. It uses the lower deck alone if that can carry the load with no such unload. If a car goes missing or a dealer refuses one, the dispatcher can change the trip, and the rest is planned from where the cars stand.

## Running it
    stet build
    printf 'dee 2 dee-0123456789abcdef\ndan 1 dan-0123456789abcdef\n' > tmp/staff
    tmp/main --listen 127.0.0.1:7000 --staff tmp/staff

Each line of the staff file is a name, a role (1 for a driver, 2 for a dispatcher) and a token. Use long random tokens for real people. The file is read at startup, and can't be a pipe. The server doesn't start if any line has another role, or a name has both, so withdraw a token by deleting its line or beginning it with `#`. Data is saved in the folder that `DATA` names, or in `data`. The connection isn't encrypted, so reach it through a VPN or a TLS tunnel. When memory is short, connections that haven't signed in may be cut off, the oldest first.

## An example
Connect with any line-based client, such as `nc 127.0.0.1 7000`, and send the lines marked `>`. The first dealer's car is too heavy for the rear position, so it has to ride in front.

    > AUTH dee-0123456789abcdef
    OK dee dispatcher
    > TRAILER rig height=4000 gap=100 ramp=L2 payload=9000 front=5000 rear=6000 top-heavy=1000
    OK
    > POSITION rig U1 floor=2000 weight=1800 share=60
    OK
    > POSITION rig L1 floor=500 weight=2500 share=60
    OK
    > POSITION rig L2 floor=500 weight=1500 share=10
    OK
    > LOAD mon rig
    OK
    > ROUTE mon ash birch
    OK
    > CAR mon WVWZZZ1KZAW000001 ash height=1700 weight=2100
    OK
    > CAR mon WVWZZZ1KZAW000002 birch height=1450 weight=1300
    OK
    > CAR mon WVWZZZ1KZAW000003 birch height=1500 weight=1600
    OK
    > PLAN mon
    * temporary-unloads 1
    * leg to ash height=3800 payload=5000 front=2350 rear=2650 top-heavy=-1800 U1=2300
    *   U1 WVWZZZ1KZAW000003 birch
    *   L1 WVWZZZ1KZAW000001 ash
    *   L2 WVWZZZ1KZAW000002 birch
    * leg to birch height=3500 payload=2900 front=1090 rear=1810 top-heavy=300 U1=2000
    *   U1 WVWZZZ1KZAW000003 birch
    *   L2 WVWZZZ1KZAW000002 birch
    OK

Each reply to the driver, on another connection, is the command that confirms the next step, and after `--` what to do first.

    > AUTH dan-0123456789abcdef
    OK dan driver
    > START mon
    * load U1 WVWZZZ1KZAW000003 for birch
    * load L1 WVWZZZ1KZAW000001 for ash
    * load L2 WVWZZZ1KZAW000002 for birch
    OK SCAN mon WVWZZZ1KZAW000003 -- it goes on U1
    > SCAN mon WVWZZZ1KZAW000003
    OK INSPECTED mon WVWZZZ1KZAW000003 -- first record any DAMAGE
    > DAMAGE mon WVWZZZ1KZAW000003 scratch on the left door
    OK INSPECTED mon WVWZZZ1KZAW000003 -- first record any DAMAGE
    > INSPECTED mon WVWZZZ1KZAW000003
    OK PARKED mon U1 -- drive it on to U1
    > PARKED mon U1
    OK STRAP mon U1 front-left -- fasten that strap
    > CLOSE mon yard
    ERR order still on the ground: WVWZZZ1KZAW000001 WVWZZZ1KZAW000002. Next: STRAP mon U1 front-left -- fasten that strap

On `ARRIVE mon ash`, the reply lists that stop's moves: unload L2 temporarily, deliver L1, and reload L2. If a lower car needs more headroom on its way, the prompt for that move begins as in `raise the upper deck to at least U1=2300`. Each `CLOSE` prompt gives the settings for the road.

## Describing a trailer
Positions are U1 to U8 on the upper deck and L1 to L8 on the lower, counted from the front. U3 is over L3, and a trailer has only the positions that you give it. Cars go on and off at the rear. Heights are in millimeters, and weights are in kilograms of cargo, so subtract the trailer's own weight from each legal limit.

| Field | Meaning |
|-|-|
| `height` | The most from the road to the top of the load |
| `gap` | From a lower car's roof to the floor of the deck above, which is raised to keep it |
| `ramp` | The lower positions from this one back must be clear for an upper car to move, or `none` |
| `payload`, `front`, `rear` | The most in all, on the kingpin or front axle, and on the rear axles |
| `top-heavy` | How much more the upper deck may carry than the lower |
| `lift` | Optional. The most that the cars may take off either end, from 0 to 100,000 |
| `floor` | A position's height above the road, at its lowest |
| `highest` | Optional, and only for an upper position. The highest that its floor can be set, for the road or to let a lower car pass. It runs from `floor`, which describes a fixed deck, to 10,000 |
| `weight` | The heaviest car that a position may carry |
| `share` | The percentage of that car's weight that the front bears, from -100 to 200. It's negative behind the rear axles |

An optional field that's left out means no limit, so sending its line again without it removes the limit.

Each upper position is taken to rise by itself, so a deck that rises in one piece can't be described. Weight limits, including `lift`, apply only on the road, and not while cars are being moved.

## Commands
A request is one line, and the first is `AUTH token`. A reply is any number of lines that begin with `* `, and then one that begins with `OK` or `ERR code`. src/replies.stet explains the codes. A rejected request changes nothing, but after `ERR down` or no reply it may have been saved, so ask `NEXT` or `SHOW`.

| Dispatcher | |
|-|-|
| `TRAILER trailer height= gap= ramp= payload= front= rear= top-heavy= [lift=]` | Adds a trailer, or corrects its limits |
| `POSITION trailer position floor= weight= share= [highest=]` | Adds or corrects a position |
| `LOAD load trailer`, `HITCH load trailer` | Adds a load, or changes its trailer |
| `ROUTE load dealer...` | Sets the stops, in order |
| `CAR load vin dealer height= weight=` | Adds a car |
| `PLAN load` | Proposes positions for each leg, or says which limit is in the way |
| `LEAVE load vin...` | Leaves cars that aren't aboard in the yard, before that's closed. One at least has to remain |
| `REDIRECT load dealer vin...` | Sends cars to another dealer on the route. Neither dealer's stop may be closed |
| `REROUTE load dealer...` | Replaces the stops that haven't been reached. It can't drop one that has cars |
| `ABANDON load EMPTIED` | Ends a trip early, once the trailer has been emptied some other way |
| `REMOVE TRAILER trailer`, `REMOVE POSITION trailer position`, `REMOVE LOAD load`, `REMOVE CAR load vin` | |

| Driver | |
|-|-|
| `START load` | Begins loading |
| `SCAN load vin` | Comes before every move |
| `UNSCAN load vin` | Takes back that `SCAN`, and says that the car is where it was |
| `DAMAGE load vin description...`, `INSPECTED load vin` | Come before a car is first loaded |
| `PARKED load position`, `UNLOADED load position` | Confirm a move |
| `STRAP load position strap` | Confirms one of a car's four straps |
| `CLOSE load stop`, `ARRIVE load dealer` | Leave the `yard` or a dealer, and reach the next |
| `REOPEN load stop` | Takes back the last `CLOSE`, until the next `ARRIVE` |

Anyone who has signed in may send `NEXT load` for the prompt, `MOVES load` for the moves left at this stop, `LOADS [after]` for 100 names, `SHOW TRAILER trailer`, and `SHOW LOAD load`, `SHOW PLAN load` or `SHOW DAMAGE load`.

## Changing a trip
`LEAVE`, `REDIRECT` and `REROUTE` are for a load that's under way. Each plans the rest of the trip, and replies as `PLAN` does, with `ERR unfit` if it finds no plan. Legs that have begun keep their positions, so on the road nothing moves until the next `ARRIVE`. `temporary-unloads` counts those that were still to come at the latest change, and `SHOW PLAN` repeats it.

`NEXT`, `MOVES` and the prompts follow the new plan at once, after any straps that are still due. A car that was refused goes back on, with a scan and straps but no second inspection. To take one back from the last dealer, add a stop with `REROUTE`, and then `REDIRECT` the car to it.

If a car was unloaded temporarily and is then redirected to this dealer, its reload just leaves the list, and no prompt mentions it again. The dispatcher has to tell the driver to hand it over.

From a car's `SCAN` until its `PARKED` or `UNLOADED`, a change gets `ERR busy`, with two exceptions. During the car's inspection, a change that names it cancels its scan. And a `REDIRECT` that names it and alters nothing is always accepted. A change also gets `ERR busy` if a driver's step, a `REOPEN` or another change overtakes it while it's being planned. A change that alters nothing keeps the plan and the prompt.

So if a scanned car won't start or is refused, the driver first says where it is. That's `PARKED` or `UNLOADED` if it has moved, and `UNSCAN` if it's where it was before its `SCAN`. After `UNSCAN`, a car that's aboard has its four straps confirmed again, and the plan, the inspections and the damage notes stay. The reply is the next prompt, or `ERR order` if that car isn't scanned.

Changes have two limits. Undoing one plans the trip afresh, so it may leave more temporary unloads than there were before. And a car's height or weight can't be corrected after `START`: leave that car in the yard, or abandon the trip and enter it again.

In `SHOW LOAD`, a car's line ends with `was=dealer` if it started with another dealer, and each car that was left has a line `left vin`. Such a car can join another load at once, and `SHOW DAMAGE` still covers it.

## Reopening a stop
If a dealer refuses a car just after `CLOSE`, the driver sends `REOPEN load stop`, naming the stop that was closed last. That works until the next `ARRIVE`, and any number of times. The load is then `at` that stop, and the dispatcher can change the trip as at any open stop. Nothing is replanned, changes made since the `CLOSE` stay, and the reply is the prompt to close the stop again.

Reopening the last dealer puts a delivered load under way again, so it takes back its trailer and its cars. It gets `ERR conflict` while the trailer is on another trip, has been removed or is described differently, or while any of the cars is in another open load.

Once a later trip has started with that trailer or any of those cars, the `REOPEN` is `ERR conflict` for good, even after that trip has ended or been removed. Cars that the delivered load left in the yard don't count. Older versions of the server didn't record which trip came later, so a load that was delivered under one of them is never reopened.

## What's proved
`stet prove --list-claims` prints the claims. They share three gaps:
- **They're about the server's record,** which is the measurements that were entered and the steps that were confirmed. They take the driver's word for where a car is.
- **The words of a reply are only tested,** apart from the travel height. The proofs cover which move or deck setting is chosen, and not how it's written, nor whether the driver is told to hand a car over or to keep it.
- **That a dispatcher's edit or change, or a damage note, gets saved is only tested.** The proofs cover working out the new load, and what may be saved.

**A load** (src/order.stet)
- A car is added with the height, weight and dealer that were given. Changing the route changes none of those, and drops no car.

**Moves** (src/layout.stet, src/trip.stet)
- No move that's prompted takes a car through an occupied position or into one.
- In the lists that `START`, `ARRIVE` and `MOVES` give, each move is clear when its turn comes, and the last leaves the cars as the plan has them for that leg. The prompts then ask for just those moves, in that order.
- A car comes off only if the plan doesn't keep it where it is, or it's in the way of a position that changes. No shorter list of clear moves reaches the plan's layout. That takes the plan as given, and another plan might move fewer cars.

**Limits** (src/gauge.stet, src/plan.stet)
- Once a stop is closed, what's aboard is within every height and weight limit, and takes no more than `lift` off either end. The search for a plan isn't proved: its answer is checked on every call, and the check is proved to pass just the layouts that are within the limits.
- Each setting of the upper deck for the road is the lowest that the deck can reach while keeping the gap over the car beneath. Those for a move keep the gap over the car in each lower position that it goes through.
- No setting, for the road or for a prompted move, is below its position's `floor` or above its `highest`.
- The travel height in the `CLOSE` prompt's instruction is exactly that of what's aboard, with the deck set that way.

**A trip** (src/trip.stet)
- A stop closes only with every later dealer's car aboard, and no other car. A car is never put back on at its own dealer or after it.
- Each move follows its own scan, and a car goes on only after it's inspected. A stop closes only when each car aboard has had its four straps confirmed, in order, since it last went on.
- An answer to anything but the current prompt leaves the trip as it was. The prompted answer is always accepted, though saving it can still fail.
- Following the prompts finishes the trip, at the last dealer and with nothing aboard.

**A change** (src/changes.stet)
- All that's said above of moves, limits and a trip holds after any changes, for the route and the dealers as they now are.
- A change that's accepted does just what it says: it leaves the named cars, gives them the named dealer, or replaces the stops that haven't been reached. Every other car keeps its dealer, and no car's measurements change.
- It doesn't alter where the cars stand now, or where they stood on a leg that has begun. It keeps the stops that were reached, the cars that each closed stop got, and every strap and inspection.
- It adds no car, and drops one only by recording it as left, while the yard is open and the car isn't aboard.
- While a car is scanned, no change is accepted unless it names that car. One that alters nothing keeps the plan and the scan.
- Once the driver has been told to move a car, no change alters the plan or that prompt.

**Taking back a scan** (src/trip.stet, src/driving.stet)
- An `UNSCAN` is accepted just when it names the car that the driver is being asked to inspect or move, though saving it can still fail. Its reply is the next prompt.
- It cancels that scan. If the car was to come off, the stop can't close with it aboard until its four straps are confirmed again. It doesn't alter the plan, the stop, what's aboard, an inspection or another car's straps.

**A reopening** (src/trip.stet, src/state.stet)
- All that's said above of moves, limits, a trip and a change holds after any reopenings. A reopened stop no longer counts as closed, nor its leg as begun.
- A `REOPEN` is accepted only for the stop that was closed last, and before the next `ARRIVE`. While the truck is between stops, such a `REOPEN` is always accepted, unless the server is full or saving it fails.
- It takes back only that `CLOSE`, and the next prompt is to close that stop again. It doesn't alter the plan, what's aboard, a strap, an inspection, a damage note, a trailer or another load. One that's refused changes nothing.

**What's saved,** by any command (src/state_rules.stet)
- A trip starts empty in the yard, from its load's saved plan, on its trailer's current description.
- A load that's under way is altered only by the step that was prompted, by an `UNSCAN`, by a reopening, by being abandoned as it stands, or by a change. A change keeps what's aboard, the straps, the inspections and the closed stops, and loses no car.
- A trip's plan doesn't change while its prompt is `PARKED` or `UNLOADED`.
- A trailer isn't changed or removed while it's on a trip.
- An abandoned load can only be removed. A delivered one can only be removed or have its last stop reopened, and isn't reopened unless its trailer is described as it was during the trip.
- A delivered load isn't reopened after a later trip has started with its trailer or its cars. That's proved as three rules: a trailer or a car is marked with a load only as that's delivered, every `START` erases the marks on its own, and a `REOPEN` needs them all.
- A damage note is added only during its car's inspection, is never altered, and is removed just when its load is.
- Two trips that are under way never share a trailer. Two open loads, meaning those that aren't delivered or abandoned, never share a car.

These rules on what's saved are also checked at every save, the last by the store's unique indexes, and src/state.tests breaks each on purpose. Their proofs take the store's word for how its tables work.

**Roles** (src/talk.stet)
- A driver's command is run only for a driver, and a dispatcher's only for a dispatcher. Finding who a token belongs to, and whose command a line is, are only tested.

## What's only tested
- That a plan is found, and buries few cars. The search is bounded, to about a second, so `ERR unfit` doesn't prove that no plan exists, and a temporary unload may be avoidable. In the tests it matches an exhaustive search on trailers of up to six positions. On larger ones with no slack in their limits, it finds a plan where one is known, and buries nothing where that's known to be possible. Of 4,500 more such loads, it needlessly buried cars in one, and of 4,000 with no `lift` or `highest` to spare, in none.
- That the lower deck is used alone whenever it can be. That search tries every layout, and in the tests it agrees with a plain one on lower decks of up to five positions, and finds a known plan on full ones.
- That a change finds a plan with few temporary unloads, and that an empty stop at the end is never unfit and adds none. In the tests it matches an exhaustive search on trailers of up to six positions, and it did for all but one of 1,800 more changes, where it had one unload too many. On a large trailer it more often has one or two that a longer search would avoid.
- That a valid change is accepted, which error an invalid or overtaken one gets, and its count of `temporary-unloads`.
- That a delivered load is reopened when its trailer and cars are free and no later trip has started with them, which error a refused `REOPEN` gets, and that an accepted one overtakes a change.
- Parsing, the words of each reply, and sending it. test/fleet.py drives full trucks through the built server, and compares the lists, the prompts, each move's headroom, the deck's reach, the lift and the travel heights with a model of its own. It changes four of the trips, takes back their scans and reopens their stops at random, and follows each car to the yard or to the dealer that `SHOW LOAD` names.
- Sign-in, that every line of the staff file has a valid role, that an edit voids a plan, and that a valid `START`, `DAMAGE` or dispatcher's command is accepted.
- That confirmed steps, `UNSCAN`s, reopenings and changes survive crashes, power failures and races.
- That trips can still be changed and reopened once new work is refused for lack of memory, and can finish once it's full (test/full.py).
- That connections which haven't signed in cost a driver no step and no connection, whatever they send and however full the server is, and that a driver can sign in during a flood (test/flood.py). slow/thousand_drivers.py, which is run by hand, has 1,000 drivers finish on a full server during floods.
