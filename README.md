# Car transporter loading guide

This is a TCP server that plans where new cars ride on a two-deck transporter, and prompts the driver through loading and delivery. A car can only leave once the positions behind it are clear, so the server looks for a plan in which few cars have to come off before their dealer. Every plan keeps to the trailer's height and weight limits on every leg. The lower deck is used alone if it can carry the load with no temporary unload.

## Running it
    stet build
    printf 'dee 2 dee-0123456789abcdef\ndan 1 dan-0123456789abcdef\n' > tmp/staff
    tmp/main --listen 127.0.0.1:7000 --staff tmp/staff

Each line of the staff file has a name, a role (1 for a driver, 2 for a dispatcher) and a token. Use long random tokens for real people. To withdraw one, delete its line or begin it with `#`, and restart the server. Data is saved in the folder that `DATA` names, or in `data`. The connection isn't encrypted, so reach it through a VPN or a TLS tunnel.

## An example
Connect with any line-based client, such as `nc 127.0.0.1 7000`, and send the lines marked `>`. The dispatcher describes a trailer and a load, and asks for a plan.

    > AUTH dee-0123456789abcdef
    OK dee dispatcher
    > TRAILER rig height=4000 gap=100 ramp=L1 payload=9000 front=5000 rear=6000 top-heavy=2000
    OK
    > POSITION rig U1 floor=2000 weight=1800 share=60
    OK
    > POSITION rig L1 floor=500 weight=2500 share=60
    OK
    > LOAD mon rig
    OK
    > ROUTE mon ash birch
    OK
    > CAR mon WVWZZZ1KZAW000001 ash height=1700 weight=2100
    OK
    > CAR mon WVWZZZ1KZAW000002 birch height=1450 weight=1300
    OK
    > PLAN mon
    * temporary-unloads 0
    * leg to ash height=3750 payload=3400 front=2040 rear=1360 top-heavy=-800 U1=2300
    *   U1 WVWZZZ1KZAW000002 birch
    *   L1 WVWZZZ1KZAW000001 ash
    * leg to birch height=3450 payload=1300 front=780 rear=520 top-heavy=1300 U1=2000
    *   U1 WVWZZZ1KZAW000002 birch
    OK

The driver signs in on another connection. Each reply gives the command that confirms the next step, and after `--` what to do before sending it.

    > AUTH dan-0123456789abcdef
    OK dan driver
    > START mon
    * load U1 WVWZZZ1KZAW000002 for birch
    * load L1 WVWZZZ1KZAW000001 for ash
    OK SCAN mon WVWZZZ1KZAW000002 -- it goes on U1
    > SCAN mon WVWZZZ1KZAW000002
    OK INSPECTED mon WVWZZZ1KZAW000002 -- first record any DAMAGE
    > DAMAGE mon WVWZZZ1KZAW000002 scratch on the left door
    OK INSPECTED mon WVWZZZ1KZAW000002 -- first record any DAMAGE
    > INSPECTED mon WVWZZZ1KZAW000002
    OK PARKED mon U1 -- drive it on to U1
    > PARKED mon U1
    OK STRAP mon U1 front-left -- fasten that strap
    > STRAP mon U1 front-left
    OK STRAP mon U1 rear-right -- fasten that strap
    > STRAP mon U1 rear-right
    OK STRAP mon U1 front-right -- fasten that strap
    > STRAP mon U1 front-right
    OK STRAP mon U1 rear-left -- fasten that strap
    > STRAP mon U1 rear-left
    OK SCAN mon WVWZZZ1KZAW000001 -- it goes on L1
    > SCAN mon WVWZZZ1KZAW000001
    OK INSPECTED mon WVWZZZ1KZAW000001 -- first record any DAMAGE
    > INSPECTED mon WVWZZZ1KZAW000001
    OK PARKED mon L1 -- raise the upper deck to at least U1=2300, then drive it on to L1
    > PARKED mon L1
    OK STRAP mon L1 front-left -- fasten that strap
    > STRAP mon L1 front-left
    OK STRAP mon L1 rear-right -- fasten that strap
    > STRAP mon L1 rear-right
    OK STRAP mon L1 front-right -- fasten that strap
    > STRAP mon L1 front-right
    OK STRAP mon L1 rear-left -- fasten that strap
    > STRAP mon L1 rear-left
    OK CLOSE mon yard -- set the upper deck to U1=2300, and travel at a height of 3750 mm
    > CLOSE mon yard
    OK ARRIVE mon ash -- drive there
    > ARRIVE mon ash
    * deliver L1 WVWZZZ1KZAW000001 to ash
    OK SCAN mon WVWZZZ1KZAW000001 -- it comes off L1
    > SCAN mon WVWZZZ1KZAW000001
    OK UNLOADED mon L1 -- raise the upper deck to at least U1=2300, then unstrap it, drive it off and hand it over
    > UNLOADED mon L1
    OK CLOSE mon ash -- set the upper deck to U1=2000, and travel at a height of 3450 mm
    > CLOSE mon ash
    OK ARRIVE mon birch -- drive there
    > ARRIVE mon birch
    * deliver U1 WVWZZZ1KZAW000002 to birch
    OK SCAN mon WVWZZZ1KZAW000002 -- it comes off U1
    > SCAN mon WVWZZZ1KZAW000002
    OK UNLOADED mon U1 -- unstrap it, drive it off and hand it over
    > UNLOADED mon U1
    OK CLOSE mon birch -- set the upper deck to U1=2000, and travel at a height of 2000 mm
    > CLOSE mon birch
    OK DONE -- every car is delivered

## Describing a trailer
Positions are U1 to U8 on the upper deck and L1 to L8 on the lower, counted from the front. U3 is over L3, and a trailer has only the positions that you give it. Cars go on and off at the rear. Heights are in millimeters, and weights are in kilograms of cargo, so subtract the trailer's own weight from each legal limit.

| Field | Meaning |
|-|-|
| `height` | The most from the road to the top of the load |
| `gap` | From a lower car's roof to the floor of the deck above, which is raised to keep it |
| `ramp` | The lower positions from this one back must be clear for an upper car to move, or `none` |
| `payload`, `front`, `rear` | The most in all, on the kingpin or front axle, and on the rear axles |
| `top-heavy` | How much more the upper deck may carry than the lower |
| `lift` | Optional. The most that the cars may take off either end, from 0 to 100,000 |
| `floor` | A position's height above the road, at its lowest |
| `highest` | Optional, and only for an upper position. The highest that its floor can be set, for the road or to let a lower car pass. It runs from `floor`, which describes a fixed deck, to 10,000 |
| `weight` | The heaviest car that a position may carry |
| `share` | The percentage of that car's weight that the front bears, from -100 to 200. It's negative behind the rear axles |

An optional field that's left out means no limit, so sending its line again without it removes the limit.

## Commands
A request is one line, and the first is `AUTH token`. A reply is any number of lines that begin with `* `, and then one that begins with `OK` or `ERR code`. src/replies.stet explains the codes. A rejected request alters nothing, but after `ERR down` or no reply it may have been saved, so ask `NEXT` or `SHOW`.

| Dispatcher | |
|-|-|
| `TRAILER trailer height= gap= ramp= payload= front= rear= top-heavy= [lift=]` | Adds a trailer, or corrects its limits |
| `POSITION trailer position floor= weight= share= [highest=]` | Adds or corrects a position |
| `LOAD load trailer`, `HITCH load trailer` | Adds a load, or gives it another trailer |
| `ROUTE load dealer...` | Sets the stops, in order |
| `CAR load vin dealer height= weight=` | Adds a car |
| `PLAN load` | Proposes positions for each leg, or says which limit is in the way |
| `LEAVE load vin...` | Leaves cars that aren't aboard in the yard, before that's closed. One at least has to remain |
| `REDIRECT load dealer vin...` | Sends cars to another dealer on the route. Neither dealer's stop may be closed |
| `REROUTE load dealer...` | Replaces the stops that haven't been reached. It can't drop one that has cars |
| `ABANDON load EMPTIED` | Ends a trip early, once the trailer has been emptied some other way |
| `REMOVE TRAILER trailer`, `REMOVE POSITION trailer position`, `REMOVE LOAD load`, `REMOVE CAR load vin` | Remove something that isn't on a trip |

| Driver | |
|-|-|
| `START load` | Begins loading |
| `SCAN load vin` | Comes before every move |
| `UNSCAN load vin` | Takes back that `SCAN`, and says that the car is where it was |
| `DAMAGE load vin description...`, `INSPECTED load vin` | Come before a car is first loaded |
| `PARKED load position`, `UNLOADED load position` | Confirm a move |
| `STRAP load position strap` | Confirms one of a car's four straps |
| `CLOSE load stop`, `ARRIVE load dealer` | Leave the `yard` or a dealer, and reach the next |
| `REOPEN load stop` | Takes back the last `CLOSE`, until the next `ARRIVE` |

Anyone who has signed in may send `NEXT load` for the prompt, `MOVES load` for the moves left at this stop, `LOADS [after]` for 100 names, `SHOW TRAILER trailer`, and `SHOW LOAD load`, `SHOW PLAN load` or `SHOW DAMAGE load`.

## When a trip doesn't go to plan
If a car goes missing or a dealer refuses one, the dispatcher sends a *change*, which is a `LEAVE`, a `REDIRECT` or a `REROUTE`. The server plans the rest of the trip from where the cars stand, and replies as it does to `PLAN`. The driver's prompts then follow the new plan. To take a car back from the last dealer, add a stop with `REROUTE`, and then `REDIRECT` the car to it.

A change gets `ERR busy` while the driver is moving a car. The driver first has to say where the car is, with `PARKED` or `UNLOADED` if it has moved, or with `UNSCAN` if it hasn't. After `UNSCAN`, a car that's aboard has its four straps confirmed again.

If a car was unloaded temporarily and is then redirected to this dealer, no prompt mentions it again. The dispatcher has to tell the driver to hand it over.

If a dealer refuses a car just after `CLOSE`, the driver sends `REOPEN`, and the dispatcher can then change the trip. That works even at the last dealer, as long as the trailer and the cars are free and no later trip has started with them.

## Limits
- A server holds 10,000 trailers and 100,000 loads, which take about 2.3 GB if all are as large as can be. Damage notes add up to 1 MB a load.
- A load has at most 16 cars and 16 stops, a car 100 notes of 500 bytes, and a line 1,024 bytes. No height is over 10,000 mm, and no weight over 100,000 kg.
- When memory is short, new work gets `ERR full`, so that the trips under way can finish. When drivers send steps at the same moment on a full server, some may get `ERR down` and have to send the step again.
- The search for a plan is bounded, to about a second. So `ERR unfit` doesn't prove that no plan exists, and a temporary unload may be avoidable, especially after a change.
- Height and weight limits apply on the road, and not while cars are being moved. Length and width aren't checked.
- Each upper position is taken to rise by itself, so a deck that rises in one piece can't be described.
- A car's height or weight can't be corrected after `START`. Leave that car in the yard, or abandon the trip and enter it again.

NOTES.md has the finer rules.

## What's proved
`stet prove --list-claims` prints the claims. They're about the server's record, so they trust the measurements that were entered and the driver's word for where a car is. They cover which move or setting is chosen, but not how a reply words it, apart from the travel height. The proofs about saved data also trust the store's own code.

- **Moves.** No move that's listed or prompted takes a car through an occupied position or into one. The prompts ask for just the listed moves, in order, and no shorter list reaches the plan's layout.
- **Limits.** Once a stop is closed, what's aboard is within every height and weight limit, including `lift`. The search for a plan isn't proved. Its answer is checked on every call, and the check is proved to pass just the layouts that are within the limits.
- **The upper deck.** Each setting is within the deck's reach, and keeps the gap over any car that's parked or passing beneath. The travel height is exactly that of what's aboard.
- **Closing a stop.** A stop closes only with every later dealer's car aboard and strapped, and no other car.
- **Prompts.** Each move follows its own scan, a car goes on only after it's inspected, and its straps are confirmed in order. The prompted answer is accepted and no other is, though saving it can still fail. Following the prompts finishes the trip with nothing aboard.
- **Changes.** One that's accepted does just what it says, and keeps what's aboard, the straps, the inspections and the closed stops. It loses no car, and never alters the plan once the driver has been told to move one.
- **Taking a step back.** `UNSCAN` takes back only that scan and that car's straps, and `REOPEN` only the last `CLOSE`. Everything above still holds after these and after changes.
- **Saved data.** A trip starts empty, on its trailer's current description. A trailer isn't edited or removed while it's on a trip. Two trips that are under way never share a trailer, and two loads that haven't ended never share a car. A damage note is added only during its car's inspection, and is never altered.
- **Delivered loads.** One isn't reopened after a later trip has started with its trailer or its cars. That's proved as three rules, which src/marks.stet explains.
- **Roles.** A driver's command is run only for a driver, and a dispatcher's only for a dispatcher.

## What's only tested
- A plan is found, buries few cars, and uses the lower deck alone when it can. The tests compare the planner with an exhaustive search on small trailers, and with known plans on large ones.
- Valid edits, changes, damage notes, starts and reopenings of delivered loads are accepted and saved, and invalid ones get the right error. An edit voids its load's plan.
- Requests are parsed and replies are worded correctly, including whose command a line is and whether a car is to be handed over. test/fleet.py drives full trucks through the built server and checks them against a model of its own, and test/readme.py runs the example above.
- A token signs in only as its owner, and only if its line has a valid role.
- What was confirmed survives crashes, power failures and races.
- Trips finish on a full server, even during a flood of connections that never sign in.

`stet test --thorough --scripts` runs the tests. slow/thousand_drivers.py, which has 1,000 drivers finish on a full server, is run by hand. On a busy machine its tightest case fails with `ERR down`, as NOTES.md describes.
