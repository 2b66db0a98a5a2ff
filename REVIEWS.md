# Reviews

## 2027-01-08, of commit 9d27c8b
No bug was found. The three behaviors below are asked for or documented, but could hurt a user.

### For the owner to decide
The first two use the tickets' load `mon`, with A on L3 for ash, B on L2 for birch, and C on L1 for cedar.

1. **A cancelled scan assumes that the car hasn't moved, though the driver has been told to move it.** The ticket on changes asks for the cancellation. No reply mentions it to the dispatcher or the driver, and no prompt says to put the car back. Should the driver have to confirm where the car is, and its straps?
   - At ash, scan A. The prompt is `UNLOADED mon L3 -- unstrap it, drive it off and hand it over`. The dealer refuses it, and `REDIRECT mon cedar A` gets `OK`. `UNLOADED mon L3` then gets `ERR order that isn't the next step. Next: CLOSE mon ash …`, and that `CLOSE` is accepted. So a driver who did as prompted closes the stop with cedar's car on the ground or unstrapped, which is the harm that SPEC.md's last rule is there to prevent. The prompt puts the hand-over before `UNLOADED`, so this is a likely moment for a refusal.
   - In the yard, at `PARKED mon L1 -- drive it on to L1` for C, send `REDIRECT mon ash C`. `PARKED` is refused, and the next prompt sends B to L1, where C may be standing. After `LEAVE mon C` instead, B and A are listed to go on behind L1, and the plan leaves out C's weight.
2. **A delivered load can be reopened after its trailer and cars have made another trip.** This is the second open question in NOTES.md. Deliver `mon`, and then deliver the same cars elsewhere on the same trailer, as a second load. `REOPEN mon cedar` gets `OK`. The second load's own `REOPEN` is then `ERR conflict`. After `REROUTE mon depot` and `REDIRECT mon depot C`, the driver is told to reload C at cedar, where it no longer is. Only a driver can close the stop again. The dispatcher's way to free the trailer is `ABANDON`, which records the delivered load as `abandoned` for good. Should a later trip end the right to reopen?
3. **Undoing a change may not bring back as good a plan.** README.md allows for one or two avoidable unloads on a large trailer. On tight loads of 8 to 16 cars, built from layouts that bury some, a `REDIRECT` or `REROUTE` was sent and at once undone, with no car moved. Of 556 such pairs, 11 left more temporary unloads than before, as in 2 to 4, 11 to 14 and 23 to 27. Is that acceptable?

### What was tried
- **Random trips against a separate model:** 1,088 whole trips on trailers of 1 to 16 positions, with missing positions, uneven floors, `lift` and `highest`. They had random changes, 2,200 reopenings and repeated steps. Every move, deck setting, travel height, limit, hand-over and refusal agreed. On up to five positions, over 8,000 answers to `PLAN` and the changes matched an exhaustive search, or kept their count where nothing was altered.
- **Large, tight loads built from a known plan:** none of 1,745 was refused. The 1,466 that needn't bury a car buried none, and 2 of the other 279 had one or two more unloads than the known plan. The slowest answer took 3 s, with four being planned at once.
- **Two callers:** 300 races of `REOPEN` with `ARRIVE`, `START`, `REMOVE`, `CAR` and `REROUTE` each had one winner.
- **Restarts:** 25 kills while four drivers were busy lost none of 6,450 confirmed notes, and every trip finished. Data from the first version (155c783) read the same, and its trips were reopened and finished.
- **Damaged data:** a journal that was removed, halved or had a bit flipped was refused. One with just its tail cut off was refused after a clean stop. After a kill it opened without those writes, and logged that. A folder that was replaced while in use gave `ERR down`. A second server on the same data was refused, even through a link.
- **The largest input:** 100,000 planned loads of 16 cars and 16 stops, with 40-letter names, took about 2.4 GB and restarted in 10 s. The next load was `ERR full`. On full servers of 128 and 512 MB, 1,000 full trucks finished, also after a restart. A load with 1,600 notes of 500 bytes was shown and removed.
- **Strangers and odd text:** no token, a wrong one, HTTP, a line cut off mid-number, lines of 1,024 and 1,025 bytes, notes with escapes and other scripts, and a dealer named `yard`.

## 2027-01-08, of commit 068c4ad
A second review, which looked where the first didn't. It found two bugs. Neither breaks a rule on moves, limits or closing a stop.

### Bugs
1. **A token with an invalid role signs in as a dispatcher, if its name is also on a dispatcher's line.** Start the server with this staff file, as someone might who gives a lost token the role 0 to withdraw it:

       dee 2 dee-0123456789abcdef
       dan 1 dan-0123456789abcdef
       dee 0 old-0123456789abcdef

   - **The right answer** is to refuse the file, or at least that token. README.md says that each line's role is 1 or 2, and NOTES.md that a token is withdrawn by editing the file. The server does exit with "role has to be 1 or 2" when such a line is the name's only one.
   - **The program** starts, and logs nothing about it. `AUTH old-0123456789abcdef` gets `OK dee dispatcher`. On a load that's under way, that connection's `ABANDON mon EMPTIED` and `REMOVE LOAD mon` both get `OK`. The roles 3 and 11 do the same.

2. **A car is put on the upper deck while the lower one has room for it.**

       TRAILER rig height=4200 gap=100 ramp=none payload=9000 front=5000 rear=6000 top-heavy=3000
       POSITION rig U1 floor=2100 weight=2500 share=50
       POSITION rig U2 floor=2100 weight=2500 share=50
       POSITION rig L1 floor=500 weight=1600 share=50
       POSITION rig L2 floor=500 weight=2500 share=50
       POSITION rig L3 floor=500 weight=2500 share=50
       LOAD mon rig
       ROUTE mon ash
       CAR mon WVWZZZ1KZAW000001 ash height=1700 weight=2000
       PLAN mon

   - **The right answer** has the car on L2 or L3, with `height=2200` and `top-heavy=-2000`. NOTES.md says "With room to spare, the lower deck is filled in preference", and only L1 can't carry this car.
   - **The program** puts it on U1 over an empty lower deck, with `height=3800` and `top-heavy=2000`. That's within the limits, but 1.6 m taller than it need be. It's common: of 492 random part loads that fit on the lower deck alone with no temporary unload, 127 were given an upper position.

### For the owner to decide
1. **On a full server, a stranger's connections can stop the drivers.** With `STET_MEMORY=128M`, add loads until `ERR full`, and then open about 2,100 connections that send nothing. A signed-in driver's prompted `SCAN` gets `ERR down`, and the log says "memory is full, so nothing was saved". About 1,400 are enough once `DAMAGE` is refused too. NOTES.md keeps the last 4 MB for trips. I didn't count it, since it takes a flood on a server that's already full, and the trip finishes once the flood is over. Should that room hold against strangers too?
2. **A wrong measurement can't be corrected after `START`.** README.md says that the proofs are about the measurements that were entered. If the driver finds that a car entered as 1500 mm is 1900 mm, `CAR` is `ERR conflict`, even after a `LEAVE` of that car. The choices are to leave it behind, to `ABANDON` and load the truck again, or to go on with deck settings and a travel height that may be 400 mm too low. Should there be a change that corrects a car?

### What was tried
- **The staff file:** 24 files, with repeated names and tokens, invalid roles, comments, tabs, CRLF and a byte-order mark. That found bug 1.
- **Ordinary loads, with one thing varied:** 600 part loads, which found bug 2's rate, and about 3,170 fuller loads on 6 to 12 positions. Entering the cars in another order changed `temporary-unloads` by one in 9 of those, and loosening a limit added one in 2. Neither made a load unfit, or buried a car in a load that had none buried. In 4,900 changes, adding an empty stop mid-route or dropping it again never added an unload. Of 2,503 changes just after `START`, all but 4 matched a fresh `PLAN`, and those were one apart.
- **The dispatcher's edits against a separate model:** 86,000 random commands on shared trailers and cars, with 21 kills. Every acceptance, refusal, status and list of cars agreed. Removing `mon` kept the notes of `mo`, `mon-` and `mon-2`. 5,778 loads, paged through by `LOADS`, read the same after a kill.
- **Upgrades:** one folder taken through bc01cd3, c820ac9, 6339018, 3219ddf and this version, with trips begun in each older one. Replies differed only by the headroom prompt that was added on the way, and 126 trips were finished and reopened. Going back to the last three was refused, and lost nothing.
- **A write that fails in the built program,** by a limit on file size: `ERR down`, no confirmed note lost, and steps worked again without a restart.
- **Connections:** 505 lines sent at once and then half-closed were all answered. A driver wasn't held up by 60 slow `PLAN`s. A SIGTERM during 14 changes answered and saved them all. Silence closed a stranger at 30 s and a driver at 30 minutes, and a step after 29 minutes was accepted.
- **A full server with many callers:** on 128 and 512 MB, filled with loads and then notes, 1,000 full trucks finished with a connection each. 60 clients that never read their 1 MB replies stopped no trip on 32 or 128 MB.
- **Odd numbers and text:** signs, separators, hex, overflow, joiners, emoji and unusual spaces.
