# Reviews

## 2027-01-08, of commit 9d27c8b
No bug was found. The three behaviors below are asked for or documented, but could hurt a user.

### For the owner to decide
The first two use the tickets' load `mon`, with A on L3 for ash, B on L2 for birch, and C on L1 for cedar.

1. **A cancelled scan assumes that the car hasn't moved, though the driver has been told to move it.** The ticket on changes asks for the cancellation. No reply mentions it to the dispatcher or the driver, and no prompt says to put the car back. Should the driver have to confirm where the car is, and its straps?
   - At ash, scan A. The prompt is `UNLOADED mon L3 -- unstrap it, drive it off and hand it over`. The dealer refuses it, and `REDIRECT mon cedar A` gets `OK`. `UNLOADED mon L3` then gets `ERR order that isn't the next step. Next: CLOSE mon ash …`, and that `CLOSE` is accepted. So a driver who did as prompted closes the stop with cedar's car on the ground or unstrapped, which is the harm that SPEC.md's last rule is there to prevent. The prompt puts the hand-over before `UNLOADED`, so this is a likely moment for a refusal.
   - In the yard, at `PARKED mon L1 -- drive it on to L1` for C, send `REDIRECT mon ash C`. `PARKED` is refused, and the next prompt sends B to L1, where C may be standing. After `LEAVE mon C` instead, B and A are listed to go on behind L1, and the plan leaves out C's weight.
2. **A delivered load can be reopened after its trailer and cars have made another trip.** This is the second open question in NOTES.md. Deliver `mon`, and then deliver the same cars elsewhere on the same trailer, as a second load. `REOPEN mon cedar` gets `OK`. The second load's own `REOPEN` is then `ERR conflict`. After `REROUTE mon depot` and `REDIRECT mon depot C`, the driver is told to reload C at cedar, where it no longer is. Only a driver can close the stop again. The dispatcher's way to free the trailer is `ABANDON`, which records the delivered load as `abandoned` for good. Should a later trip end the right to reopen?
3. **Undoing a change may not bring back as good a plan.** README.md allows for one or two avoidable unloads on a large trailer. On tight loads of 8 to 16 cars, built from layouts that bury some, a `REDIRECT` or `REROUTE` was sent and at once undone, with no car moved. Of 556 such pairs, 11 left more temporary unloads than before, as in 2 to 4, 11 to 14 and 23 to 27. Is that acceptable?

### What was tried
- **Random trips against a separate model:** 1,088 whole trips on trailers of 1 to 16 positions, with missing positions, uneven floors, `lift` and `highest`. They had random changes, 2,200 reopenings and repeated steps. Every move, deck setting, travel height, limit, hand-over and refusal agreed. On up to five positions, over 8,000 answers to `PLAN` and the changes matched an exhaustive search, or kept their count where nothing was altered.
- **Large, tight loads built from a known plan:** none of 1,745 was refused. The 1,466 that needn't bury a car buried none, and 2 of the other 279 had one or two more unloads than the known plan. The slowest answer took 3 s, with four being planned at once.
- **Two callers:** 300 races of `REOPEN` with `ARRIVE`, `START`, `REMOVE`, `CAR` and `REROUTE` each had one winner.
- **Restarts:** 25 kills while four drivers were busy lost none of 6,450 confirmed notes, and every trip finished. Data from the first version (155c783) read the same, and its trips were reopened and finished.
- **Damaged data:** a journal that was removed, halved or had a bit flipped was refused. One with just its tail cut off was refused after a clean stop. After a kill it opened without those writes, and logged that. A folder that was replaced while in use gave `ERR down`. A second server on the same data was refused, even through a link.
- **The largest input:** 100,000 planned loads of 16 cars and 16 stops, with 40-letter names, took about 2.4 GB and restarted in 10 s. The next load was `ERR full`. On full servers of 128 and 512 MB, 1,000 full trucks finished, also after a restart. A load with 1,600 notes of 500 bytes was shown and removed.
- **Strangers and odd text:** no token, a wrong one, HTTP, a line cut off mid-number, lines of 1,024 and 1,025 bytes, notes with escapes and other scripts, and a dealer named `yard`.
