# Notes

## Open questions
SPEC.md is a brief, so these were decided without the owner.

- **What counts as "behind"?** Positions further back on the same deck. The upper deck also tilts down over the rear of the lower one, so a trailer says which lower positions have to be clear for any upper car to move.
- **Which limits?** Overall height, with the upper deck raised over the car beneath it, and the weight on each position, on the whole trailer, on each end, and on the upper deck beyond the lower. The last two can get worse when a car is delivered. Length and width aren't checked. The limits apply on the road, and not while cars are being moved.
- **May a car that stays aboard change position at a stop?** Yes, since that's sometimes the only way to keep the next leg within the limits.
- **What if a car can't be found, or a dealer refuses one?** A load can't be edited once it has started. The dispatcher abandons it and enters another.
- **May any driver work on any load?** Yes, so that one can relieve another. A server is for one fleet.

## Rules that must always hold
1. I'm never told to drive a car through an occupied position, or into one.
2. My trailer is within its height and weight limits on every leg, including after partial deliveries.
3. I can't close a stop while a car for a later dealer is on the ground, or a car for this dealer is aboard.
4. No car is loaded before it's scanned and inspected, and I can't leave until every strap is confirmed, in the prompted order.
5. A car isn't buried behind a later dealer's car unless the limits call for it.
6. What the server has confirmed, including a damage note, is still there after a crash.
