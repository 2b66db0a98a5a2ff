// Why a trip ends: `Trip.confirm` claims that each step lowers `steps_left`.
part of trip

type StrapCounts = [StrapCount; slot_count]

// A move takes a scan, an inspection, the drive and four straps at most.
const max_steps_per_move = 7

// That's 32 moves, the straps of 16 cars, a scan and an inspection, and arriving and closing.
const max_steps_per_stop = 32 * max_steps_per_move + 16 * 4 + 2 + 2

// The trip ends after no more than this many steps.
pub spec fn Trip.steps_left(self) -> Int {
  claim 0 <= result <= 5_000

  later = max_steps_per_stop * (@plan.order.route.size - @stop)
  if @is_closed { return later }
  moves = layout.moves_needed(@plan.rig, @aboard, @plan.legs[@stop])
  later + max_steps_per_move * moves + straps_left(@aboard, @straps) + @checks_left() + 1
}

spec fn straps_left(cars: Layout, straps: StrapCounts) -> Int {
  claim 0 <= result <= 64

  range_list(0, 16).sum(slot => straps_left_at(cars, straps, slot))
}

spec fn straps_left_at(cars: Layout, straps: StrapCounts, slot: Slot) -> Int {
  if cars[slot] is none { 0 } else { 4 - straps[slot] }
}

proof fn straps_left_after_change(
  cars: Layout,
  straps: StrapCounts,
  new_cars: Layout,
  new_straps: StrapCounts,
  changed: Slot,
) {
  require every slot in 0..16 {
    slot == changed
      or straps_left_at(new_cars, new_straps, slot) == straps_left_at(cars, straps, slot)
  }

  claim straps_left(new_cars, new_straps) - straps_left(cars, straps)
    == straps_left_at(new_cars, new_straps, changed) - straps_left_at(cars, straps, changed)
}

// The scan and the inspection that the next move still needs.
spec fn Trip.checks_left(self) -> Int {
  move = layout.next_move(@plan.rig, @aboard, @plan.legs[@stop]) else return 0
  (if @scanned == move.car.vin { 0 } else { 1 })
    + (if @inspected.has(move.car.vin) { 0 } else { 1 })
}
