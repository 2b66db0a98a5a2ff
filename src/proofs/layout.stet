// Counts the moves between two layouts. Each one from `next_move` lowers the count by one, so they
// come to an end. No unobstructed move lowers it by more, so there's no shorter way.
part of layout

// Each position that's in the way loses its car once, and gets the goal's once.
pub spec fn moves_needed(rig: Trailer, now: Layout, goal: Layout) -> Int {
  claim 0 <= result <= 32

  range_list(0, 16).sum(slot => moves_needed_at(rig, now, goal, slot))
}

spec fn moves_needed_at(rig: Trailer, now: Layout, goal: Layout, slot: Slot) -> Int {
  if not is_in_the_way(rig, now, goal, slot) { return 0 }
  (if now[slot] is none { 0 } else { 1 }) + (if goal[slot] is none { 0 } else { 1 })
}

pub proof fn each_move_is_needed(rig: Trailer, now: Layout, goal: Layout) {
  claim if next_move(rig, now, goal) is some(move) {
    moves_needed(rig, after_move(now, move), goal) == moves_needed(rig, now, goal) - 1
  }

  if next_move(rig, now, goal) is some(move) {
    prove every slot in 0..16 {
      moves_needed_at(rig, after_move(now, move), goal, slot)
        == moves_needed_at(rig, now, goal, slot) - if slot == move.slot { 1 } else { 0 }
    }
  }
}

proof fn a_move_saves_one_at_most(rig: Trailer, now: Layout, move: Move, goal: Layout) {
  require is_unobstructed(rig, now, move)
  claim moves_needed(rig, after_move(now, move), goal) >= moves_needed(rig, now, goal) - 1

  prove every slot in 0..16 {
    moves_needed_at(rig, after_move(now, move), goal, slot)
      >= moves_needed_at(rig, now, goal, slot) - if slot == move.slot { 1 } else { 0 }
  }
}
