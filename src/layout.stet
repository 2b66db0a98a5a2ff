// Where the cars stand on a trailer, and the moves that lead from one arrangement to another.
import ./order { Car }
import ./slots { Slot, slot_count }
import ./trailer { Trailer }

pub type Layout = [Car?; slot_count]

pub fn empty() -> Layout { [none; slot_count] }

pub fn is_aboard(cars: Layout, car: Car) -> Bool {
  any slot in 0..slot_count { cars[slot] == car }
}

pub type Direction = on | off

// A car is driven from the ground to a position, or from a position to the ground.
pub data Move { direction: Direction, slot: Slot, car: Car }

// The move meets no other car. This says so in its own terms, and doesn't rely on `is_behind`.
pub spec fn is_unobstructed(rig: Trailer, now: Layout, move: Move) -> Bool {
  deck_end = if move.slot < 8 { 8 } else { 16 }
  own_deck_is_clear = every slot in 0..16 {
    if move.slot < slot < deck_end { now[slot] is none }
  }

  ramp_is_clear = if move.slot < 8 and rig.ramp is some(bay) {
    every slot in 8..16 {
      if slot >= 7 + bay { now[slot] is none }
    }
  } else {
    true
  }

  position_is_right = match move.direction {
    :on => now[move.slot] is none
    :off => now[move.slot] == move.car
  }

  own_deck_is_clear and ramp_is_clear and position_is_right
}

// Returns the next move toward `goal`. Cars come off from the rear, and then go on from the front.
pub fn next_move(rig: Trailer, now: Layout, goal: Layout) -> Move? {
  claim (result is none) == every slot in 0..slot_count { now[slot] == goal[slot] }
  claim if result is some(move) { is_unobstructed(rig, now, move) }

  // A car only goes where the goal has it, and once it has left any other position.
  claim if result is some(move) and move.direction is :on {
    goal[move.slot] == move.car
      and every slot in 0..slot_count { now[slot] is none or now[slot] == goal[slot] }
  }

  for slot in reverse 0..slot_count {
    invariant every later in slot..slot_count {
      now[later] is none or not has_to_be_cleared(rig, now, goal, later)
    }

    if now[slot] is some(car) and has_to_be_cleared(rig, now, goal, slot) {
      return Move { direction: :off, slot, car }
    }
  }

  for slot in 0..slot_count {
    if now[slot] is none and goal[slot] is some(car) { return Move { direction: :on, slot, car } }
  }

  none
}

// A position has to be cleared if it changes, or is on the way to one that does.
fn has_to_be_cleared(rig: Trailer, now: Layout, goal: Layout, slot: Slot) -> Bool {
  any other in 0..slot_count {
    now[other] != goal[other] and (other == slot or rig.is_behind(other, slot))
  }
}

pub fn apply(edit now: Layout, move: Move) {
  now[move.slot] = if move.direction is :on { move.car } else { none }
}

pub fn all_moves(rig: Trailer, start: Layout, goal: Layout) -> List<Move> {
  var now = copy start, moves = List<Move>()
  while next_move(rig, now, goal) is some(move) {
    apply(edit now, move)
    moves.push(move)
  }

  moves
}
