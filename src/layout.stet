// Where the cars stand on a trailer, and the moves that lead from one arrangement to another.
part proofs/layout

import ./order { Car, Order }
import ./slots { Slot, slot_count }
import ./trailer { Trailer }

pub type Layout = [Car?; slot_count]

pub fn empty() -> Layout { [none; slot_count] }

pub fn is_aboard(cars: Layout, car: Car) -> Bool {
  // The code and the claims both call this, so only this claim would notice a mistake in it.
  claim result == cars.has(car)

  any slot in 0..slot_count { cars[slot] == car }
}

// Each car stays where it is, and takes the stop that it now has in `load`.
pub fn with_stops_of(load: Order, take cars: Layout) -> Layout {
  claim has_same_cars(result, old cars) and has_stops_of(load, result)

  for slot in 0..slot_count {
    edit car = cars[slot] else continue
    listed = load.cars.first_where(other => other.vin == car.vin)
      else panic("a car that's on the trailer stays in its load")
    car.stop = listed.stop
  }

  cars
}

pub spec fn has_stops_of(load: Order, cars: Layout) -> Bool {
  every slot in 0..slot_count {
    if cars[slot] is some(car) {
      any listed in load.cars { listed.vin == car.vin and listed.stop == car.stop }
    }
  }
}

// The same vehicles are in the same positions, wherever they're bound.
pub fn has_same_cars(one: Layout, other: Layout) -> Bool {
  every slot in 0..slot_count {
    match one[slot] {
      some(car) => other[slot] is some(twin) and car.is_same_vehicle(twin)
      none => other[slot] is none
    }
  }
}

pub type Direction = on | off

// A car is driven from the ground to a position, or from a position to the ground.
pub data Move { direction: Direction, slot: Slot, car: Car }

// The move meets no other car. This says so in its own terms, and doesn't rely on `is_behind`.
pub spec fn is_unobstructed(rig: Trailer, now: Layout, move: Move) -> Bool {
  deck_end = if move.slot < 8 { 8 } else { 16 }
  own_deck_is_clear = every slot in 0..16 {
    if move.slot < slot < deck_end { now[slot] is none }
  }

  ramp_is_clear = if move.slot < 8 and rig.ramp is some(bay) {
    every slot in 8..16 {
      if slot >= 7 + bay { now[slot] is none }
    }
  } else {
    true
  }

  position_is_right = match move.direction {
    :on => now[move.slot] is none
    :off => now[move.slot] == move.car
  }

  own_deck_is_clear and ramp_is_clear and position_is_right
}

// The car's own position has to change, or it stands between the ground and one that does. This
// doesn't rely on `is_behind` either.
pub spec fn is_in_the_way(rig: Trailer, now: Layout, goal: Layout, slot: Slot) -> Bool {
  any other in 0..16 {
    now[other] != goal[other]
      and other <= slot
      and (other >= 8 or slot < 8 or (rig.ramp is some(bay) and slot >= 7 + bay))
  }
}

pub spec fn after_move(now: Layout, move: Move) -> Layout {
  var next = now
  next[move.slot] = if move.direction is :on { move.car } else { none }
  next
}

// Each move is unobstructed when its turn comes, and the last one leaves the cars as `goal` has
// them.
pub spec fn leads_to(rig: Trailer, now: Layout, moves: [Move], goal: Layout) -> Bool {
  first = moves.first() else return now == goal
  is_unobstructed(rig, now, first) and leads_to(rig, after_move(now, first), moves[1..], goal)
}

// The moves that `next_move` gives, one after another.
pub spec fn moves_from(rig: Trailer, now: Layout, goal: Layout) -> [Move] {
  decreases moves_needed(rig, now, goal)
  claim leads_to(rig, now, result, goal)
  claim result.size == moves_needed(rig, now, goal)

  move = next_move(rig, now, goal) else return []
  proof each_move_is_needed(rig, now, goal)
  [move] + moves_from(rig, after_move(now, move), goal)
}

// **No wasted move.** There's no shorter way to the goal that keeps clear of the other cars.
pub proof fn no_way_is_shorter(rig: Trailer, now: Layout, moves: [Move], goal: Layout) {
  require leads_to(rig, now, moves, goal)
  claim moves.size >= moves_from(rig, now, goal).size

  if moves.first() is some(move) {
    a_move_saves_one_at_most(rig, now, move, goal)
    no_way_is_shorter(rig, after_move(now, move), moves[1..], goal)
  }
}

// Returns the next move toward `goal`. Cars come off from the rear, and then go on from the front.
pub fn next_move(rig: Trailer, now: Layout, goal: Layout) -> Move? {
  claim (result is none) == every slot in 0..slot_count { now[slot] == goal[slot] }
  claim if result is some(move) { is_unobstructed(rig, now, move) }

  // A car only goes where the goal has it, and once it has left any other position.
  claim if result is some(move) and move.direction is :on {
    goal[move.slot] == move.car
      and every slot in 0..slot_count { now[slot] is none or now[slot] == goal[slot] }
  }

  // Loading goes in order, and doesn't begin while any car is still in the way.
  claim if result is some(move) and move.direction is :on {
    every slot in 0..slot_count {
      (slot >= move.slot or now[slot] == goal[slot])
        and (now[slot] is none or not is_in_the_way(rig, now, goal, slot))
    }
  }

  // A car only comes off if it's in the way.
  claim if result is some(move) and move.direction is :off {
    is_in_the_way(rig, now, goal, move.slot)
  }

  claim never panics
  claim terminates

  for slot in reverse 0..slot_count {
    // Every car further back that has to come off already has, so the way is clear.
    invariant every later in slot..slot_count {
      now[later] is none or not has_to_be_cleared(rig, now, goal, later)
    }

    if now[slot] is some(car) and has_to_be_cleared(rig, now, goal, slot) {
      return Move { direction: :off, slot, car }
    }
  }

  for slot in 0..slot_count {
    if now[slot] is none and goal[slot] is some(car) { return Move { direction: :on, slot, car } }
  }

  none
}

// A position has to be cleared if it changes, or is on the way to one that does.
fn has_to_be_cleared(rig: Trailer, now: Layout, goal: Layout, slot: Slot) -> Bool {
  claim result == is_in_the_way(rig, now, goal, slot)

  any other in 0..slot_count {
    now[other] != goal[other] and (other == slot or rig.is_behind(other, slot))
  }
}

pub fn apply(edit now: Layout, move: Move) {
  now[move.slot] = if move.direction is :on { move.car } else { none }
}

pub fn all_moves(rig: Trailer, start: Layout, goal: Layout) -> List<Move> {
  claim result == moves_from(rig, start, goal)
  claim leads_to(rig, start, result, goal)
  claim never panics
  claim terminates

  var now = copy start, moves = List<Move>()
  while next_move(rig, now, goal) is some(move) {
    invariant moves + moves_from(rig, now, goal) == moves_from(rig, start, goal)
    decreases moves_needed(rig, now, goal)

    proof each_move_is_needed(rig, now, goal)
    apply(edit now, move)
    moves.push(move)
  }

  moves
}
