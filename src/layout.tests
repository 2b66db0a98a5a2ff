import random
import ./samples { car, layout_of, roomy_trailer }
import ./slots { Bay }

fn moves_between(ramp: Bay?, start: Layout, goal: Layout) -> Text {
  moves = all_moves(roomy_trailer(3, ramp), start, goal)
  moves.map(move => "{move.direction.name} {slots.label(move.slot)}").join(", ")
}

fn full() -> Layout {
  layout_of([("U1", car(1, 1)), ("U2", car(2, 1)), ("L1", car(3, 1)), ("L2", car(4, 1))])
}

fn without(label: Str) -> Layout {
  var cars = full()
  cars[samples.slot(label)] = none
  cars
}

test "the upper deck is loaded first, and each deck from the front" {
  expect moves_between(1, empty(), full()) == "on U1, on U2, on L1, on L2"
  expect moves_between(1, full(), empty()) == "off L2, off L1, off U2, off U1"
}

test "only the cars in the way come off, and they go back on" {
  expect moves_between(2, full(), without("L2")) == "off L2"
  expect moves_between(2, full(), without("L1")) == "off L2, off L1, on L2"
  expect moves_between(2, full(), without("U1")) == "off L2, off U2, off U1, on U2, on L2"
  expect moves_between(1, full(), without("U2")) == "off L2, off L1, off U2, on L1, on L2"
  expect moves_between(none, full(), without("U2")) == "off U2"
}

test "the way to an empty position is cleared too" {
  expect moves_between(2, without("L1"), full()) == "off L2, on L1, on L2"
}

test "any layout is reached with each car off once and on once at most" (seed: u32, ramp: Bay?) {
  var rng = random.new(seed), start = empty()
  for slot in 0..rng.below(slot_count + 1) { start[slot] = car(slot, 1) }
  rng.shuffle(edit start)
  var goal = copy start
  for _ in 0..rng.below(3) { goal[rng.below(slot_count)] = none }
  for _ in 0..rng.below(4) { goal.swap(rng.below(slot_count), rng.below(slot_count)) }

  moves = all_moves(roomy_trailer(8, ramp), start, goal)
  expect Set.of(moves.map(move => (move.direction.name, move.car.vin))).size == moves.size
  for move in moves { apply(edit start, move) }
  expect start == goal
}
