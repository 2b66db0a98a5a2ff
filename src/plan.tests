import ./samples { car, layout_of, order_of, roomy_trailer }

const first = car(1, 1)
const second = car(2, 2)

fn plan_with(legs: [Layout]) -> Plan {
  Plan(order_of(2, [first, second]), roomy_trailer(6, 1), copy legs)
}

test "a buried car costs a temporary unload" {
  tidy = [layout_of([("L1", second), ("L2", first)]), layout_of([("L1", second)]), layout.empty()]
  buried = [layout_of([("L1", first), ("L2", second)]), layout_of([("L2", second)]), layout.empty()]
  expect plan_with(tidy).temporary_unloads() == 0
  expect plan_with(buried).temporary_unloads() == 1
}

test "a plan can't lose a car, keep one, double one or make one up" {
  both = layout_of([("L1", second), ("L2", first)])
  middle = each(
    layout.empty(),
    both,
    layout_of([("L1", second), ("L2", second)]),
    layout_of([("L1", second), ("L2", car(3, 2))]),
    layout_of([("L1", car(2, 2, weight: 1))]),
  )
  expect plan_with([both, middle, layout.empty()]) fails :wrong_cars
  expect plan_with([both, layout_of([("L1", second)])]) fails :wrong_cars
}

test "a plan is refused if a delivery puts it over a limit" {
  var rig = roomy_trailer(6, 1)
  rig.limits.front = 1000
  legs = [layout_of([("L1", second), ("L6", first)]), layout_of([("L1", second)]), layout.empty()]
  expect Plan(order_of(2, [first, second]), rig, copy legs) fails :over_limit(1, :front(200))
}

test "a plan is refused if a delivery leaves an end lifted too far" {
  var rig = roomy_trailer(6, 1)
  rig.limits.lift = 299
  legs = [layout_of([("L1", first), ("L6", second)]), layout_of([("L6", second)]), layout.empty()]
  expect Plan(order_of(2, [first, second]), rig, copy legs) fails :over_limit(1, :lift(1))
}

test "a plan is refused if a car would be reloaded beyond a deck that it can't pass" {
  var rig = roomy_trailer(2, 1)
  if edit rig.positions[slots.upper(1)] is some(deck) { deck.highest = 2099 }
  legs = [layout_of([("U2", second), ("L2", first)]), layout_of([("L1", second)]), layout.empty()]
  expect Plan(order_of(2, [first, second]), rig, copy legs) fails :over_limit(1, :reach(0, 1))
}
