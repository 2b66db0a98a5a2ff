import ./samples { car, layout_of, roomy_trailer, slot }
import ./trailer { Limits, Millimeters, Position }

fn three_cars() -> Layout {
  layout_of([("U1", car(1, 1, 1400, 2001)), ("L1", car(2, 1, 1700, 1000)), ("U2", car(3, 1))])
}

test "a load at each limit passes, and one that's a unit over doesn't" {
  var rig = roomy_trailer(3, 1)
  exact = Limits { height: 3700, payload: 4501, front: 3301, rear: 1201, top_heavy: 2501 }
  rig.limits = exact
  expect find_breach(rig, three_cars()) is none

  for (limits, breach) in [
    (Limits { ..exact, height: 3699 }, Breach.height(1)),
    (Limits { ..exact, payload: 4500 }, Breach.payload(1)),
    (Limits { ..exact, front: 3300 }, Breach.front(1)),
    (Limits { ..exact, rear: 1200 }, Breach.rear(1)),
    (Limits { ..exact, top_heavy: 2500 }, Breach.top_heavy(1)),
  ] {
    rig.limits = limits
    expect find_breach(rig, three_cars()) == breach
  }
}

test "a car needs a position that exists and can bear it" {
  rig = roomy_trailer(3, 1)
  expect find_breach(rig, layout_of([("L4", car(1, 1))])) == :no_position(slot("L4"))
  expect find_breach(rig, layout_of([("U2", car(1, 1, weight: 9001))])) == :capacity(slot("U2"), 1)
}

test "the upper deck rises over a tall car, even when it's empty" {
  rig = roomy_trailer(3, 1)
  cars = layout_of([("L1", car(1, 1, height: 2500)), ("L2", car(2, 1, height: 1200))])
  expect [1, 2, 3, 4].map(bay => deck_height(rig, cars, bay) else 0) == [3100, 2000, 2000, 0]
  expect read(rig, cars).height == 3100
}

test "delivering the car behind the rear axles adds to the load on the front" {
  rig = roomy_trailer(6, 1)
  expect read(rig, layout_of([("L1", car(1, 2)), ("L6", car(2, 1))])).front == 900
  expect read(rig, layout_of([("L1", car(1, 2))])).front == 1200
}

test "the upper deck is raised only where a moving car needs it" {
  var rig = roomy_trailer(6, 1)
  rig.positions[slot("L3")] = Position { floor: 400, capacity: 9000, share: 0 }
  rig.positions[slot("L4")] = Position { floor: 900, capacity: 9000, share: 0 }
  rig.positions[slot("L5")] = none
  rig.positions[slot("U6")] = none
  for (label, heights) in [("L2", [0, 2100, 0, 2500, 2500, 0]), ("U2", [0; 6])] {
    move = Move { direction: each(:on, :off), slot: slot(label), car: car(1, 1) }
    expect [1, 2, 3, 4, 5, 6].map(bay => passing_height(rig, move, bay) else 0) == heights
  }
}

test "a position has to reach over the tallest car that's beneath it or in front of it" {
  var rig = roomy_trailer(3, 1)
  rig.positions[slot("U2")] = Position { floor: 2000, capacity: 9000, share: 0, highest: 2200 }
  cases: List<([Millimeters; 3], Breach?)> = [
    ([1600, 1600, 2500], none),
    ([1600, 1601, 1600], :reach(slot("U2"), 1)),
    ([1700, 1650, 1600], :reach(slot("U2"), 100)),
    ([1650, 1700, 1600], :reach(slot("U2"), 100)),
  ]

  for (heights, breach) in cases {
    var cars = layout_of([("U1", car(4, 1, height: 2500))])
    for at, height in heights { cars[slots.lower(at + 1)] = car(at, 1, height) }
    expect find_breach(rig, cars) == breach
  }
}
