import random
import ./samples { car, dealer, layout_of, order_of, roomy_trailer, vin }

const first = car(1, 1)
const second = car(2, 2)

// The first dealer's car is in front of the second's.
fn buried_trip() -> Trip {
  legs = [layout_of([("L1", first), ("L2", second)]), layout_of([("L2", second)]), layout.empty()]
  Trip(Plan(order_of(2, [first, second]), roomy_trailer(2, 1), copy legs))
}

fn Trip.obey(edit self) { @confirm(@expected() else panic("the trip is over")) }

test "a car is scanned, inspected, parked and strapped, in that order" {
  var trip = buried_trip()
  slot = samples.slot("L1")
  steps: List<Answer> = [
    :scan(vin(1)),
    :inspected(vin(1)),
    :parked(slot),
    :strap(slot, :front_left),
    :strap(slot, :rear_right),
    :strap(slot, :front_right),
    :strap(slot, :rear_left),
    :scan(vin(2)),
  ]

  for step in steps {
    for other in steps {
      if other != step { expect trip.confirm(other) fails :not_prompted(_) }
    }

    expect trip.confirm(:close("yard")) fails :not_prompted(_)
    expect trip.confirm(step) succeeds
  }
}

test "a stop can't be closed until a car that came off is back on and strapped" {
  var trip = buried_trip()
  while trip.stop == 0 { trip.obey() }
  expect trip.confirm(:close("d1")) fails :not_prompted(_)
  for _ in 0..4 { trip.obey() }
  expect trip.cars_on_ground() == [second]

  for _ in 0..6 {
    expect trip.confirm(:close("d1")) fails :not_prompted(_)
    trip.obey()
  }

  expect trip.cars_on_ground() == []
  expect trip.confirm(:close("d2")) fails :not_prompted(_)
  expect trip.confirm(:close("d1")) succeeds
}

// Follows the cars by itself, as someone who's watching the driver would.
test "a driver who follows the prompts leaves each car at its own dealer" (seed: u32) {
  var rng = random.new(seed), legs = List<Layout>(), cars = layout.empty()
  all = List.filled_by(rng.between(1, 16), number => car(number, rng.between(1, 4)))
  for slot, one in all { cars[slot] = one }
  for leg in 0..=4 {
    for edit place in cars {
      if place?.stop == leg { place = none }
    }

    for _ in 0..rng.below(6) { cars.swap(rng.below(16), rng.below(16)) }
    legs.push(cars)
  }

  var trip = Trip(Plan(order_of(4, all), roomy_trailer(8, rng.between(1, 8)), legs))
  var parked_at = Map.of(all, one => (one.vin, 0)), steps = 0
  while trip.expected() is some(answer) {
    if trip.prompt() is :drive(move) {
      if move.direction is :on {
        expect parked_at.swap_remove(move.car.vin) == trip.stop
      } else {
        expect not parked_at.has(move.car.vin)
        parked_at[move.car.vin] = trip.stop
      }
    }

    expect trip.confirm(answer) succeeds
    expect trip.confirm(answer) fails :not_prompted(_)
    steps += 1
    expect steps < 1000
  }

  expect trip.is_finished()
  expect parked_at == Map.of(all, one => (one.vin, Int(one.stop)))
}
