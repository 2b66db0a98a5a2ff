// A layout for each leg of a trip. Only this module can make a Plan, so a search that proposes one
// doesn't have to be trusted.
import server/store
import ./gauge { Breach }
import ./layout { Layout, Move }
import ./order { Order, Stop }
import ./slots { slot_count }
import ./trailer { Trailer }

// `legs[n]` is how the trailer leaves stop n, so the last one is empty.
pub type Plan {
  pub readonly order: Order,
  pub readonly rig: Trailer,
  pub readonly legs: List<Layout>,
}
  claim @legs.size == @order.route.size + 1
  // **Limits.** Every leg is within the limits, and carries just the cars for the stops ahead.
  claim every cars in @legs { gauge.find_breach(@rig, cars) is none }
  claim every leg, cars in @legs { carries_later_cars(@order, leg, cars) }

pub Plan is store.Row

pub type Flaw = wrong_cars | over_limit(leg: Int, breach: Breach)

pub fn Plan.new(take order: Order, take rig: Trailer, take legs: List<Layout>) -> Plan {
  claim if succeeds {
    result.order == order and result.rig == rig and result.legs == legs
  }

  if legs.size != order.route.size + 1 { fail Flaw.wrong_cars }
  for leg, cars in legs {
    if not carries_later_cars(order, leg, cars) { fail Flaw.wrong_cars }
    if gauge.find_breach(rig, cars) is some(breach) { fail Flaw.over_limit(leg, breach) }
  }

  Plan { order, rig, legs }
}

// Each car for a later stop has exactly one position, and nothing else is aboard.
pub fn carries_later_cars(load: Order, leg: Int, cars: Layout) -> Bool {
  none_is_left = load.cars.all(car => car.stop <= leg or layout.is_aboard(cars, car))
  none_is_extra = every slot in 0..slot_count {
    cars[slot] is not some(car)
      or (car.stop > leg and load.cars.has(car) and every other in 0..slot { cars[other] != car })
  }

  none_is_left and none_is_extra
}

pub fn Plan.moves_at(self, stop: Stop) -> List<Move> {
  arriving = if stop == 0 { layout.empty() } else { @legs[stop - 1] }
  layout.all_moves(@rig, arriving, @legs[stop])
}

// How many times a car is unloaded before its dealer.
pub fn Plan.temporary_unloads(self) -> Int { @temporary_unloads_from(0, layout.empty()) }

// The same from some point during a stop, at which these cars are aboard.
pub fn Plan.temporary_unloads_from(self, first_stop: Stop, aboard: Layout) -> Int {
  var count = 0
  for stop in first_stop..@legs.size {
    moves = if stop == first_stop {
      layout.all_moves(@rig, aboard, @legs[stop])
    } else {
      @moves_at(stop)
    }

    count += moves.count(move => move.direction is :off and move.car.stop > stop)
  }

  count
}
