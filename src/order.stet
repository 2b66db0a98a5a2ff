// What the dispatcher wants carried: the cars, and the dealers in the order that they're visited.
import server/store
import ./names { Name, Vin }
import ./replies { Rejection }
import ./slots { slot_count }
import ./trailer { Kilograms, Millimeters }

pub const max_stops = slot_count

// Stop 0 is the yard, and the dealers count from 1. A leg has the number of the stop that it
// leaves.
pub type Stop = Int where 0 <= it <= max_stops

pub data Car { vin: Vin, stop: Stop, height: Millimeters, weight: Kilograms }

// A change to a trip can give a car another stop, or renumber the one that it has.
pub fn Car.is_same_vehicle(self, other: Car) -> Bool {
  @vin == other.vin and @height == other.height and @weight == other.weight
}

pub type Order {
  pub trailer: Name,
  pub readonly route: List<Name> = [],
  pub readonly cars: List<Car> = [],
}
  claim @route.size <= max_stops and @cars.size <= slot_count
  // Every car is bound for a dealer on the route, and none is listed twice.
  claim every car in @cars { 1 <= car.stop <= @route.size }
  // allow(slow-guard): a load has at most 16 cars
  claim every i in 0..@cars.size {
    every j in 0..i { @cars[i].vin != @cars[j].vin }
  }
  // No dealer is on the route twice.
  // allow(slow-guard): a route has at most 16 stops
  claim every i in 0..@route.size {
    every j in 0..i { @route[i] != @route[j] }
  }

pub Order is store.Row

pub fn Order.new(trailer: Name) -> Order { Order { trailer } }

pub fn Order.stop_name(self, stop: Stop) -> Text {
  if stop == 0 { "the yard" } else { @route[stop - 1] }
}

pub fn Order.stop_of(self, dealer: Name) -> Stop {
  index = @route.find(dealer) else fail Rejection(:missing, "{dealer} isn't on the route")
  index + 1
}

pub fn Order.car(self, vin: Vin) -> Car {
  @cars.first_where(car => car.vin == vin) else fail Rejection(:missing, "{vin} isn't in this load")
}

pub fn Order.set_route(edit self, take route: List<Name>) {
  // **Dealers.** Each car stays bound for its dealer, wherever that now comes.
  claim @cars.size == old @cars.size
  claim every at, car in @cars {
    spec was = (old @cars)[at]
    car == Car { ..was, stop: car.stop } and @route[car.stop - 1] == (old @route)[was.stop - 1]
  }

  claim if succeeds { @route == old route }

  if route.size > max_stops {
    fail Rejection(:full, "a route has at most {max_stops} stops")
  }

  if Set.of(route).size < route.size { fail Rejection(:bad, "a route visits each dealer once") }

  var cars = List<Car>()
  for at, car in @cars {
    invariant cars.size == at
    invariant every i in 0..at {
      cars[i] == Car { ..@cars[i], stop: cars[i].stop }
        and 1 <= cars[i].stop <= route.size
        and route[cars[i].stop - 1] == @route[@cars[i].stop - 1]
    }

    dealer = @route[car.stop - 1]
    index = route.find(dealer) else fail Rejection(:conflict, "{car.vin} is bound for {dealer}")
    cars.push(Car { ..car, stop: index + 1 })
  }

  @route = route
  @cars = cars
}

pub fn Order.add_car(edit self, vin: Vin, dealer: Name, height: Millimeters, weight: Kilograms) {
  // The car is added as it was entered, for the dealer that was named.
  claim if succeeds {
    @cars.last() is some(car)
      and @cars == old @cars + [Car { vin, stop: car.stop, height, weight }]
      and @route[car.stop - 1] == dealer
  }

  stop = @stop_of(dealer)
  if @cars.any(car => car.vin == vin) { fail Rejection(:conflict, "{vin} is already in this load") }
  if @cars.size >= slot_count {
    fail Rejection(:full, "a load has at most {slot_count} cars")
  }

  @cars.push(Car { vin, stop, height, weight })
}

pub fn Order.redirect(edit self, vins: [Vin], stop: Stop) {
  require 1 <= stop <= @route.size
  claim @cars.size == old @cars.size
  claim every at, was in old @cars {
    @cars[at] == if vins.has(was.vin) { Car { ..was, stop } } else { was }
  }

  @cars = @cars.map(car => if vins.has(car.vin) { Car { ..car, stop } } else { car })
}

pub fn Order.remove_car(edit self, vin: Vin) {
  index = @cars.find_where(car => car.vin == vin)
    else fail Rejection(:missing, "{vin} isn't in this load")
  _ = @cars.remove(index)
}

pub fn Order.remove_cars(edit self, vins: [Vin]) {
  claim every car in @cars { (old @cars).has(car) and not vins.has(car.vin) }
  claim every car in old @cars { @cars.has(car) or vins.has(car.vin) }

  @cars.retain(car => not vins.has(car.vin))
}
