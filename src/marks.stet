// A delivered load can't be reopened once a later trip has started with its trailer or any of its
// cars. That trip may since have been removed, so the loads alone can't show it. Marks do:
// - Delivering a load marks its trailer and each of its cars with the load's name.
// - Starting a trip erases the marks on its trailer and its cars.
// - A delivered load is reopened only if its trailer and all of its cars still have its mark.
// state_rules.stet has a rule for each of those. Removing a load also erases its own marks, so that
// they don't pile up.
//
// A mark is kept under the trailer's name, and so outlasts the trailer's removal. A load that was
// delivered before there were marks has none, and is never reopened.
part of state

fn State.mark_delivery(edit self, name: Name, order: Order) {
  claim every vin: Vin {
    @car_marks.row(vin) == name or @car_marks.row(vin) == (old @car_marks).row(vin)
  }

  @trailer_marks.put(order.trailer, name)
  for car in order.cars { @car_marks.put(car.vin, name) }
}

// Erases the marks on this order's trailer and cars, whichever loads they name.
fn State.erase_all_marks(edit self, order: Order) {
  claim every car in order.cars { @car_marks.row(car.vin) is none }
  claim every vin: Vin {
    @car_marks.row(vin) is none or @car_marks.row(vin) == (old @car_marks).row(vin)
  }

  @trailer_marks.remove(order.trailer)
  for car in order.cars { @car_marks.remove(car.vin) }
}

// Leaves any that a later delivery has made.
fn State.erase_own_marks(edit self, name: Name, order: Order) {
  claim every vin: Vin {
    @car_marks.row(vin) is none or @car_marks.row(vin) == (old @car_marks).row(vin)
  }

  if @trailer_marks.get(order.trailer) == name { @trailer_marks.remove(order.trailer) }
  for car in order.cars {
    if @car_marks.get(car.vin) == name { @car_marks.remove(car.vin) }
  }
}

// The trailer or else the first car that doesn't have this load's mark.
fn State.first_unmarked(self, name: Name, order: Order) -> Text? {
  if @trailer_marks.get(order.trailer) != name { return order.trailer }
  order.cars.first_where(car => @car_marks.get(car.vin) != name)?.vin
}
