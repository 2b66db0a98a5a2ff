// The dispatcher's changes to a trip that's under way. Each edits the order, and replaces the legs
// that haven't begun.
part of trip

import ./replies { Rejection }

pub type Change =
  | leave(vins: List<Vin>)
  | redirect(dealer: Name, vins: List<Vin>)
  | reroute(dealers: List<Name>)

pub fn Change.named_cars(self) -> [Vin] {
  match self {
    :leave(vins) | :redirect(_, vins) => vins
    :reroute(_) => []
  }
}

// A stop is ahead until it's closed. This is also the number of legs that have begun.
pub fn Trip.first_stop_ahead(self) -> Int {
  if @is_closed { @stop + 1 } else { @stop }
}

pub fn Trip.order_at_start(self) -> Order { @first_order else @plan.order }

// The order that a change would leave, if it can be made now.
pub fn Trip.order_after(self, change: Change) -> Order {
  vins = change.named_cars()
  if Set.of(vins).size < vins.size { fail Rejection(:bad, "name each car once") }
  for vin in vins { _ = @plan.order.car(vin) }

  changed = match change {
    :leave(_) => @order_without(vins)
    :redirect(dealer, _) => @order_redirecting(vins, dealer)
    :reroute(dealers) => @order_rerouted(dealers)
  }

  if @scanned is some(moving) and not vins.has(moving) {
    fail Rejection(:busy, "the driver may be moving {moving}")
  }

  changed
}

fn Trip.order_without(self, vins: [Vin]) -> Order {
  @check_is_ahead(0)
  for place in @aboard {
    if place is some(car) and vins.has(car.vin) { fail Rejection(:conflict, "{car.vin} is aboard") }
  }

  var changed = copy @plan.order
  for vin in vins { changed.remove_car(vin) }
  if changed.cars.is_empty() { fail Rejection(:conflict, "at least one car has to remain") }
  changed
}

fn Trip.order_redirecting(self, vins: [Vin], dealer: Name) -> Order {
  var changed = copy @plan.order
  stop = changed.stop_of(dealer)
  @check_is_ahead(stop)
  for car in changed.cars {
    if vins.has(car.vin) { @check_is_ahead(car.stop) }
  }

  changed.redirect(vins, stop)
  changed
}

fn Trip.order_rerouted(self, dealers: [Name]) -> Order {
  if dealers.is_empty() { fail Rejection(:conflict, "name at least one stop") }
  if Set.of(dealers).size < dealers.size { fail Rejection(:bad, "name each dealer once") }
  reached = @plan.order.route[..@stop]
  for dealer in dealers {
    if reached.has(dealer) { fail Rejection(:conflict, "{dealer} has been reached") }
  }

  var changed = copy @plan.order
  changed.set_route(reached + dealers)
  changed
}

fn Trip.check_is_ahead(self, stop: Stop) {
  if stop < @first_stop_ahead() {
    fail Rejection(:conflict, "{@plan.order.stop_name(stop)} has been closed")
  }
}

// `legs_ahead` is the new plan from the first stop ahead. This fails with a Flaw if that's wrong.
pub fn Trip.changed(self, change: Change, legs_ahead: [Layout]) -> Trip {
  load = @order_after(change)
  var next = copy self
  if load != @plan.order {
    legs_begun = @plan.legs[..@first_stop_ahead()].map(cars => layout.with_stops_of(load, cars))
    next = Trip {
      ..next,
      plan: Plan(load, @plan.rig, legs_begun + legs_ahead),
      aboard: layout.with_stops_of(load, @aboard),
      scanned: none,
      first_order: @order_at_start(),
    }
  }

  if change is :leave(vins) { next.left.extend(vins) }
  next.unloads_at_change = next.plan.temporary_unloads_from(@stop, next.aboard)
  next
}

// Whether this could be what a change made of `earlier`.
pub fn Trip.is_a_change_of(self, earlier: Trip) -> Bool {
  not earlier.is_finished()
    and @keeps_steps_of(earlier)
    and @keeps_past_of(earlier)
    and @keeps_cars_of(earlier)
}

// Nothing that the driver confirmed is lost or made up, except that a new order may cancel a scan.
fn Trip.keeps_steps_of(self, earlier: Trip) -> Bool {
  @stop == earlier.stop
    and @is_closed == earlier.is_closed
    and layout.has_same_cars(@aboard, earlier.aboard)
    and @straps == earlier.straps
    and @inspected == earlier.inspected
    and (@scanned == earlier.scanned or (@scanned is none and @plan.order != earlier.plan.order))
}

// The trailer, the start, the stops that were reached and the legs begun are as they were.
fn Trip.keeps_past_of(self, earlier: Trip) -> Bool {
  begun = earlier.first_stop_ahead()
  @plan.order.trailer == earlier.plan.order.trailer
    and @plan.rig == earlier.plan.rig
    and @order_at_start() == earlier.order_at_start()
    and @plan.order.route[..@stop] == earlier.plan.order.route[..earlier.stop]
    and begun < @plan.legs.size
    and every leg in 0..begun {
      layout.has_same_cars(@plan.legs[leg], earlier.plan.legs[leg])
    }
}

// No car is added, and none is dropped unless it's left in the yard. A closed stop keeps its cars,
// and gets no others.
fn Trip.keeps_cars_of(self, earlier: Trip) -> Bool {
  ahead = earlier.first_stop_ahead()
  none_is_new = @plan.order.cars.all(now => {
    earlier.plan.order.cars.any(was => may_become(was, now, ahead))
  })

  none_is_lost = earlier.plan.order.cars.all(was => {
    (ahead == 0 and @left.has(was.vin)) or @plan.order.cars.any(now => now.vin == was.vin)
  })

  none_is_new and none_is_lost and @left.first_items(earlier.left.size) == earlier.left
}

fn may_become(was: Car, now: Car, first_stop_ahead: Int) -> Bool {
  now == was or (now.is_same_vehicle(was) and min(was.stop, now.stop) >= first_stop_ahead)
}
