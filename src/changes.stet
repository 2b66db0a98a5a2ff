// A change is a dispatcher's LEAVE, REDIRECT or REROUTE, for a trip that's under way. Each gives
// the trip a new order, and replaces the legs that haven't begun.
part of trip

pub type Change =
  | leave(vins: List<Vin>)
  | redirect(dealer: Name, vins: List<Vin>)
  | reroute(dealers: List<Name>)

pub fn Change.named_cars(self) -> [Vin] {
  match self {
    :leave(vins) | :redirect(_, vins) => vins
    :reroute(_) => []
  }
}

// A stop is ahead until it's closed. This is also the number of legs that have begun.
pub fn Trip.first_stop_ahead(self) -> Int {
  // The code and the claims both call this, so only this claim would notice a mistake in it.
  claim every stop: Stop {
    (stop < result) == (stop < @stop or (stop == @stop and @is_closed))
  }

  if @is_closed { @stop + 1 } else { @stop }
}

pub fn Trip.order_at_start(self) -> Order { @first_order else @plan.order }

// The order that a change would give the trip, if it can be made now. It's none for a change that
// alters nothing, which keeps the plan.
pub fn Trip.new_order(self, change: Change) -> Order? {
  claim if succeeds { @is_asked_for(change, result else @plan.order) }
  claim if succeeds { @can_switch_to(result else @plan.order) }
  claim if succeeds { result != @plan.order }
  claim if succeeds and @scanned is some(moving) { change.named_cars().has(moving) }
  claim if succeeds and @prompt() is :drive(_) { result is none }

  vins = change.named_cars()
  if Set.of(vins).size < vins.size { fail Rejection(:bad, "name each car once") }
  for vin in vins { _ = @plan.order.car(vin) }

  changed = match change {
    :leave(_) => @order_without(vins)
    :redirect(dealer, _) => @order_redirecting(vins, dealer)
    :reroute(dealers) => @order_rerouted(dealers)
  }

  is_altered = changed != @plan.order
  if @scanned is some(moving) and @has_to_wait_for(moving, vins, is_altered) {
    fail Rejection(:busy, "the driver may be moving {moving}")
  }

  if is_altered { changed } else { none }
}

// Whether the car that's scanned holds up a change.
fn Trip.has_to_wait_for(self, scanned: Vin, named_cars: [Vin], is_altered: Bool) -> Bool {
  // A dispatcher who doesn't name the car may not know that the driver has it.
  if not named_cars.has(scanned) { return true }

  // A change that alters nothing keeps the scan, so it's safe to send one again.
  if not is_altered { return false }

  // Any other cancels the scan, which is too late once the driver has been told to move the car.
  @prompt() is :drive(_)
}

// `load` differs from the present order in just the way that the change says.
spec fn Trip.is_asked_for(self, change: Change, load: Order) -> Bool {
  match change {
    :leave(vins) => @leaves(vins, load)
    :redirect(dealer, vins) => @redirects(vins, dealer, load)
    :reroute(dealers) => @reroutes(dealers, load)
  }
}

spec fn Trip.leaves(self, vins: [Vin], load: Order) -> Bool {
  @stop == 0
    and not @is_closed
    and load.route == @plan.order.route
    and load.cars.size > 0
    and (every place in @aboard { place is not some(car) or not vins.has(car.vin) })
    and (every car in load.cars { @plan.order.cars.has(car) and not vins.has(car.vin) })
    and (every car in @plan.order.cars { load.cars.has(car) or vins.has(car.vin) })
}

spec fn Trip.redirects(self, vins: [Vin], dealer: Name, load: Order) -> Bool {
  load.route == @plan.order.route
    and load.cars.size == @plan.order.cars.size
    and every at, was in @plan.order.cars {
      now = load.cars[at]
      if vins.has(was.vin) {
        now.is_same_vehicle(was) and load.route[now.stop - 1] == dealer
      } else {
        now == was
      }
    }
}

spec fn Trip.reroutes(self, dealers: [Name], load: Order) -> Bool {
  load.route == @plan.order.route[..@stop] + dealers
    and load.cars.size == @plan.order.cars.size
    and every at, was in @plan.order.cars {
      now = load.cars[at]
      now.is_same_vehicle(was) and load.route[now.stop - 1] == @plan.order.route[was.stop - 1]
    }
}

fn Trip.order_without(self, vins: [Vin]) -> Order {
  claim if succeeds { @leaves(vins, result) and @can_switch_to(result) }

  @check_is_ahead(0)
  for place in @aboard {
    if place is some(car) and vins.has(car.vin) { fail Rejection(:conflict, "{car.vin} is aboard") }
  }

  var changed = copy @plan.order
  changed.remove_cars(vins)
  if changed.cars.is_empty() { fail Rejection(:conflict, "at least one car has to remain") }
  changed
}

fn Trip.order_redirecting(self, vins: [Vin], dealer: Name) -> Order {
  claim if succeeds { @redirects(vins, dealer, result) and @can_switch_to(result) }

  var changed = copy @plan.order
  stop = changed.stop_of(dealer)
  @check_is_ahead(stop)
  for car in changed.cars {
    if vins.has(car.vin) { @check_is_ahead(car.stop) }
  }

  changed.redirect(vins, stop)
  changed
}

fn Trip.order_rerouted(self, dealers: [Name]) -> Order {
  claim if succeeds { @reroutes(dealers, result) and @can_switch_to(result) }

  if dealers.is_empty() { fail Rejection(:conflict, "name at least one stop") }
  if Set.of(dealers).size < dealers.size { fail Rejection(:bad, "name each dealer once") }
  reached = @plan.order.route[..@stop]
  for dealer in dealers {
    if reached.has(dealer) { fail Rejection(:conflict, "{dealer} has been reached") }
  }

  var changed = copy @plan.order
  changed.set_route(reached + dealers)

  // No dealer is on the new route twice, so a stop that was reached keeps its number.
  prove every at in 0..@stop { changed.route[at] == @plan.order.route[at] }

  changed
}

fn Trip.check_is_ahead(self, stop: Stop) {
  if stop < @first_stop_ahead() {
    fail Rejection(:conflict, "{@plan.order.stop_name(stop)} has been closed")
  }
}

// If there's a new order, `legs_ahead` is its plan from the first stop ahead. This fails with a
// Flaw if that's wrong.
pub fn Trip.changed(self, change: Change, legs_ahead: [Layout]) -> Trip {
  claim if succeeds { result.is_a_change_of(self) }
  claim if succeeds { @is_asked_for(change, result.plan.order) }
  claim if succeeds {
    result.left == if change is :leave(vins) { @left + vins } else { @left }
  }

  // **Scans.** While a car is scanned, a change has to name it, though that isn't always enough.
  claim if succeeds and @scanned is some(moving) { change.named_cars().has(moving) }

  // Once the driver has been told to move a car, no change alters the plan or that prompt.
  claim if succeeds and @prompt() is :drive(move) {
    result.plan == @plan and result.prompt() == :drive(move)
  }

  // A change that alters nothing keeps the plan and any scan, and any other leaves no scan.
  claim if succeeds {
    if result.plan.order == @plan.order {
      result.plan == @plan and result.aboard == @aboard and result.scanned == @scanned
    } else {
      result.scanned is none
    }
  }

  // A car that's aboard is handed over at the stop that the new order gives it.
  claim if succeeds and result.plan.order != @plan.order {
    layout.has_stops_of(result.plan.order, result.aboard)
  }

  var next = match @new_order(change) {
    some(load) => @switched_to(load, legs_ahead)
    none => copy self
  }

  if change is :leave(vins) { next.left.extend(vins) }
  next.unloads_at_change = next.plan.temporary_unloads_from(@stop, next.aboard)
  next
}

fn Trip.switched_to(self, load: Order, legs_ahead: [Layout]) -> Trip {
  require @stop <= load.route.size
  claim if succeeds {
    result.plan.order == load and result.scanned is none and result.left == @left
  }

  claim if succeeds { result.keeps_steps_of(self) and result.keeps_past_of(self) }
  claim if succeeds { layout.has_stops_of(load, result.aboard) }

  legs_begun = @plan.legs[..@first_stop_ahead()].map(cars => layout.with_stops_of(load, cars))
  plan = Plan(load, @plan.rig, legs_begun + legs_ahead)
  aboard = if @is_closed { copy plan.legs[@stop] } else { layout.with_stops_of(load, @aboard) }
  Trip { ..self, plan, aboard, scanned: none, first_order: @order_at_start() }
}

// ## What no change may do

// Whether this could be what a change made of `earlier`.
pub fn Trip.is_a_change_of(self, earlier: Trip) -> Bool {
  @keeps_steps_of(earlier)
    and (@scanned == earlier.scanned or (@scanned is none and @plan.order != earlier.plan.order))
    and @keeps_past_of(earlier)
    and earlier.can_switch_to(@plan.order)
    and @accounts_for_cars_of(earlier)
}

// No step but a scan is lost or made up.
fn Trip.keeps_steps_of(self, earlier: Trip) -> Bool {
  @stop == earlier.stop
    and @is_closed == earlier.is_closed
    and @steps_taken_back == earlier.steps_taken_back
    and layout.has_same_cars(@aboard, earlier.aboard)
    and @straps == earlier.straps
    and @inspected == earlier.inspected
}

// The trailer, the order that it started with and the legs that have begun are as they were.
fn Trip.keeps_past_of(self, earlier: Trip) -> Bool {
  begun = earlier.first_stop_ahead()
  @plan.rig == earlier.plan.rig
    and @order_at_start() == earlier.order_at_start()
    and begun <= @plan.legs.size
    and every leg in 0..begun {
      layout.has_same_cars(@plan.legs[leg], earlier.plan.legs[leg])
    }
}

// The stops that were reached stay, and no car is added, or sent to or from a stop that's closed.
fn Trip.can_switch_to(self, load: Order) -> Bool {
  load.trailer == @plan.order.trailer
    and @stop <= load.route.size
    and (every at in 0..@stop { load.route[at] == @plan.order.route[at] })
    and load.cars.all(now => @plan.order.cars.any(was => may_become(was, now, @first_stop_ahead())))
}

fn may_become(was: Car, now: Car, first_stop_ahead: Int) -> Bool {
  now == was or (now.is_same_vehicle(was) and min(was.stop, now.stop) >= first_stop_ahead)
}

// A car leaves the load only while the yard is open, and then stays on record.
fn Trip.accounts_for_cars_of(self, earlier: Trip) -> Bool {
  is_in_yard = earlier.first_stop_ahead() == 0
  earlier.left.all(vin => @left.has(vin))
    and earlier.plan.order.cars.all(
      was => (is_in_yard and @left.has(was.vin)) or @plan.order.cars.any(now => now.vin == was.vin)
    )
}
