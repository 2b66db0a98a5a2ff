// Searches for a plan with few temporary unloads, by simulated annealing. Nothing here is trusted:
// it has its own quick estimates of the limits and the moves, and `Plan.new` checks its answer.
//
// Any layout can be reached from any other by unloading, so a plan exists if each leg has a legal
// layout. The search finds those first, a leg at a time, and then looks for a cheaper whole.
// If that still buries a car, or uses the upper deck, unburied.stet goes through the layouts that
// don't.
part unburied

import random
import ./layout { Layout }
import ./order { Order, Stop }
import ./plan { Plan }
import ./slots { bay_count, Slot, slot_count }
import ./trailer { Trailer }

// To miss a legal plan is worse than to miss a cheaper one, so that search gets more rounds.
const legal_rounds = 150
const saving_rounds = 24
const steps_per_round = 20_000

// How hot a round of `reduce_unloads` begins, in temporary unloads, by the legs that it begins
// with.
data Heat { from_staying_put: F64, from_best: F64 }

// A revision begins close to a good answer, which a first plan's heat would destroy.
const first_plan_heat = Heat { from_staying_put: 2.0, from_best: 2.0 }
const revision_heat = Heat { from_staying_put: 1.0, from_best: 0.4 }

pub data TooManyCars { positions: Int }

// The same order and trailer always get the same plan. If no legal layout is found for a leg, this
// fails with the flaw in the closest one.
pub fn propose(load: Order, rig: Trailer) -> Plan {
  claim if succeeds { result.order == load and result.rig == rig }

  var search = Search(load, rig)
  if load.cars.size > search.usable.size { fail TooManyCars { positions: search.usable.size } }

  Plan(load, rig, search.find_legs().map(leg => to_layout(load, leg)))
}

// Proposes the legs from `stop` on, for a trip whose order has changed to `load`. `aboard` is what
// the moves at that stop begin with. A leg with no legal layout gets the closest one.
pub fn revise(earlier: Plan, load: Order, stop: Stop, aboard: Layout) -> List<Layout> {
  var search = Search(load, earlier.rig, stop, aboard, earlier.legs, revision_heat)
  search.find_legs().map(leg => to_layout(load, leg))
}

fn Search.find_legs(edit self) -> List<Sketch> {
  var legs = @find_legal_legs()
  if legs.all(leg => @excess(leg) == 0) {
    legs = @reduce_unloads(legs)
    legs = @find_unburied_legs(@score(legs).unloads) else legs
  }

  // The searches above count only unloads, so they may use the upper deck for no reason. Once
  // loading has begun, cars aren't moved just to keep off it.
  if @is_empty_in_yard { @preferring_lower_deck(legs) } else { legs }
}

// An index in the order's cars, or `vacant`.
type Occupant = Int where 0 <= it <= slot_count
const vacant = slot_count

type Sketch = [Occupant; slot_count]

fn to_layout(load: Order, sketch: Sketch) -> Layout {
  var cars = layout.empty()
  for slot in 0..slot_count {
    if sketch[slot] != vacant { cars[slot] = load.cars[sketch[slot]] }
  }

  cars
}

// A car that's no longer in the order leaves a vacancy.
fn to_sketch(load: Order, cars: Layout) -> Sketch {
  var sketch: Sketch = [vacant; slot_count]
  for slot in 0..slot_count {
    sketch[slot] = load.cars.find_where(car => car.vin == cars[slot]?.vin) else vacant
  }

  sketch
}

// A vacancy has zeros.
data Cargo { stop: Int = 0, height: Int = 0, weight: Int = 0 }

// A leg of the plan that's being replaced.
data Precedent { leg: Int, sketch: Sketch }

// Stops and legs are counted from the first stop whose moves are being planned.
type Search {
  rig: Trailer,
  usable: List<Slot>,
  headroom: Headroom,
  cargo: [Cargo; slot_count + 1],
  riders: List<Int>,  // the cars that leave that stop on the trailer
  leg_count: Int,
  rng: random.Rng,
  aboard: Sketch,  // as that stop's moves begin
  is_empty_in_yard: Bool,
  precedents: List<Precedent>,
  heat: Heat,
}

// The defaults are for a first plan.
fn Search.new(
  load: Order,
  rig: Trailer,
  first_stop: Stop = 0,
  aboard: Layout = layout.empty(),
  earlier_legs: [Layout] = [],
  heat: Heat = first_plan_heat,
) -> Search {
  var usable = List<Slot>(), cargo = [Cargo {}; slot_count + 1], riders = List<Int>()
  for slot in 0..slot_count {
    if rig.positions[slot] is not none { usable.push(slot) }
  }

  for index, car in load.cars {
    cargo[index] = Cargo { stop: car.stop - first_stop, height: car.height, weight: car.weight }
    if car.stop > first_stop { riders.push(index) }
  }

  var precedents = List<Precedent>()
  for leg, cars in earlier_legs {
    precedents.push(Precedent { leg: leg - first_stop, sketch: to_sketch(load, cars) })
  }

  Search {
    rig,
    usable,
    headroom: measure_headroom(rig),
    cargo,
    riders,
    leg_count: load.route.size + 1 - first_stop,
    rng: random.new(0),
    aboard: to_sketch(load, aboard),
    is_empty_in_yard: first_stop == 0 and aboard == layout.empty(),
    precedents,
    heat,
  }
}

// ## Estimates

// For each lower position, the tallest car that can be driven to it with the upper deck at its
// highest. It's none if nothing on the way has a highest setting, and for an upper position.
type Headroom = [Int?; slot_count]

fn measure_headroom(rig: Trailer) -> Headroom {
  var headroom: Headroom = [none; slot_count]
  for bay in 1..=bay_count {
    lower = slots.lower(bay)
    var floor = rig.positions[lower]?.floor else continue
    for on_the_way in bay..=bay_count {
      floor = rig.positions[slots.lower(on_the_way)]?.floor else floor
      highest = rig.positions[slots.upper(on_the_way)]?.highest else continue
      room = highest - rig.gap - floor
      headroom[lower] = min(headroom[lower] else room, room)
    }
  }

  headroom
}

// How far a layout is over its limits, in millimeters and kilograms added together.
fn Search.excess(self, sketch: Sketch) -> Int {
  limits = @rig.limits
  var total = 0, payload = 0, top_heavy = 0, front = 0
  for upper in 0..bay_count {
    lower = upper + bay_count  // Calling slots.lower in this loop would slow the tests.
    (above, below) = (@cargo[sketch[upper]], @cargo[sketch[lower]])
    payload += above.weight + below.weight
    top_heavy += above.weight - below.weight
    front += above.weight * (@rig.positions[upper]?.share else 0)
    front += below.weight * (@rig.positions[lower]?.share else 0)
    total += @bay_excess(upper, lower, above, below)
  }

  rear = 100 * payload - front
  var ends = over(front, 100 * limits.front) + over(rear, 100 * limits.rear)
  if limits.lift is some(lift) { ends += over(-min(front, rear), 100 * lift) }
  total + over(payload, limits.payload) + over(top_heavy, limits.top_heavy) + ends.ceil_div(100)
}

// The same for one bay's height and headroom, and the weights on its two positions.
fn Search.bay_excess(self, upper: Slot, lower: Slot, above: Cargo, below: Cargo) -> Int {
  var total = 0, top = 0
  if @rig.positions[lower] is some(position) {
    top = position.floor + below.height
    total += over(below.weight, position.capacity)
  }

  if @rig.positions[upper] is some(position) {
    clearance = if below.stop == 0 { 0 } else { top + @rig.gap }
    top = max(top, max(position.floor, clearance) + above.height)
    total += over(above.weight, position.capacity)
  }

  if below.stop != 0 and @headroom[lower] is some(room) { total += over(below.height, room) }
  total + over(top, @rig.limits.height)
}

fn over(amount: Int, limit: Int) -> Int { max(amount - limit, 0) }

// How many cars for later dealers come off at a stop.
fn Search.unloads(self, stop: Int, arriving: Sketch, leaving: Sketch) -> Int {
  var count = 0, is_upper_open = false, is_lower_open = false
  for slot in 0..bay_count {
    if arriving[slot] != leaving[slot] { is_upper_open = true }
    if is_upper_open and @cargo[arriving[slot]].stop > stop { count += 1 }
  }

  for slot in bay_count..slot_count {
    is_under_ramp = is_upper_open and @rig.ramp is some(bay) and slot >= slots.lower(bay)
    if is_under_ramp or arriving[slot] != leaving[slot] { is_lower_open = true }
    if is_lower_open and @cargo[arriving[slot]].stop > stop { count += 1 }
  }

  count
}

data Score { unloads: Int, excess: Int }

fn Search.score(self, legs: [Sketch]) -> Score {
  var unloads = @unloads(0, @aboard, legs[0])
  for stop in 1..legs.size { unloads += @unloads(stop, legs[stop - 1], legs[stop]) }
  Score { unloads, excess: legs.sum(leg => @excess(leg)) }
}

// ## Finding a legal plan

// Puts the last dealer's cars deepest, which buries nothing, and fills the lower deck in
// preference.
fn Search.in_delivery_order(self) -> Sketch {
  lower = @usable.filter(slot => not slots.is_upper(slot))
  upper = @usable.filter(slot => slots.is_upper(slot))
  places = upper.first_items(max(@riders.size - lower.size, 0)) + lower
  var sketch: Sketch = [vacant; slot_count]
  for at, index in @riders.sorted_by(i => -@cargo[i].stop) { sketch[places[at]] = index }

  sketch
}

fn Search.after_delivery(self, take sketch: Sketch, stop: Int) -> Sketch {
  for edit occupant in sketch {
    if @cargo[occupant].stop <= stop { occupant = vacant }
  }

  sketch
}

// The legs of a trip on which every car stays where it was loaded.
fn Search.staying_put(self, loaded: Sketch) -> List<Sketch> {
  List.filled_by(@leg_count, leg => @after_delivery(loaded, leg))
}

// Where the earlier plan had this leg's cars, when it had the fewest others with them. So a leg
// whose cars haven't changed is legal from the start, and only gives way to something cheaper.
fn Search.closest_precedent(self, leg: Int) -> Sketch? {
  cars = @riders.filter(car => @cargo[car].stop > leg)
  candidates = @precedents.filter(earlier => cars.all(car => earlier.sketch.has(car)))
  closest = try candidates.min_by(
    earlier => (earlier.sketch.count(occupant => occupant != vacant), (earlier.leg - leg).abs())
  )
  closest.sketch
}

// After a leg that can't be made legal the plan is lost, so the later ones aren't searched.
fn Search.find_legal_legs(edit self) -> List<Sketch> {
  var legs = List<Sketch>(), sketch = @in_delivery_order(), is_lost = false
  for leg in 0..@leg_count {
    sketch = @after_delivery(@closest_precedent(leg) else sketch, leg)
    if not is_lost { sketch = @least_excess(sketch) }
    if @excess(sketch) > 0 { is_lost = true }
    legs.push(sketch)
  }

  legs
}

fn Search.least_excess(edit self, take sketch: Sketch) -> Sketch {
  var best = sketch, least = @excess(sketch), excess = least
  if @usable.size < 2 { return best }
  for step in 0..legal_rounds * steps_per_round {
    if least == 0 { break }
    (a, b) = @two_slots()
    sketch.swap(a, b)
    changed = @excess(sketch)
    if @accepts(F64(changed - excess), temperature(step, 300.0, 2.0)) {
      excess = changed
    } else {
      sketch.swap(a, b)
    }

    if excess < least {
      best = sketch
      least = excess
    }
  }

  best
}

// ## Making it cheaper

// Takes legal legs and returns legal legs, though it passes through others on the way.
fn Search.reduce_unloads(edit self, take best: List<Sketch>) -> List<Sketch> {
  var fewest = @score(best).unloads
  for round in 0..saving_rounds {
    if fewest == 0 { break }

    // No one way to search suits every load, so the rounds take turns. Half begin with every car
    // staying where it was loaded. Half of those keep to such plans, in which no car is moved just
    // to change its position, and which are few enough to search well. The price of a breach varies
    // too.
    begins_put = round % 2 == 0
    stays_put = round % 4 == 0
    price = [0.003, 0.01, 0.05][round % 3]
    hot = if begins_put { @heat.from_staying_put } else { @heat.from_best }
    var legs = if begins_put { @staying_put(best[0]) } else { copy best }
    var cost = @score(legs).cost(price)
    for step in 0..steps_per_round {
      (a, b) = @two_slots()
      (first, end) = if stays_put { (0, @leg_count) } else { @some_legs() }
      for edit leg in legs[first..end] { leg.swap(a, b) }
      score = @score(legs)
      if score.excess == 0 and score.unloads < fewest {
        best = legs
        fewest = score.unloads
        if fewest == 0 { break }
      }

      if @accepts(score.cost(price) - cost, temperature(step, hot, 0.15)) {
        cost = score.cost(price)
      } else {
        for edit leg in legs[first..end] { leg.swap(a, b) }
      }
    }
  }

  best
}

fn Score.cost(self, price: F64) -> F64 {
  F64(@unloads) + if @excess == 0 { 0.0 } else { 1.0 + price * F64(@excess) }
}

// The legs in which two positions trade cars, as the first and the one after the last. Unless
// that's all of them, cars have to be moved at a stop where the trade begins or ends. That usually
// costs unloads, so half of the draws are for the whole trip, and only one in eight is for a single
// leg, which can cost them twice. The exact odds are only a choice, but other odds would give other
// plans.
fn Search.some_legs(edit self) -> (Int, Int) {
  leg = @rng.below(@leg_count - 1)  // The last leg is empty.
  match @rng.below(8) {
    0 => (leg, leg + 1)
    1 => (0, leg + 1)
    2 | 3 => (leg, @leg_count)
    else => (0, @leg_count)
  }
}

// ## Annealing

fn Search.two_slots(edit self) -> (Slot, Slot) {
  first = @rng.below(@usable.size)
  second = (first + 1 + @rng.below(@usable.size - 1)) % @usable.size
  (@usable[first], @usable[second])
}

// Falls from `hot` to `cold` in each round.
fn temperature(step: Int, hot: F64, cold: F64) -> F64 {
  hot * (cold / hot).pow(F64(step % steps_per_round) / F64(steps_per_round))
}

fn Search.accepts(edit self, rise: F64, heat: F64) -> Bool {
  rise <= 0.0 or @rng.chance((-rise / heat).exp())
}
