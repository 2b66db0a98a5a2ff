import ./gauge
import ./order { Car }
import ./samples { car, order_of, roomy_trailer }
import ./slots { Bay }
import ./trailer { Limits, Position }

test "with room to spare, no car is buried" (seed: u32, bays: Bay, ramp: Bay?) {
  var rng = random.new(seed)
  cars = List.filled_by(rng.below(2 * bays + 1), number => car(number, rng.between(1, 16)))
  expect propose(order_of(16, cars), roomy_trailer(bays, ramp)).temporary_unloads() == 0
}

test "a car is buried when only the deepest position can bear it" {
  var rig = roomy_trailer(1, 1)
  rig.positions[slots.lower(1)] = Position { floor: 500, capacity: 1500, share: 50 }
  found = propose(order_of(2, [car(1, 1, weight: 2000), car(2, 2)]), rig)
  expect found.legs[0][slots.upper(1)]?.stop == 1
  expect found.temporary_unloads() == 1
}

test "a car changes decks when a delivery would leave the trailer top-heavy" {
  var rig = roomy_trailer(1, 1)
  rig.limits.top_heavy = 0
  found = propose(order_of(2, [car(1, 1, weight: 2000), car(2, 2)]), rig)
  expect found.legs[0][slots.upper(1)]?.stop == 2 and found.legs[1][slots.lower(1)]?.stop == 2
}

test "a lower position that no car can get to is left empty" {
  var rig = roomy_trailer(2, 1)
  rig.positions[slots.upper(2)] = Position { floor: 550, capacity: 9000, share: 50, highest: 550 }
  found = propose(order_of(2, [car(1, 1), car(2, 2)]), rig)
  expect found.legs[0] == samples.layout_of([("U1", car(2, 2)), ("U2", car(1, 1))])
}

test "a load that can't be carried is told why" {
  var rig = roomy_trailer(1, 1)
  rig.limits.height = 3600
  three = order_of(1, [car(1, 1), car(2, 1), car(3, 1)])
  expect propose(three, rig) fails TooManyCars { positions: 2 }
  tall = order_of(1, [car(1, 1), car(2, 1, height: 1550)])
  expect propose(tall, rig) fails plan.Flaw.over_limit(0, :height(50))
}

// Makes up a load and a way to carry it, and tightens every limit until that way only just fits.
// If `is_restless`, the cars are shuffled at each stop.
fn tight_case(seed: Int, bays: Bay, stops: Int, is_restless: Bool) -> Plan {
  var rng = random.new(seed), cars = layout.empty(), all = List<Car>()
  var rig = roomy_trailer(bays, if rng.chance(0.2) { none } else { rng.between(1, bays) })
  usable = List.filled_by(slot_count, slot => slot).filter(slot => slots.bay(slot) <= bays)
  for slot in usable {
    if rng.chance(0.1) { continue }
    all.push(car(slot, rng.between(1, stops), rng.between(1300, 1900), rng.between(1000, 2600)))
    cars[slot] = all.last()
  }

  var legs = List<Layout>()
  for leg in 0..=stops {
    deliver(edit cars, leg)
    if is_restless {
      for slot in usable { cars.swap(slot, usable[rng.below(usable.size)]) }
    }

    legs.push(cars)
  }

  for slot in usable {
    heaviest = legs.map(leg => leg[slot]?.weight else 0).max() else 0
    if edit rig.positions[slot] is some(position) { position.capacity = heaviest + rng.below(900) }
  }

  with_no_slack(order_of(stops, all), rig, legs)
}

// Makes up a load that only just fits, with each car no deeper than any later dealer's.
fn unburied_case(seed: Int, bays: Bay, stops: Int) -> Plan {
  var rng = random.new(seed), cars = layout.empty(), all = List<Car>()
  var rig = roomy_trailer(bays, if rng.chance(0.2) { none } else { rng.between(1, bays) })
  var free = List.filled_by(slot_count, slot => slot).filter(slot => slots.bay(slot) <= bays)
  for stop in free.map(_ => rng.between(1, stops)).sorted() {
    reachable = free.filter(slot => not free.any(other => rig.is_behind(slot, other)))
    slot = reachable[rng.below(reachable.size)]
    free.retain(other => other != slot)
    if edit rig.positions[slot] is some(position) { position.floor += rng.below(250) }
    if rng.chance(0.05) { continue }
    all.push(car(slot, stop, rng.between(1300, 1900), rng.between(1000, 2600)))
    cars[slot] = all.last()
  }

  var legs = List<Layout>()
  for leg in 0..=stops {
    deliver(edit cars, leg)
    legs.push(cars)
  }

  rng.shuffle(edit all)
  with_no_slack(order_of(stops, all), rig, legs)
}

fn deliver(edit cars: Layout, stop: Int) {
  for edit place in cars {
    if place?.stop == stop { place = none }
  }
}

fn with_no_slack(load: Order, take rig: Trailer, legs: List<Layout>) -> Plan {
  readings = legs.map(leg => gauge.read(rig, leg))
  rig.limits = Limits {
    height: worst(readings, reading => reading.height),
    payload: worst(readings, reading => reading.payload),
    front: worst(readings, reading => reading.front),
    rear: worst(readings, reading => reading.rear),
    top_heavy: worst(readings, reading => reading.top_heavy),
  }

  Plan(load, rig, legs)
}

fn worst(readings: [gauge.Reading], field: fn(gauge.Reading) -> Int) -> Int {
  readings.map(reading => field(reading)).max() else panic("a plan has a leg")
}

// Every way to put these cars on the trailer, legal or not.
fn all_layouts(rig: Trailer, cars: [Car]) -> List<Layout> {
  var found: List<Layout> = [layout.empty()]
  for one in cars {
    var longer = List<Layout>()
    for partial in found {
      for slot in 0..slot_count {
        if rig.positions[slot] is none or partial[slot] is not none { continue }
        var next = copy partial
        next[slot] = one
        longer.push(next)
      }
    }

    found = longer
  }

  found
}

// Tries every legal layout on every leg, and returns the fewest temporary unloads.
fn fewest_unloads(load: Order, rig: Trailer) -> Int {
  fewest_unloads_from(load, rig, 0, layout.empty()) else panic("a plan is known")
}

// It's none if some leg has no legal layout.
fn fewest_unloads_from(load: Order, rig: Trailer, stop: Stop, aboard: Layout) -> Int? {
  var reached: List<(Layout, Int)> = [(aboard, 0)]
  for leg in stop..=load.route.size {
    var next = List<(Layout, Int)>()
    for goal in all_layouts(rig, load.cars.filter(one => one.stop > leg)) {
      if gauge.find_breach(rig, goal) is not none { continue }
      costs = reached.map(((start, cost)) => {
        moves = layout.all_moves(rig, start, goal)
        cost + moves.count(move => move.direction is :off and move.car.stop > leg)
      })

      next.push((goal, try costs.min()))
    }

    reached = next
  }

  reached[0].1
}

test "on a small trailer with tight limits, no plan has fewer temporary unloads" {
  set_time_limit(120s)
  known = tight_case(each(0..15), each(2, 3), 3, each(false, true))
  expect propose(known.order, known.rig).temporary_unloads()
    == fewest_unloads(known.order, known.rig)
}

test "on a large trailer with tight limits, a plan is found that's as good as a known one" {
  set_time_limit(120s)
  known = tight_case(each(0..4), each(5, 8), each(4, 16), each(false, true))
  expect propose(known.order, known.rig).temporary_unloads() <= known.temporary_unloads()
}

test "with tight limits, no car is buried if there's a known way to bury none" {
  set_time_limit(120s)
  known = unburied_case(each(0..20), each(6, 8), each(3, 8, 16))
  expect known.temporary_unloads() == 0
  expect propose(known.order, known.rig).temporary_unloads() == 0
}

test "a load that a shorter search gave up on gets a plan" {
  set_time_limit(120s)
  known = tight_case(101, 8, 12, false)
  _ = propose(known.order, known.rig)
}

test "nine cars that only just fit aren't buried" {
  var rig = roomy_trailer(5, 2)
  rig.gap = 80
  rig.limits = Limits { height: 4120, payload: 15_314, front: 3573, rear: 11_742, top_heavy: 3100 }
  for index, (above, below) in [(1907, 524), (2027, 531), (2035, 582), (2146, 598), (2059, 443)] {
    share = 84 - 26 * index
    rig.positions[slots.upper(index + 1)] = Position { floor: above, capacity: 9000, share }
    rig.positions[slots.lower(index + 1)] = Position { floor: below, capacity: 9000, share }
  }

  cars = [
    car(1, 2, 1678, 1532),
    car(2, 1, 1503, 2594),
    car(3, 2, 1532, 1220),
    car(4, 2, 1493, 2454),
    car(5, 1, 1442, 1171),
    car(6, 3, 1820, 1316),
    car(7, 2, 1689, 1563),
    car(8, 1, 1900, 2259),
    car(9, 2, 1393, 1205),
  ]
  expect propose(order_of(3, cars), rig).temporary_unloads() == 0
}

// Moves the axles so that half of the positions lift one end, and gives the trailer just the lift
// and the reach that this plan needs.
fn with_optional_limits(known: Plan, lifts_rear: Bool) -> Plan {
  var rig = copy known.rig
  bays = rig.positions.count(position => position is not none) / 2
  for slot in 0..slot_count {
    edit position = rig.positions[slot] else continue
    position.share = 10 * (bays + 1) - 20 * slots.bay(slot) + if lifts_rear { 100 } else { 0 }
    if slots.is_upper(slot) {
      position.highest = settings_given(known, slots.bay(slot)).max()
    }
  }

  rig = with_no_slack(known.order, rig, known.legs).rig
  rig.limits.lift = worst(known.legs.map(leg => gauge.read(rig, leg)), reading => reading.lift)
  Plan(known.order, rig, known.legs)
}

// Every height that a driver who follows the plan is told to set this bay's deck to.
fn settings_given(followed: Plan, bay: Bay) -> List<Int> {
  var settings = followed.legs.filter_map(leg => gauge.deck_height(followed.rig, leg, bay))
  for stop in 0..followed.legs.size {
    moves = followed.moves_at(stop)
    settings += moves.filter_map(move => gauge.passing_height(followed.rig, move, bay))
  }

  settings
}

test "on a small trailer with no lift or reach to spare, no plan has fewer temporary unloads" {
  set_time_limit(120s)
  seed = each(0..10)
  known = with_optional_limits(tight_case(seed, each(2, 3), 3, each(false, true)), seed % 2 == 0)
  expect propose(known.order, known.rig).temporary_unloads()
    == fewest_unloads(known.order, known.rig)
}

test "on a large trailer with no lift or reach to spare, a plan is as good as a known one" {
  set_time_limit(120s)
  seed = each(0..4)
  known = with_optional_limits(tight_case(seed, each(5, 8), 8, each(false, true)), seed % 2 == 0)
  expect propose(known.order, known.rig).temporary_unloads() <= known.temporary_unloads()
}

test "with no lift or reach to spare, no car is buried if there's a known way to bury none" {
  set_time_limit(120s)
  seed = each(0..10)
  known = with_optional_limits(unburied_case(seed, each(6, 8), each(3, 8, 16)), seed % 2 == 0)
  expect propose(known.order, known.rig).temporary_unloads() == 0
}

test "the search and the check agree on lift and reach, wherever positions are missing" (
  seed: u32,
) {
  var rng = random.new(seed), rig = roomy_trailer(8, none)
  var sketch: Sketch = [vacant; slot_count], cars = List<Car>()
  if rng.chance(0.5) { rig.limits.lift = rng.below(500) }
  for slot in 0..slot_count {
    rig.positions[slot] = none
    if rng.chance(0.5) { continue }
    floor = rng.below(400) + if slots.is_upper(slot) { 1900 } else { 400 }
    var position = Position { floor, capacity: 9000, share: rng.between(-100, 200) }
    if slots.is_upper(slot) and rng.chance(0.6) { position.highest = floor + rng.below(500) }
    rig.positions[slot] = position
    if rng.chance(0.5) { continue }
    sketch[slot] = cars.size
    cars.push(car(slot, 1, rng.between(1300, 1900), rng.between(1000, 2600)))
  }

  load = order_of(1, cars)
  expect (Search(load, rig).excess(sketch) == 0)
    == (gauge.find_breach(rig, to_layout(load, sketch)) is none)
}

// ## The lower deck

fn is_all_below(legs: [Layout]) -> Bool {
  legs.all(leg => leg[..bay_count].all(place => place is none))
}

// Tries every way to load the lower deck and leave each car where it is until its stop.
fn fits_below(load: Order, rig: Trailer) -> Bool {
  var lower_deck = copy rig
  lower_deck.positions[..bay_count].fill(none)
  all_layouts(lower_deck, load.cars).any(loaded => {
    var legs = List<Layout>(), cars = copy loaded
    for leg in 0..=load.route.size {
      deliver(edit cars, leg)
      legs.push(cars)
    }

    candidate = Plan(load, rig, legs) catch _ { return false }
    candidate.temporary_unloads() == 0
  })
}

// PLAN uses the lower deck alone, and so does a change in the yard from a plan for the opposite
// route.
fn expect_all_below(load: Order, rig: Trailer) {
  found = propose(load, rig)
  expect found.temporary_unloads() == 0 and is_all_below(found.legs)

  var reversed = copy load
  reversed.set_route(load.route.reversed())
  earlier = propose(reversed, rig) catch _ { return }
  legs = revise(earlier, load, 0, layout.empty())
  expect Plan(load, rig, legs).temporary_unloads() == 0 and is_all_below(legs)
}

test "a part load that can ride below with no temporary unload does" {
  set_time_limit(120s)
  var rng = random.new(each(0..100)), rig = roomy_trailer(5, rng.choice([none, 1, 4]) else none)
  rig.limits.front = rng.between(1500, 5000)
  if rng.chance(0.3) { rig.limits.lift = rng.below(300) }
  for slot in 0..slot_count {
    edit position = rig.positions[slot] else continue
    position.share = rng.between(-20, 100)
    if not slots.is_upper(slot) { position.capacity = rng.between(1400, 3000) }
    if slots.is_upper(slot) and rng.chance(0.2) { position.highest = rng.between(2200, 2600) }
    if rng.chance(0.1) { rig.positions[slot] = none }
  }

  cars = List.filled_by(
    rng.between(1, 4),
    number => car(number, rng.between(1, 3), rng.between(1300, 1900), rng.between(1000, 2600)),
  )
  load = order_of(3, cars)
  if fits_below(load, rig) { expect_all_below(load, rig) }
}

test "a full lower deck with no weight to spare on either end is used alone" {
  set_time_limit(120s)
  known = unburied_case(each(0..6), 8, each(1, 3))
  var legs = copy known.legs
  for edit leg in legs { leg[..bay_count].fill(none) }
  load = order_of(known.order.route.size, known.order.cars.filter(one => legs[0].has(one)))
  var rig = with_no_slack(load, known.rig, legs).rig
  rig.limits.height = 9000
  rig.limits.top_heavy = 90_000
  expect_all_below(load, rig)
}

// ## Revising

// A trip whose order has changed to `load`, partway through the moves at `stop`.
data Upset { earlier: Plan, load: Order, stop: Stop, aboard: Layout }

// Follows the plan into one of its first stops, and changes nothing yet.
fn interrupt(earlier: Plan, edit rng: random.Rng) -> Upset {
  stop = rng.below(3)
  var aboard = if stop == 0 { layout.empty() } else { copy earlier.legs[stop - 1] }
  moves = earlier.moves_at(stop)
  for move in moves[..rng.below(moves.size + 1)] { layout.apply(edit aboard, move) }
  Upset { earlier, load: earlier.order, stop, aboard }
}

// Shuffles the stops ahead, or gives a few of their cars other dealers.
fn upset(earlier: Plan, seed: Int) -> Upset {
  var rng = random.new(seed), result = interrupt(earlier, edit rng)
  var route = copy earlier.order.route, cars = copy earlier.order.cars
  if rng.chance(0.3) {
    rng.shuffle(edit route[result.stop..])
    result.load.set_route(route)
    return result
  }

  for _ in 0..rng.between(1, 3) {
    edit one = cars[rng.below(cars.size)]
    if one.stop >= result.stop { one.stop = rng.between(max(result.stop, 1), route.size) }
  }

  result.load = order_of(route.size, cars)
  result
}

fn Upset.unloads_with(self, legs: [Layout]) -> Int {
  var now = layout.with_stops_of(@load, @aboard), count = 0
  for at, goal in legs {
    expect plan.carries_later_cars(@load, @stop + at, goal)
    moves = layout.all_moves(@earlier.rig, now, goal)
    count += moves.count(move => move.direction is :off and move.car.stop > @stop + at)
    now = goal
  }

  count
}

// It's none if the revised legs break a limit.
fn Upset.revised_unloads(self) -> Int? {
  legs = revise(@earlier, @load, @stop, @aboard)
  expect @stop + legs.size == @load.route.size + 1
  if legs.any(leg => gauge.find_breach(@earlier.rig, leg) is not none) { return none }
  @unloads_with(legs)
}

fn Upset.fewest_unloads(self) -> Int? {
  fewest_unloads_from(@load, @earlier.rig, @stop, layout.with_stops_of(@load, @aboard))
}

test "on a small trailer, a revision is found if there is one, and none has fewer unloads" {
  set_time_limit(120s)
  seed = each(0..15)
  changed = upset(tight_case(seed, each(2, 3), 4, each(false, true)), seed)
  expect changed.revised_unloads() == changed.fewest_unloads()
}

test "with tight limits, an empty stop at the end is never unfit, and adds no temporary unload" {
  set_time_limit(120s)
  seed = each(0..4)
  known = tight_case(seed, 8, each(4, 15), each(false, true))
  var rng = random.new(seed), changed = interrupt(known, edit rng)
  before = changed.unloads_with(known.legs[changed.stop..])
  changed.load.set_route(known.order.route + ["depot"])
  expect changed.revised_unloads() is some(after) and after <= before
}

test "a plan that buries nothing is kept when an empty stop is added anywhere" {
  known = unburied_case(each(0..10), 8, 8)
  at = each(0..=8)
  var load = copy known.order, route = copy known.order.route
  route.insert(at, "depot")
  load.set_route(route)
  kept = (known.legs[..at + 1] + known.legs[at..]).map(leg => layout.with_stops_of(load, leg))
  expect revise(known, load, 0, layout.empty()) == kept
}

// The search isn't given the known plan as a precedent.
test "with tight limits, a loading that has begun is finished with no car buried, if it can be" {
  set_time_limit(120s)
  seed = each(0..8)
  known = unburied_case(seed, each(6, 8), each(8, 16))
  var rng = random.new(seed), aboard = layout.empty()
  for move in known.moves_at(0)[..rng.between(1, 6)] { layout.apply(edit aboard, move) }
  var search = Search(known.order, known.rig, aboard: aboard)
  expect search.score(search.find_legs()) == Score { unloads: 0, excess: 0 }
}
