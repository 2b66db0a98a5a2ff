// Measures a layout, and compares it with the trailer's limits.
import ./layout { Layout, Move }
import ./slots { Bay, bay_count, Slot, slot_count }
import ./trailer { Trailer }

// ## What the limits mean

pub spec fn is_within_limits(rig: Trailer, cars: Layout) -> Bool {
  upper = upper_weight(cars)
  lower = lower_weight(cars)
  front = front_weight(rig, cars)
  positions_hold = every slot in 0..16 {
    if cars[slot] is some(car) {
      rig.positions[slot] is some(at) and car.weight <= at.capacity
    }
  }

  positions_hold
    and fits_under(rig, cars, rig.limits.height)
    and upper + lower <= rig.limits.payload
    and upper - lower <= rig.limits.top_heavy
    and front <= 100 * rig.limits.front
    and 100 * (upper + lower) - front <= 100 * rig.limits.rear
    and keeps_ends_down(rig, cars)
    and is_within_reach(rig, cars)
}

// Neither end's exact load is below minus the lift limit.
spec fn keeps_ends_down(rig: Trailer, cars: Layout) -> Bool {
  lift = rig.limits.lift else return true
  front = front_weight(rig, cars)
  rear = 100 * (upper_weight(cars) + lower_weight(cars)) - front
  front >= -100 * lift and rear >= -100 * lift
}

spec fn weight_at(cars: Layout, slot: Slot) -> Int { cars[slot]?.weight else 0 }

spec fn upper_weight(cars: Layout) -> Int { range_list(0, 8).sum(slot => weight_at(cars, slot)) }

spec fn lower_weight(cars: Layout) -> Int { range_list(8, 16).sum(slot => weight_at(cars, slot)) }

// In hundredths of a kilogram.
spec fn front_weight(rig: Trailer, cars: Layout) -> Int {
  range_list(0, 16).sum(slot => weight_at(cars, slot) * (rig.positions[slot]?.share else 0))
}

// The load would pass under a bridge of this height.
spec fn fits_under(rig: Trailer, cars: Layout, limit: Int) -> Bool {
  every upper in 0..8 { is_low_enough(rig, cars, upper, limit) }
}

// The upper deck is no lower than its own floor, and has to clear any car beneath it.
spec fn is_low_enough(rig: Trailer, cars: Layout, upper: Slot, limit: Int) -> Bool {
  lower = upper % 8 + 8
  roof = roof_at(rig, cars, lower)
  deck = rig.positions[upper] else return roof <= limit
  above = cars[upper]?.height else 0
  roof <= limit
    and deck.floor + above <= limit
    and (cars[lower] is none or roof + rig.gap + above <= limit)
}

spec fn roof_at(rig: Trailer, cars: Layout, lower: Slot) -> Int {
  (rig.positions[lower]?.floor else 0) + (cars[lower]?.height else 0)
}

// Each upper position can rise over every lower car that stands beneath it or in front of it. Those
// cars were all driven on and will be driven off, so this covers the moves as well as the road.
spec fn is_within_reach(rig: Trailer, cars: Layout) -> Bool {
  every upper in 0..8 {
    if rig.positions[upper] is some(deck) and deck.highest is some(highest) {
      deck.floor <= highest and lets_cars_pass(rig, cars, upper + 1, highest)
    }
  }
}

spec fn lets_cars_pass(rig: Trailer, cars: Layout, bay: Bay, setting: Int) -> Bool {
  every slot in 8..16 {
    if slot <= bay + 7 and cars[slot] is some(car) {
      floor_on_the_way(rig, slot, bay + 7) + car.height + rig.gap <= setting
    }
  }
}

// The floor that a car from `slot` is on as it goes through `through`.
spec fn floor_on_the_way(rig: Trailer, slot: Slot, through: Slot) -> Int {
  if rig.positions[through] is some(position) { return position.floor }
  if through <= slot { 0 } else { floor_on_the_way(rig, slot, through - 1) }
}

// A driver who's given this setting for a bay's upper deck, if any, can put the deck there.
pub spec fn can_be_set(rig: Trailer, bay: Bay, setting: Int?) -> Bool {
  height = setting else return true
  deck = rig.positions[bay - 1] else return false
  height >= deck.floor and (deck.highest is not some(highest) or height <= highest)
}

// ## Measuring

// In millimeters and kilograms. The loads on the two ends are each rounded up, and so is `lift`,
// which is what the cars take off an end, or 0 if they lift neither.
pub data Reading { height: Int, payload: Int, front: Int, rear: Int, top_heavy: Int, lift: Int }

pub fn read(rig: Trailer, cars: Layout) -> Reading {
  claim result.payload == upper_weight(cars) + lower_weight(cars)
  claim result.top_heavy == upper_weight(cars) - lower_weight(cars)
  claim result.front == front_weight(rig, cars).ceil_div(100)
  claim result.rear == (100 * result.payload - front_weight(rig, cars)).ceil_div(100)

  // **Travel height.** It's that of the lowest bridge that the load would pass under.
  claim fits_under(rig, cars, result.height) and not fits_under(rig, cars, result.height - 1)

  // Nothing stands above it once the upper deck is set as the driver is told.
  claim every bay in 1..=8 {
    roof_at(rig, cars, bay + 7) <= result.height
      and (deck_height(rig, cars, bay) is not some(deck)
        or deck + (cars[bay - 1]?.height else 0) <= result.height)
  }

  upper = weigh(cars, 0, bay_count)
  lower = weigh(cars, bay_count, slot_count)
  front = weigh_front(rig, cars)
  rear = 100 * (upper + lower) - front
  Reading {
    height: overall_height(rig, cars),
    payload: upper + lower,
    front: front.ceil_div(100),
    rear: rear.ceil_div(100),
    top_heavy: upper - lower,
    lift: max(-min(front, rear), 0).ceil_div(100),
  }
}

fn weigh(cars: Layout, first: Slot, end: Int) -> Int {
  require first <= end <= slot_count
  claim result == range_list(first, end).sum(slot => weight_at(cars, slot))

  var total = 0
  for slot in first..end { total += cars[slot]?.weight else 0 }
  total
}

fn weigh_front(rig: Trailer, cars: Layout) -> Int {
  claim result == front_weight(rig, cars)

  var total = 0
  for slot in 0..slot_count {
    total += (cars[slot]?.weight else 0) * (rig.positions[slot]?.share else 0)
  }

  total
}

fn overall_height(rig: Trailer, cars: Layout) -> Int {
  claim fits_under(rig, cars, result) and not fits_under(rig, cars, result - 1)

  var height = 0
  for upper in 0..bay_count {
    height = max(height, bay_height(rig, cars, slots.bay(upper)))
  }

  height
}

// How high a bay's upper deck is set for the road, or none if it has no upper position.
pub fn deck_height(rig: Trailer, cars: Layout, bay: Bay) -> Int? {
  claim (result is none) == (rig.positions[bay - 1] is none)

  // **Deck setting.** The deck can go that low, and it keeps the gap over any car beneath. It's no
  // higher than it has to be for that.
  claim if result is some(height) and rig.positions[bay - 1] is some(deck) {
    spec is_over_car = cars[bay + 7] is not none
    spec clearance = height - roof_at(rig, cars, bay + 7)
    height >= deck.floor
      and (not is_over_car or clearance >= rig.gap)
      and (height == deck.floor or (is_over_car and clearance == rig.gap))
  }

  lowest = (try rig.positions[slots.upper(bay)]).floor
  if cars[slots.lower(bay)] is none { return lowest }
  max(lowest, lower_roof(rig, cars, bay) + rig.gap)
}

// How high a bay's upper deck has to be raised for a move, or none if it can be at its lowest.
pub fn passing_height(rig: Trailer, move: Move, bay: Bay) -> Int? {
  // **Headroom.** A lower car keeps the gap in its own position, and in each that it goes through.
  claim if 8 <= move.slot <= bay + 7
      and rig.positions[bay - 1] is some(above)
      and rig.positions[bay + 7] is some(below) {
    (result else above.floor) - (below.floor + move.car.height) >= rig.gap
  }

  // It asks for just what the car needs, even where the lower deck has no position.
  claim if 8 <= move.slot <= bay + 7 and rig.positions[bay - 1] is some(above) {
    spec roof = floor_on_the_way(rig, move.slot, bay + 7) + move.car.height
    (result else above.floor) == max(roof + rig.gap, above.floor)
  } else {
    result is none
  }

  if slots.is_upper(move.slot) or bay < slots.bay(move.slot) { return none }
  deck = try rig.positions[slots.upper(bay)]

  // Where the lower deck has no position, its floor carries on from the one in front.
  var floor = 0
  for slot in move.slot..=slots.lower(bay) { floor = rig.positions[slot]?.floor else floor }

  needed = floor + move.car.height + rig.gap
  if needed > deck.floor { needed } else { none }
}

// The highest that a bay's upper deck is set for these cars: on the road, or as one goes on or off.
fn highest_setting(rig: Trailer, cars: Layout, bay: Bay) -> Int? {
  var setting = try deck_height(rig, cars, bay)
  for slot in bay_count..slot_count {
    car = cars[slot] else continue
    passing = passing_height(rig, Move { direction: :on, slot, car }, bay) else continue
    setting = max(setting, passing)
  }

  setting
}

fn lower_roof(rig: Trailer, cars: Layout, bay: Bay) -> Int {
  slot = slots.lower(bay)
  (rig.positions[slot]?.floor else 0) + (cars[slot]?.height else 0)
}

fn bay_height(rig: Trailer, cars: Layout, bay: Bay) -> Int {
  roof = lower_roof(rig, cars, bay)
  deck = deck_height(rig, cars, bay) else return roof
  max(roof, deck + (cars[slots.upper(bay)]?.height else 0))
}

// ## Checking

pub type Breach =
  | no_position(Slot)
  | capacity(slot: Slot, over: Int)
  | height(over: Int)
  | payload(over: Int)
  | front(over: Int)
  | rear(over: Int)
  | top_heavy(over: Int)
  | lift(over: Int)
  | reach(slot: Slot, over: Int)

pub fn find_breach(rig: Trailer, cars: Layout) -> Breach? {
  claim (result is none) == is_within_limits(rig, cars)

  // **Lift.** A layout that passes never shows an end's load below minus the limit.
  claim if result is none and rig.limits.lift is some(lift) {
    read(rig, cars).front >= -lift and read(rig, cars).rear >= -lift
  }

  for slot in 0..slot_count {
    car = cars[slot] else continue
    position = rig.positions[slot] else return :no_position(slot)
    if car.weight > position.capacity { return :capacity(slot, car.weight - position.capacity) }
  }

  reading = read(rig, cars)
  limits = rig.limits
  if reading.payload > limits.payload { return :payload(reading.payload - limits.payload) }
  if reading.height > limits.height { return :height(reading.height - limits.height) }
  if reading.front > limits.front { return :front(reading.front - limits.front) }
  if reading.rear > limits.rear { return :rear(reading.rear - limits.rear) }
  if reading.top_heavy > limits.top_heavy {
    return :top_heavy(reading.top_heavy - limits.top_heavy)
  }

  if limits.lift is some(limit) and reading.lift > limit { return :lift(reading.lift - limit) }
  find_overreach(rig, cars)
}

pub fn find_overreach(rig: Trailer, cars: Layout) -> Breach? {
  claim (result is none) == is_within_reach(rig, cars)

  // **Reach.** A layout that passes never shows a setting for the road that's out of reach.
  claim if result is none {
    every bay in 1..=8 { can_be_set(rig, bay, deck_height(rig, cars, bay)) }
  }

  for upper in 0..bay_count {
    highest = rig.positions[upper]?.highest else continue
    if highest_setting(rig, cars, slots.bay(upper)) is some(setting) and setting > highest {
      return :reach(upper, setting - highest)
    }
  }

  none
}

// Any car of a layout that passes can be driven on or off.
pub proof fn move_is_within_reach(rig: Trailer, cars: Layout, move: Move) {
  require find_overreach(rig, cars) is none, cars[move.slot] == move.car
  claim every bay in 1..=8 { can_be_set(rig, bay, passing_height(rig, move, bay)) }
}
