// Goes through the layouts that bury no car, by backtracking. Under tight limits so few of them are
// legal that annealing can miss them all. The last dealer's cars are placed first, so each dealer's
// cars complete one leg's layout, which is checked before any more are added.
part of planner

// That's under a second's work.
const max_partial_layouts = 1_000_000

fn Search.find_unburied_legs(self) -> List<Sketch>? {
  // Tall cars have the fewest places, so trying them early finds dead ends sooner.
  cars = @riders.sorted_by(i => (-@cargo[i].stop, -@cargo[i].height))
  var sketch: Sketch = [vacant; slot_count], tries_left = max_partial_layouts
  if @place_all(cars, edit sketch, edit tries_left) { @staying_put(sketch) } else { none }
}

// If this returns false, the sketch is as it was.
fn Search.place_all(self, cars: [Int], edit sketch: Sketch, edit tries_left: Int) -> Bool {
  decreases cars.size

  next = cars.first() else return true
  if tries_left == 0 { return false }
  tries_left -= 1

  // The cars for the first few stops need as many places between them as there are cars.
  blocked_until = @latest_stops_behind(sketch)
  var places: u16 = 0
  for at, car in reverse cars {
    for slot in @usable {
      if @can_place(car, slot, sketch, blocked_until) { places |= u16(1) << slot }
    }

    if places.count_ones() < cars.size - at { return false }
  }

  completes_leg = cars.size == 1 or @cargo[cars[1]].stop != @cargo[next].stop
  for slot in @usable {
    if not @can_place(next, slot, sketch, blocked_until) { continue }
    sketch[slot] = next
    is_legal = not completes_leg or @excess(sketch) == 0
    if is_legal and @place_all(cars[1..], edit sketch, edit tries_left) { return true }
    sketch[slot] = vacant
  }

  false
}

type StopBySlot = [Int; slot_count]

fn Search.can_place(self, car: Int, slot: Slot, sketch: Sketch, blocked_until: StopBySlot) -> Bool {
  if sketch[slot] != vacant or blocked_until[slot] > @cargo[car].stop { return false }
  upper = slot % bay_count
  (above, below) = if slot == upper {
    (car, sketch[upper + bay_count])
  } else {
    (sketch[upper], car)
  }

  @bay_excess(upper, @cargo[above], @cargo[below]) == 0
}

// For each position, the last stop of any car that's in it or between it and the ground.
fn Search.latest_stops_behind(self, sketch: Sketch) -> StopBySlot {
  var stops: StopBySlot = [0; slot_count], latest = 0
  for slot in reverse 0..slot_count {
    if slot == slots.upper(bay_count) {
      latest = @rig.ramp.map(bay => stops[slots.lower(bay)]) else 0
    }

    latest = max(latest, @cargo[sketch[slot]].stop)
    stops[slot] = latest
  }

  stops
}
