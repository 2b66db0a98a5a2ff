// Goes through the layouts that bury no car, by backtracking. Under tight limits so few of them are
// legal that annealing can miss them all. The last dealer's cars are placed first, so each dealer's
// cars complete one leg's layout, which is checked before any more are added.
//
// If cars are already aboard, it does that for each choice of those that stay on, the most first.
part of planner

// That's under a second's work.
const max_partial_layouts = 1_000_000

// Only looks for legs with fewer temporary unloads than `to_beat`, all at the first stop.
fn Search.find_unburied_legs(self, to_beat: Int) -> List<Sketch>? {
  cars = @riders_in_placing_order()
  var sketch: Sketch = [vacant; slot_count], tries_left = max_partial_layouts
  for kept in @ways_to_unload() {
    if @unloads(0, @aboard, kept) >= to_beat { break }
    if @place_all(cars, @places_around(kept), edit sketch, edit tries_left) {
      return @staying_put(sketch)
    }
  }

  none
}

// For an empty trailer, legs that use only the lower deck and bury no car, or `found` if there are
// none. Eight positions have under 70,000 partial layouts, so this search never gives up.
fn Search.preferring_lower_deck(self, take found: List<Sketch>) -> List<Sketch> {
  is_below = found[0][..bay_count].all(occupant => occupant == vacant)
  if is_below and @score(found) == (Score { unloads: 0, excess: 0 }) { return found }

  var sketch: Sketch = [vacant; slot_count], tries_left = max_partial_layouts
  var places = @places_around(sketch)
  for edit allowed in places { allowed[..bay_count].fill(false) }
  fits = @place_all(@riders_in_placing_order(), places, edit sketch, edit tries_left)
  if fits { @staying_put(sketch) } else { found }
}

// Tall cars have the fewest places, so trying them early finds dead ends sooner.
fn Search.riders_in_placing_order(self) -> List<Int> {
  @riders.sorted_by(i => (-@cargo[i].stop, -@cargo[i].height))
}

// What may be left aboard once each deck has been cleared from some bay back, cheapest first. No
// car that's left is in the way of one that came off, or is for this stop, or is buried.
fn Search.ways_to_unload(self) -> List<Sketch> {
  var ways = List<Sketch>()
  for upper_end in 0..=bay_count {
    for lower_end in bay_count..=slot_count {
      var kept = @aboard
      kept[upper_end..bay_count].fill(vacant)
      kept[lower_end..].fill(vacant)
      blocked_until = @latest_stops_behind(kept)
      is_tidy = @usable.all(slot => match (@aboard[slot] == vacant, kept[slot] == vacant) {
        (true, _) => true
        (_, true) => blocked_until[slot] == 0
        else => @cargo[kept[slot]].stop >= max(blocked_until[slot], 1)
      })

      if is_tidy { ways.push_unique(kept) }
    }
  }

  ways.sorted_by(kept => @unloads(0, @aboard, kept))
}

// For each car, the positions that it may have.
type Places = [[Bool; slot_count]; slot_count]

// A car that stays on keeps its position, and the others can go wherever the way is clear.
fn Search.places_around(self, kept: Sketch) -> Places {
  blocked_until = @latest_stops_behind(kept)
  var places: Places = [[false; slot_count]; slot_count]
  for car in @riders {
    for slot in @usable {
      places[car][slot] = if kept.has(car) { kept[slot] == car } else { blocked_until[slot] == 0 }
    }
  }

  places
}

// If this returns false, the sketch is as it was.
fn Search.place_all(
  self,
  cars: [Int],
  allowed: Places,
  edit sketch: Sketch,
  edit tries_left: Int,
) -> Bool {
  decreases cars.size

  next = cars.first() else return true
  if tries_left == 0 { return false }
  tries_left -= 1

  // The cars for the first few stops need as many places between them as there are cars.
  blocked_until = @latest_stops_behind(sketch)
  var places: u16 = 0
  for at, car in reverse cars {
    for slot in @usable {
      if allowed[car][slot] and @can_place(car, slot, sketch, blocked_until) {
        places |= u16(1) << slot
      }
    }

    if places.count_ones() < cars.size - at { return false }
  }

  completes_leg = cars.size == 1 or @cargo[cars[1]].stop != @cargo[next].stop
  for slot in @usable {
    if not (allowed[next][slot] and @can_place(next, slot, sketch, blocked_until)) { continue }
    sketch[slot] = next
    is_legal = not completes_leg or @excess(sketch) == 0
    if is_legal and @place_all(cars[1..], allowed, edit sketch, edit tries_left) { return true }
    sketch[slot] = vacant
  }

  false
}

type StopBySlot = [Int; slot_count]

fn Search.can_place(self, car: Int, slot: Slot, sketch: Sketch, blocked_until: StopBySlot) -> Bool {
  if sketch[slot] != vacant or blocked_until[slot] > @cargo[car].stop { return false }

  // These are the two positions of the slot's bay.
  upper = slot % bay_count
  lower = upper + bay_count
  (above, below) = if slot == upper { (car, sketch[lower]) } else { (sketch[upper], car) }
  @bay_excess(upper, lower, @cargo[above], @cargo[below]) == 0
}

// For each position, the last stop of any car that's in it or between it and the ground.
fn Search.latest_stops_behind(self, sketch: Sketch) -> StopBySlot {
  var stops: StopBySlot = [0; slot_count], latest = 0
  for slot in reverse 0..slot_count {
    if slot == slots.upper(bay_count) {
      latest = @rig.ramp.map(bay => stops[slots.lower(bay)]) else 0
    }

    latest = max(latest, @cargo[sketch[slot]].stop)
    stops[slot] = latest
  }

  stops
}
