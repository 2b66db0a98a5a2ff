// Loads that come and go at random, and share a few names, trailers and cars.
import random
import ./samples { vin }
import ./sessions { accept, obey_until, send }
import ./state { State }

const load_names: List<Text> = ["mon", "tue", "wed", "thu"]
const rigs: List<Text> = ["rig", "van", "semi"]
const car_count = 6

// What someone who has watched every command knows of a load.
data Watched {
  rig: Text,
  cars: List<Text> = [],
  stage: Stage = :entered,
  has_later_trip: Bool = false,
}

type Stage = entered | under_way | delivered | abandoned
type Fleet { saved: State, loads: Map<Text, Watched> = Map() }

fn Fleet.accepts(edit self, line: Str) -> Bool { not send(edit @saved, line).starts_with("ERR") }

fn Fleet.enter(edit self, name: Text, rig: Text, cars: [Text]) {
  expect @accepts("LOAD {name} {rig}") and @accepts("ROUTE {name} ash")
  var load = Watched { rig }
  for car in cars {
    if @accepts("CAR {name} {car} ash height=1500 weight=1500") { load.cars.push(car) }
  }

  _ = @accepts("PLAN {name}")
  @loads[name] = load
}

fn Fleet.start(edit self, name: Text, load: Watched) -> Bool {
  if not @accepts("START {name}") { return false }
  for other in @loads.keys() {
    edit earlier = @loads.get(other) else panic("it's a key")
    is_shared = earlier.rig == load.rig or earlier.cars.any(car => load.cars.has(car))
    if earlier.stage is :delivered and is_shared { earlier.has_later_trip = true }
  }

  true
}

// Tries to take one load a stage further, or back.
fn Fleet.act(edit self, edit rng: random.Rng) {
  name = load_names[rng.below(load_names.size)]
  if not @loads.has(name) {
    cars = List.filled_by(rng.between(1, 3), _ => "{vin(rng.below(car_count))}")
    return @enter(name, rigs[rng.below(rigs.size)], cars)
  }

  var load = @loads.get(name) else panic("it was entered")
  match (load.stage, rng.below(6)) {
    (:entered, 0..=3) => if @start(name, load) { load.stage = :under_way }
    (:under_way, 0 | 1) => if @accepts("LEAVE {name} {load.cars[0]}") { _ = load.cars.remove(0) }
    (:under_way, 2) => {
      expect @accepts("ABANDON {name} EMPTIED")
      load.stage = :abandoned
    }
    (:under_way, _) => {
      obey_until(edit @saved, "DONE", name)
      load.stage = :delivered
    }
    (:delivered, 0..=3) => if @accepts("REOPEN {name} ash") { load.stage = :under_way }
    else => {
      expect @accepts("REMOVE LOAD {name}")
      _ = @loads.swap_remove(name)
      return
    }
  }

  @loads[name] = load
}

fn Fleet.is_in_open_load(self, car: Text) -> Bool {
  @loads.any((_, load) => load.stage is :entered | :under_way and load.cars.has(car))
}

test "a delivered load reopens just when no later trip has started, and its cars are free" {
  var rng = random.new(each(0..25)), fleet = Fleet { saved: state.new() }
  for rig in rigs { accept(edit fleet.saved, samples.three_car_trailer(rig)) }
  for _ in 0..80 {
    fleet.act(edit rng)
    for name, load in fleet.loads {
      if load.stage is not :delivered { continue }
      is_refused = load.has_later_trip or load.cars.any(car => fleet.is_in_open_load(car))
      var trial = copy fleet.saved
      expect send(edit trial, "REOPEN {name} ash")
        .starts_with(if is_refused { "ERR conflict" } else { "OK CLOSE" })
    }
  }
}
