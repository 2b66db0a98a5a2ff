// Values that several modules' tests share.
import ./layout { Layout }
import ./names { Name, Vin }
import ./order { Car, Order, Stop }
import ./slots { Bay, Slot }
import ./trailer { Kilograms, Limits, Millimeters, Position, Trailer }

pub fn vin(number: Int) -> Vin { "WVWZZZ1KZAW{number.zero_pad(6)}" }

// Short names for the first three VINs.
pub const a = vin(1)
pub const b = vin(2)
pub const c = vin(3)

pub fn car(number: Int, stop: Stop, height: Millimeters = 1500, weight: Kilograms = 1500) -> Car {
  Car { vin: vin(number), stop, height, weight }
}

// The dealers are d1, d2 and so on.
pub fn order_of(stops: Stop, cars: [Car]) -> Order {
  var load = Order("rig")
  load.set_route(List.filled_by(stops, index => dealer(index + 1)))
  for one in cars {
    load.add_car(one.vin, dealer(one.stop), one.height, one.weight)
  }

  load
}

pub fn dealer(stop: Int) -> Name { "d{stop}" }

pub fn slot(label: Str) -> Slot { slots.from_label(label) else panic("not a position") }

pub fn layout_of(places: [(Str, Car)]) -> Layout {
  var cars = layout.empty()
  for (label, each_car) in places { cars[slot(label)] = each_car }
  cars
}

// A trailer whose limits are far away. The front bears 80% of a car in bay 1, and 20% less for
// each bay further back.
pub fn roomy_trailer(bays: Bay, ramp: Bay?) -> Trailer {
  limits = Limits { height: 9000, payload: 90_000, front: 90_000, rear: 90_000, top_heavy: 90_000 }
  var rig = Trailer { limits, gap: 100, ramp }
  for bay in 1..=bays {
    share = 100 - 20 * bay
    rig.positions[slots.upper(bay)] = Position { floor: 2000, capacity: 9000, share }
    rig.positions[slots.lower(bay)] = Position { floor: 500, capacity: 9000, share }
  }

  rig
}

// ## Requests

// A trailer's own fields, as TRAILER takes them and SHOW TRAILER gives them.
pub fn trailer_fields(height: Int = 4200, ramp: Str = "none", top_heavy: Int = 3000) -> Text {
  "height={height} gap=100 ramp={ramp} payload=9000 front=5000 rear=6000 top-heavy={top_heavy}"
}

pub const trailer_line: Text = "TRAILER rig {trailer_fields()}"

pub fn two_car_trailer(name: Str = "rig") -> List<Text> {
  [
    "TRAILER {name} {trailer_fields(ramp: "L2", top_heavy: 2000)}",
    "POSITION {name} L1 floor=500 weight=2500 share=60",
    "POSITION {name} L2 floor=500 weight=1500 share=10",
  ]
}

// Car 1 is for the first dealer, but it's too heavy for L2, so car 2 has to go behind it.
pub fn buried_load_lines() -> List<Text> {
  two_car_trailer() + [
    "LOAD mon rig",
    "ROUTE mon ash birch",
    "CAR mon {vin(1)} ash height=1600 weight=1900",
    "CAR mon {vin(2)} birch height=1400 weight=1200",
  ]
}

pub fn three_car_trailer(name: Str = "rig") -> List<Text> {
  [
    "TRAILER {name} {trailer_fields()}",
    "POSITION {name} L1 floor=500 weight=2500 share=50",
    "POSITION {name} L2 floor=500 weight=1600 share=50",
    "POSITION {name} L3 floor=500 weight=2500 share=50",
  ]
}

pub fn three_car_load(first_dealer: Str = "ash") -> List<Text> {
  [
    "LOAD mon rig",
    "ROUTE mon {first_dealer} birch cedar",
    "CAR mon {vin(1)} {first_dealer} height=1500 weight=2000",
    "CAR mon {vin(2)} birch height=1500 weight=1500",
    "CAR mon {vin(3)} cedar height=1500 weight=1500",
  ]
}

// These ride with car 3 on L1, car 2 on L2 and car 1 on L3. Car 1 is too heavy for L2.
pub fn three_car_lines() -> List<Text> { three_car_trailer() + three_car_load() }

// A second load, "tue", whose cars are for elm and fit any position of those trailers.
pub fn tue_lines(cars: [Vin], rig: Str = "rig") -> List<Text> {
  var lines: List<Text> = ["LOAD tue {rig}", "ROUTE tue elm"]
  for one in cars { lines.push("CAR tue {one} elm height=1500 weight=1500") }
  lines
}

pub fn planned_tue_lines(cars: [Vin], rig: Str = "rig") -> List<Text> {
  tue_lines(cars, rig) + ["PLAN tue"]
}

// The command that a reply prompts for.
pub fn prompted(reply: Str) -> Text {
  command = reply.lines().last()?.strip_prefix("OK ") else panic("not a prompt: {reply}")
  command.cut_text(" -- ").0
}
