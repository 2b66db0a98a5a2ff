// A transporter, as the dispatcher describes it.
import ./slots { Bay, Slot, slot_count }

pub const max_millimeters = 10_000
pub const max_kilograms = 100_000
pub const min_share = -100
pub const max_share = 200

pub type Millimeters = Int where 0 <= it <= max_millimeters
pub type Kilograms = Int where 0 <= it <= max_kilograms

// The weights are of the cars alone, without the trailer's own.
pub data Limits {
  height: Millimeters,  // from the road to the top of the load
  payload: Kilograms,
  front: Kilograms,         // on the kingpin or the front axle
  rear: Kilograms,          // on the rear axles
  top_heavy: Kilograms,     // how much more the upper deck may carry than the lower
  lift: Kilograms? = none,  // how much the cars may take off either end, if there's a limit
}

// The percentage of a car's weight that the front of the trailer bears, with the rest on the rear.
// It's negative behind the rear axles, where a car lifts the front, so delivering that car adds to
// the front's load.
pub type Share = Int where min_share <= it <= max_share

pub data Position {
  floor: Millimeters,  // above the road, with the deck as low as it goes
  capacity: Kilograms,
  share: Share,
  highest: Millimeters? = none,  // how high an upper floor can be set, if there's a limit
}

pub data Trailer {
  limits: Limits,
  gap: Millimeters,  // from a lower car's roof to the floor of the deck above it
  // The upper deck's ramp comes down on the lower deck from this bay back. It's none if the upper
  // deck can be reached without crossing the lower.
  ramp: Bay?,
  positions: [Position?; slot_count] = [none; slot_count],
}

// Whether a car has to pass through `other` on its way between `slot` and the ground.
pub fn Trailer.is_behind(self, slot: Slot, other: Slot) -> Bool {
  if slots.is_upper(slot) == slots.is_upper(other) { return slots.bay(other) > slots.bay(slot) }
  slots.is_upper(slot) and @ramp is some(first) and slots.bay(other) >= first
}
