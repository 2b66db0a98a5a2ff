// A transporter, as the dispatcher describes it.

pub const max_millimeters = 10_000
pub const max_kilograms = 100_000

pub type Millimeters = Int where 0 <= it <= max_millimeters
pub type Kilograms = Int where 0 <= it <= max_kilograms

// The weights are of the cars alone, without the trailer's own.
pub data Limits {
  height: Millimeters,  // from the road to the top of the load
  payload: Kilograms,
  front: Kilograms,      // on the kingpin or the front axle
  rear: Kilograms,       // on the rear axles
  top_heavy: Kilograms,  // how much more the upper deck may carry than the lower
}

pub data Trailer {
  limits: Limits,
  gap: Millimeters,  // from a lower car's roof to the floor of the deck above it
}
