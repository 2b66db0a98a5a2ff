// The places that a trailer can have. Each deck has eight bays, counted from the front, and an
// upper bay is directly over the lower one with the same number.

pub const bay_count = 8
pub const slot_count = 2 * bay_count

pub type Bay = Int where 1 <= it <= bay_count

// U1 to U8 and then L1 to L8, which is the order that they're loaded in.
pub type Slot = Int where 0 <= it < slot_count

pub fn is_upper(slot: Slot) -> Bool { slot < bay_count }

pub fn bay(slot: Slot) -> Bay { slot % bay_count + 1 }

pub fn upper(number: Bay) -> Slot { number - 1 }

pub fn lower(number: Bay) -> Slot { bay_count + number - 1 }

pub fn label(slot: Slot) -> Text { "{if is_upper(slot) { "U" } else { "L" }}{bay(slot)}" }

pub fn from_label(word: Str) -> Slot? {
  for slot in 0..slot_count {
    if label(slot).equals_no_case_ascii(word) { return slot }
  }

  none
}

expect label(upper(1)) == "U1" and label(lower(8)) == "L8"
expect from_label("l3") == lower(3) and from_label("U9") is none
