// Keeps memory free for the trips that are under way. A full store can refuse a driver's step, even
// with `allow_when_full`, so everything else that adds data is refused before it gets that far.
import server/config
import ./protocol { Request }
import ./replies { Rejection }

// A trip's row grows as its cars are inspected and loaded. This is enough for 1,000 full trucks.
const bytes_for_steps = 4 << 20

// A trip's extras are its damage notes, reopenings and changes. New work stops this much sooner
// than they do, which leaves room for thousands of them.
const bytes_for_extras = 4 << 20

// This many connections can be waiting to sign in however full the server is, so they have room of
// their own. Any more are cut off a little before new work is refused.
pub const strangers_allowed_for = 100
const bytes_for_strangers = strangers_allowed_for * (12 << 10)
const bytes_of_warning = 2 << 20

const spare_for_extras = bytes_for_steps + bytes_for_strangers
const spare_for_new_work = spare_for_extras + bytes_for_extras

pub fn is_short() -> Bool {
  not config.has_memory_for_growth(spare_for_new_work + bytes_of_warning)
}

pub fn check(request: Request) {
  if spare_bytes_needed(request) is some(bytes) and not config.has_memory_for_growth(bytes) {
    fail Rejection(:full, "the server is short of memory, so old loads have to be removed")
  }
}

// It's none for a request that has to work however full the server is.
fn spare_bytes_needed(request: Request) -> Int? {
  match request {
    :query(_) | :drive(:confirm(_, _) | :unscan(_, _)) => none
    :dispatch(:abandon(_) | :remove_load(_) | :remove_trailer(_)) => none
    :dispatch(:remove_car(_, _) | :set_position(_, _, none)) => none
    :drive(:note_damage(_, _, _) | :reopen(_, _)) | :change(_, _) => spare_for_extras
    :dispatch(_) | :plan(_) | :drive(:start(_)) => spare_for_new_work
  }
}
