// The rules that every save has to follow. Each has a function below, in the same order, which is
// given the State before and after the save, and looks at just the rows that differ.
//
// Nothing is saved if a rule is broken, and its `proved require` says that no command could break
// it, including any that's added later. Each rule has its own, so that a failed proof names it.
part of state

pub State is saved_state.Stored {
  fn rules(before: State, after: State, edit tx: saved_state.Tx) {
    var is_kept = tx.keeps_rule("notes are kept", notes_are_kept(before, after))
    proved require is_kept
    is_kept = tx.keeps_rule("notes are timely", notes_are_timely(before, after))
    proved require is_kept
    is_kept = tx.keeps_rule("notes go with load", notes_go_with_load(before, after))
    proved require is_kept

    is_kept = tx.keeps_rule("trips start fresh", trips_start_fresh(before, after))
    proved require is_kept
    is_kept = tx.keeps_rule("trips go by steps", trips_go_by_steps(before, after))
    proved require is_kept
    is_kept = tx.keeps_rule("moves keep plan", moves_keep_plan(before, after))
    proved require is_kept
    is_kept = tx.keeps_rule("trips resume as planned", trips_resume_as_planned(before, after))
    proved require is_kept

    is_kept = tx.keeps_rule("marks follow delivery", marks_follow_delivery(before, after))
    proved require is_kept
    is_kept = tx.keeps_rule("starts erase marks", starts_erase_marks(before, after))
    proved require is_kept
    is_kept = tx.keeps_rule("reopenings need marks", reopenings_need_marks(before, after))
    proved require is_kept

    is_kept = tx.keeps_rule("trailers in use stay", trailers_in_use_stay(before, after))
    proved require is_kept

    // These are about the rows that stay the same too, so they're proved and never run.
    if not tx.skips_proof {
      proved require if before.trips_match_trailers() { after.trips_match_trailers() }
      proved require if before.shares_no_trailer() { after.shares_no_trailer() }
      proved require if before.shares_no_car() { after.shares_no_car() }
    }
  }
}

// ## Damage notes

// A damage note is never altered, and lasts as long as its load.
fn notes_are_kept(before: State, after: State) -> Bool {
  after.damage.all_changes(before.damage, (key, old_note, _) => {
    (load, _, _) = key
    old_note is none or not after.loads.has(load)
  })
}

// Damage is noted only during its car's inspection.
fn notes_are_timely(before: State, after: State) -> Bool {
  after.damage.all_changes(before.damage, (key, old_note, _) => {
    if old_note is not none { return true }
    (load, vin, _) = key
    before.loads.get(load) is some(:started(current))
      and current.prompt() is :inspect(car)
      and car.vin == vin
  })
}

// A load's notes are removed with it, or a later load with the same name would inherit them.
fn notes_go_with_load(before: State, after: State) -> Bool {
  after.loads.all_changes(before.loads, (name, _, new_row) => {
    new_row is not none or after.damage.count_under(name) == 0
  })
}

// ## Trips

// A load gets its trip only from the plan that was saved for it, with no step taken yet, and on
// the trailer's current description.
fn trips_start_fresh(before: State, after: State) -> Bool {
  after.loads.all_changes(before.loads, (_, old_row, new_row) => match (old_row, new_row) {
    (some(:started(_) | :abandoned(_)), _) | (_, none | some(:draft(_) | :planned(_))) => true
    (some(:planned(proposal)), some(:started(begun))) =>
      begun == Trip(proposal) and after.has_trailer_for(proposal)
    else => false
  })
}

// A trip that's under way takes one step or takes one back, is changed, or is abandoned as it
// stands. One that has ended can only be removed, or reopened if it was delivered.
fn trips_go_by_steps(before: State, after: State) -> Bool {
  after.loads.all_changes(before.loads, (_, old_row, new_row) => match (old_row, new_row) {
    (none | some(:draft(_) | :planned(_)), _) | (some(:abandoned(_)), none) => true
    (some(:started(was)), some(:started(now))) => now.is_one_step_after(was)
      or now.is_a_reopening_of(was)
      or now.is_an_unscan_of(was)
      or (now.is_a_change_of(was) and not was.is_finished())
    (some(:started(was)), some(:abandoned(now))) => now == was and not was.is_finished()
    (some(:started(was)), none) => was.is_finished()
    else => false
  })
}

// A plan stays once the driver has been told to move a car, since only the driver knows where it
// is.
fn moves_keep_plan(before: State, after: State) -> Bool {
  after.loads.all_changes(before.loads, (_, old_row, new_row) => {
    (some(:started(was)), some(:started(now))) = (old_row, new_row) else return true
    now.plan == was.plan or was.prompt() is not :drive(_)
  })
}

// A delivered load is under way again only on the trailer that it was planned for.
fn trips_resume_as_planned(before: State, after: State) -> Bool {
  after.loads.all_changes(before.loads, (_, old_row, new_row) => {
    (some(:started(was)), some(:started(now))) = (old_row, new_row) else return true
    not was.is_finished() or after.has_trailer_for(now.plan)
  })
}

fn State.has_trailer_for(self, planned: Plan) -> Bool {
  @trailers.get(planned.order.trailer) == planned.rig
}

// ## Marks
// marks.stet explains how these keep a delivered load shut once a later trip has started.

// A trailer or a car is marked with a load only as that's delivered.
fn marks_follow_delivery(before: State, after: State) -> Bool {
  on_trailers = after.trailer_marks.all_changes(before.trailer_marks, (_, _, mark) => {
    mark is not some(load) or delivers(before, after, load)
  })

  on_cars = after.car_marks.all_changes(before.car_marks, (_, _, mark) => {
    mark is not some(load) or delivers(before, after, load)
  })

  on_trailers and on_cars
}

fn delivers(before: State, after: State, name: Name) -> Bool {
  before.loads.get(name) is some(:started(was))
    and after.loads.get(name) is some(:started(now))
    and now.is_finished()
    and not was.is_finished()
}

// Once a trip has started, its trailer and its cars have no marks.
fn starts_erase_marks(before: State, after: State) -> Bool {
  after.loads.all_changes(before.loads, (_, old_row, new_row) => {
    (some(:planned(_)), some(:started(begun))) = (old_row, new_row) else return true
    order = begun.plan.order
    not after.trailer_marks.has(order.trailer)
      and order.cars.all(car => not after.car_marks.has(car.vin))
  })
}

// A delivered load is altered only if its trailer and all of its cars still have its mark.
fn reopenings_need_marks(before: State, after: State) -> Bool {
  after.loads.all_changes(before.loads, (name, old_row, new_row) => {
    (some(:started(was)), some(_)) = (old_row, new_row) else return true
    if not was.is_finished() { return true }
    order = was.plan.order
    before.trailer_marks.get(order.trailer) == name
      and order.cars.all(car => before.car_marks.get(car.vin) == name)
  })
}

// ## Trailers

// A trailer isn't edited or removed during a trip.
fn trailers_in_use_stay(before: State, after: State) -> Bool {
  after.trailers.all_changes(before.trailers, (name, _, _) => {
    after.loads.count_by(it => it.trailer_in_use, name) == 0
  })
}

// ## The whole State

pub proof fn a_new_state_is_valid() {
  claim new().trips_match_trailers() and new().shares_no_trailer() and new().shares_no_car()
}

// Every trip that's under way was planned for its trailer as that's now described.
spec fn State.trips_match_trailers(self) -> Bool {
  every name: Name {
    if @loads.row(name) is some(:started(current)) and not current.is_finished() {
      @trailers.row(current.plan.order.trailer) == current.plan.rig
    }
  }
}

spec fn State.shares_no_trailer(self) -> Bool {
  every a: Name {
    every b: Name {
      every rig: Name {
        if @loads.row(a) is some(one)
            and @loads.row(b) is some(other)
            and one.uses_trailer(rig)
            and other.uses_trailer(rig) {
          a == b
        }
      }
    }
  }
}

spec fn State.shares_no_car(self) -> Bool {
  every a: Name {
    every b: Name {
      every vin: Vin {
        if @loads.row(a) is some(one)
            and @loads.row(b) is some(other)
            and one.holds_car(vin)
            and other.holds_car(vin) {
          a == b
        }
      }
    }
  }
}
