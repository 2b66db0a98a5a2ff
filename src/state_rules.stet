// The rules that every save has to follow. Nothing is saved if one is broken, and each
// `proved require` says that no command could break it, including any that's added later.
part of state

pub State is saved_state.Stored {
  fn rules(before: State, after: State, edit tx: saved_state.Tx) {
    notes_are_kept = after.damage.all_changes(
      before.damage,
      (key, old_note, _) => old_note is none or not after.loads.has(key.0),
    )
    kept_notes =
      tx.keeps_rule("a damage note is never changed, and lasts as long as its load", notes_are_kept)
    proved require kept_notes

    notes_are_timely = after.damage.all_changes(before.damage, (key, old_note, _) => {
      old_note is not none
        or (before.loads.get(key.0) is some(:started(current))
          and current.prompt() is :inspect(car)
          and car.vin == key.1)
    })

    kept_timely_notes =
      tx.keeps_rule("damage is noted only during its car's inspection", notes_are_timely)
    proved require kept_timely_notes

    // Otherwise a later load with the same name would inherit them.
    no_notes_are_left = after.loads.all_changes(
      before.loads,
      (name, _, new_row) => new_row is not none or after.damage.count_under(name) == 0,
    )
    kept_none_left = tx.keeps_rule("a load's damage notes are removed with it", no_notes_are_left)
    proved require kept_none_left

    starts_are_fresh = after.loads.all_changes(
      before.loads,
      (_, old_row, new_row) => keeps_start_rule(old_row, new_row, after),
    )
    kept_starts =
      tx.keeps_rule("a trip starts empty, on the trailer's current description", starts_are_fresh)
    proved require kept_starts

    trips_go_by_steps = after.loads.all_changes(
      before.loads,
      (_, old_row, new_row) => keeps_step_rule(old_row, new_row),
    )
    kept_steps = tx.keeps_rule(
      "a trip changes only by a step, taking one back, a dispatcher's change or being abandoned",
      trips_go_by_steps,
    )
    proved require kept_steps

    moves_are_undisturbed = after.loads.all_changes(
      before.loads,
      (_, old_row, new_row) => keeps_moving_rule(old_row, new_row),
    )
    kept_moves = tx.keeps_rule("a plan stays while a car is being moved", moves_are_undisturbed)
    proved require kept_moves

    trips_resume_safely = after.loads.all_changes(
      before.loads,
      (_, old_row, new_row) => keeps_resuming_rule(old_row, new_row, after),
    )
    kept_resumptions =
      tx.keeps_rule("a trip resumes on the trailer's current description", trips_resume_safely)
    proved require kept_resumptions

    // These three together keep a delivered load shut once a later trip has started.
    deliveries_are_real = after.delivered_trailers.all_changes(
      before.delivered_trailers,
      (_, _, load) => load is not some(name) or delivers(before, after, name),
    )
      and after.delivered_cars.all_changes(
        before.delivered_cars,
        (_, _, load) => load is not some(name) or delivers(before, after, name),
      )
    kept_deliveries = tx.keeps_rule("a delivery is recorded only as it's made", deliveries_are_real)
    proved require kept_deliveries

    starts_supersede = after.loads.all_changes(
      before.loads,
      (_, old_row, new_row) => keeps_superseding_rule(old_row, new_row, after),
    )
    kept_superseding =
      tx.keeps_rule("a start supersedes its trailer's and its cars' deliveries", starts_supersede)
    proved require kept_superseding

    only_latest_resume = after.loads.all_changes(
      before.loads,
      (name, old_row, new_row) => keeps_latest_rule(name, old_row, new_row, before),
    )
    kept_latest = tx.keeps_rule("a delivery that's superseded isn't reopened", only_latest_resume)
    proved require kept_latest

    trailers_are_free = after.trailers.all_changes(
      before.trailers,
      (name, _, _) => after.loads.count_by(it => it.trailer_in_use, name) == 0,
    )
    kept_trailers =
      tx.keeps_rule("a trailer isn't changed or removed during a trip", trailers_are_free)
    proved require kept_trailers

    // These are about the rows that didn't change too, so they're proved and never run.
    if not tx.skips_proof {
      proved require if before.trips_match_trailers() { after.trips_match_trailers() }
      proved require if before.shares_no_trailer() { after.shares_no_trailer() }
      proved require if before.shares_no_car() { after.shares_no_car() }
    }
  }
}

pub proof fn a_new_state_is_valid() {
  claim new().trips_match_trailers() and new().shares_no_trailer() and new().shares_no_car()
}

// Every trip that's under way was planned for its trailer as that's now described.
spec fn State.trips_match_trailers(self) -> Bool {
  every name: Name {
    if @loads.row(name) is some(:started(current)) and not current.is_finished() {
      @trailers.row(current.plan.order.trailer) == current.plan.rig
    }
  }
}

spec fn State.shares_no_trailer(self) -> Bool {
  every a: Name {
    every b: Name {
      every rig: Name {
        if @loads.row(a) is some(one)
            and @loads.row(b) is some(other)
            and one.uses_trailer(rig)
            and other.uses_trailer(rig) {
          a == b
        }
      }
    }
  }
}

spec fn State.shares_no_car(self) -> Bool {
  every a: Name {
    every b: Name {
      every vin: Vin {
        if @loads.row(a) is some(one)
            and @loads.row(b) is some(other)
            and one.holds_car(vin)
            and other.holds_car(vin) {
          a == b
        }
      }
    }
  }
}

// A load gets its trip only from the plan that was saved for it, with no step taken yet.
fn keeps_start_rule(old_row: Load?, new_row: Load?, after: State) -> Bool {
  match (old_row, new_row) {
    (some(:started(_) | :abandoned(_)), _) | (_, none | some(:draft(_) | :planned(_))) => true
    (some(:planned(proposal)), some(:started(begun))) =>
      begun == Trip(proposal) and after.trailers.get(proposal.order.trailer) == proposal.rig
    else => false
  }
}

// Once the driver has been told to move a car, only the driver knows where it is.
fn keeps_moving_rule(old_row: Load?, new_row: Load?) -> Bool {
  match (old_row, new_row) {
    (some(:started(was)), some(:started(now))) if now.plan != was.plan =>
      was.prompt() is not :drive(_)
    else => true
  }
}

// A delivered load is under way again only on the trailer that it was planned for.
fn keeps_resuming_rule(old_row: Load?, new_row: Load?, after: State) -> Bool {
  match (old_row, new_row) {
    (some(:started(was)), some(:started(now))) if was.is_finished() =>
      after.trailers.get(now.plan.order.trailer) == now.plan.rig
    else => true
  }
}

fn delivers(before: State, after: State, name: Name) -> Bool {
  before.loads.get(name) is some(:started(was))
    and after.loads.get(name) is some(:started(now))
    and now.is_finished()
    and not was.is_finished()
}

fn keeps_superseding_rule(old_row: Load?, new_row: Load?, after: State) -> Bool {
  match (old_row, new_row) {
    (some(:planned(_)), some(:started(begun))) => not after.delivered_trailers.has(
      begun.plan.order.trailer
    ) and begun.plan.order.cars.all(car => not after.delivered_cars.has(car.vin))
    else => true
  }
}

fn keeps_latest_rule(name: Name, old_row: Load?, new_row: Load?, before: State) -> Bool {
  match (old_row, new_row) {
    (some(:started(was)), some(_)) if was.is_finished() => before.delivered_trailers.get(
      was.plan.order.trailer
    ) == name and was.plan.order.cars.all(car => before.delivered_cars.get(car.vin) == name)
    else => true
  }
}

// A trip that's under way takes one step or takes one back, is changed, or is abandoned as it
// stands. One that has ended can only be removed, or reopened if it was delivered.
fn keeps_step_rule(old_row: Load?, new_row: Load?) -> Bool {
  match (old_row, new_row) {
    (none | some(:draft(_) | :planned(_)), _) | (some(:abandoned(_)), none) => true
    (some(:started(was)), some(:started(now))) => now.is_one_step_after(was)
      or now.is_a_reopening_of(was)
      or now.is_an_unscan_of(was)
      or (now.is_a_change_of(was) and not was.is_finished())
    (some(:started(was)), some(:abandoned(now))) => now == was and not was.is_finished()
    (some(:started(was)), none) => was.is_finished()
    else => false
  }
}
