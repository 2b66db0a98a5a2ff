// The rules that every change has to follow. Nothing is saved if one is broken, and each
// `proved require` says that no command could break it, including any that's added later.
part of state

pub State is saved_state.Stored {
  fn rules(before: State, after: State, edit tx: saved_state.Tx) {
    notes_are_kept = after.damage.all_changes(
      before.damage,
      (key, old_note, _) => old_note is none or not after.loads.has(key.0),
    )
    kept_notes =
      tx.keeps_rule("a damage note is never changed, and lasts as long as its load", notes_are_kept)
    proved require kept_notes

    starts_are_fresh = after.loads.all_changes(
      before.loads,
      (_, old_row, new_row) => keeps_start_rule(old_row, new_row, after),
    )
    kept_starts =
      tx.keeps_rule("a trip starts empty, on the trailer's current description", starts_are_fresh)
    proved require kept_starts

    trips_go_by_steps = after.loads.all_changes(
      before.loads,
      (_, old_row, new_row) => keeps_step_rule(old_row, new_row),
    )
    kept_steps =
      tx.keeps_rule("a trip changes only by one step or by being abandoned", trips_go_by_steps)
    proved require kept_steps
  }
}

// A load gets its trip only from the plan that was saved for it, with no step taken yet.
fn keeps_start_rule(old_row: Load?, new_row: Load?, after: State) -> Bool {
  match (old_row, new_row) {
    (some(:started(_) | :abandoned(_)), _) | (_, none | some(:draft(_) | :planned(_))) => true
    (some(:planned(proposal)), some(:started(begun))) =>
      begun == Trip(proposal) and after.trailers.get(proposal.order.trailer) == proposal.rig
    else => false
  }
}

// A trip that's under way takes one step or is abandoned as it stands. One that has ended can only
// be removed.
fn keeps_step_rule(old_row: Load?, new_row: Load?) -> Bool {
  match (old_row, new_row) {
    (none | some(:draft(_) | :planned(_)), _) | (some(:abandoned(_)), none) => true
    (some(:started(was)), some(:started(now))) => now.is_one_step_after(was)
    (some(:started(was)), some(:abandoned(now))) => now == was and not was.is_finished()
    (some(:started(was)), none) => was.is_finished()
    else => false
  }
}
