// This breaks the rule in `State.rules` on purpose, which the commands never do.
import ./samples { vin }
import ./sessions { buried_load, send }

fn is_allowed(make_edit: fn(edit State)) -> Bool {
  var before = buried_load()
  for line in ["START mon", "SCAN mon {vin(1)}", "DAMAGE mon {vin(1)} dent"] {
    _ = send(edit before, line)
  }

  var after = copy before, tx = saved_state.fake_tx("", Moment.epoch())
  make_edit(edit after)
  saved_state.run_rules(before, after, edit tx)
  tx.broken_rule is none
}

test "a damage note can be added, but not rewritten or removed" {
  note = DamageNote { remark: "chip", driver: "dan", at: Moment.epoch() }
  expect is_allowed(saved => saved.damage.put(("mon", vin(1), 1), note))
  expect not is_allowed(saved => saved.damage.put(("mon", vin(1), 0), note))
  expect not is_allowed(saved => saved.damage.remove(("mon", vin(1), 0)))
}
