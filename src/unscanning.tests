// UNSCAN, as a driver and a dispatcher see it.
import ./dispatch
import ./replies { Rejection }
import ./samples { a, b, c, vin }
import ./sessions { accept, change, obey_until, refusal, send, started, three_cars_after }

test "a car that's refused on the trailer is strapped again before the stop closes" {
  var saved = three_cars_after("ARRIVE mon ash")
  accept(edit saved, ["SCAN mon {a}"])
  plan = send(edit saved, "SHOW PLAN mon")
  expect send(edit saved, "UNSCAN mon {a}") == "OK STRAP mon L3 front-left -- fasten that strap"
  expect refusal(edit saved, "UNSCAN mon {a}").starts_with("ERR order")
  expect send(edit saved, "SHOW PLAN mon") == plan

  is_redirected = each(true, false)
  if is_redirected { _ = change(edit saved, "REDIRECT mon cedar {a}", 1) }
  var reply = ""
  for strap in ["front-left", "rear-right", "front-right", "rear-left"] {
    expect refusal(edit saved, "CLOSE mon ash").starts_with("ERR order")
    reply = send(edit saved, "STRAP mon L3 {strap}")
  }

  if is_redirected {
    expect samples.prompted(reply) == "CLOSE mon ash"
  } else {
    expect reply == "OK SCAN mon {a} -- it comes off L3"
  }

  obey_until(edit saved, "DONE")
}

test "a refused car that's scanned to go back on is unscanned when its dealer relents" {
  var saved = three_cars_after("UNLOADED mon L3")
  accept(edit saved, ["REDIRECT mon cedar {a}", "SCAN mon {a}"])
  expect send(edit saved, "UNSCAN mon {a}") == "OK SCAN mon {a} -- it goes on L3"
  expect refusal(edit saved, "CLOSE mon ash").starts_with("ERR order still on the ground: {a}.")
  _ = change(edit saved, "REDIRECT mon ash {a}", 0)
  expect send(edit saved, "MOVES mon") == "OK CLOSE mon ash -- travel at a height of 2000 mm"
}

test "a car that won't start is unscanned and left, and keeps its inspection and its notes" {
  var saved = three_cars_after("SCAN mon {c}")
  accept(edit saved, ["DAMAGE mon {c} flat battery", "INSPECTED mon {c}"])
  expect send(edit saved, "UNSCAN mon {c}") == "OK SCAN mon {c} -- it goes on L1"
  expect send(edit saved, "SCAN mon {c}") == "OK PARKED mon L1 -- drive it on to L1"
  accept(edit saved, ["UNSCAN mon {c}", "LEAVE mon {c}"])
  expect send(edit saved, "SHOW DAMAGE mon").ends_with("dan: flat battery\nOK")
}

test "a car that's unscanned during its inspection still has to be inspected" {
  var saved = three_cars_after("SCAN mon {b}")
  expect send(edit saved, "UNSCAN mon {b}") == "OK SCAN mon {b} -- it goes on L2"
  expect refusal(edit saved, "DAMAGE mon {b} dent").starts_with("ERR order")
  expect samples.prompted(send(edit saved, "SCAN mon {b}")) == "INSPECTED mon {b}"
}

test "an UNSCAN that breaks a rule is told why" {
  var saved = three_cars_after("ARRIVE mon ash")
  accept(edit saved, ["SCAN mon {a}"])
  next = "UNLOADED mon L3 -- unstrap it, drive it off and hand it over"
  for (line, reply) in [
    ("UNSCAN mon {b}", "ERR order {b} isn't scanned. Next: {next}"),
    ("UNSCAN mon {vin(4)}", "ERR order {vin(4)} isn't scanned. Next: {next}"),
    ("UNSCAN tue {a}", "ERR missing there's no load tue"),
    ("UNSCAN mon", "ERR bad write UNSCAN load vin"),
  ] {
    expect refusal(edit saved, line) == reply
  }

  var abandoned = copy saved
  accept(edit abandoned, ["ABANDON mon EMPTIED"])
  expect refusal(edit abandoned, "UNSCAN mon {a}") == "ERR conflict mon isn't under way"

  obey_until(edit saved, "DONE")
  expect refusal(edit saved, "UNSCAN mon {c}").starts_with("ERR order {c} isn't scanned.")
}

test "a SCAN overtakes a change, even if it's taken back" {
  var saved = started(samples.three_car_lines())
  revision = dispatch.revise(saved.trip("mon"), :leave([a]))
  accept(edit saved, ["SCAN mon {c}", "UNSCAN mon {c}"])
  expect dispatch.save_revision(edit saved, "mon", revision) fails Rejection { code: :busy, .. }
}
