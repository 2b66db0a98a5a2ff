// REOPEN, as a driver and a dispatcher see it.
import ./dispatch
import ./replies { Rejection }
import ./samples { a, b, c, planned_tue_lines, three_car_trailer, tue_lines, vin }
import ./sessions { accept, change, everything_shown, moves, obey_through, obey_until, refusal }
import ./sessions { send, started, three_cars_after }
import ./state { State }

fn status(edit saved: State) -> Text {
  send(edit saved, "SHOW LOAD mon").lines()[0].trim_prefix("* status ")
}

test "a yard that was closed by mistake is reopened, as often as is needed" {
  var saved = three_cars_after("STRAP mon L3 rear-left")
  before_closing = everything_shown(edit saved)
  for _ in 0..3 {
    expect send(edit saved, "CLOSE mon yard") == "OK ARRIVE mon ash -- drive there"
    expect send(edit saved, "REOPEN mon yard")
      == "OK CLOSE mon yard -- travel at a height of 2000 mm"
    expect status(edit saved) == "at the yard"
    expect everything_shown(edit saved) == before_closing
    expect refusal(edit saved, "ARRIVE mon ash").starts_with("ERR order")
    expect refusal(edit saved, "REOPEN mon yard") == "ERR conflict the yard is open"
  }

  obey_until(edit saved, "DONE")
}

test "a reopened stop's prompt has the deck settings, and the damage notes stay" {
  var saved = started(samples.buried_load_lines() + ["POSITION rig U1 floor=2000 weight=1 share=0"])
  accept(edit saved, ["SCAN mon {a}", "DAMAGE mon {a} dent"])
  obey_through(edit saved, "CLOSE mon yard")
  expect send(edit saved, "REOPEN MON Yard")
    == "OK CLOSE mon yard -- set the upper deck to U1=2200, and travel at a height of 2200 mm"
  expect send(edit saved, "SHOW DAMAGE mon")
    == "* {a} 1970-01-01T00:00:00.000Z dan: dent\n* {b} no damage\nOK"
}

test "a car that's refused after its stop was closed goes back on once that's reopened" {
  var saved = three_cars_after("CLOSE mon ash")
  expect refusal(edit saved, "REDIRECT mon cedar {a}") == "ERR conflict ash has been closed"
  accept(edit saved, ["REOPEN mon ash"])
  expect refusal(edit saved, "LEAVE mon {a}") == "ERR conflict the yard has been closed"
  _ = change(edit saved, "REDIRECT mon cedar {a}", 1)
  expect moves(edit saved) == ["reload L3 {a} for cedar"]
  expect send(edit saved, "SCAN mon {a}").starts_with("OK PARKED mon L3")
  expect send(edit saved, "PARKED mon L3").starts_with("OK STRAP mon L3 front-left")
  obey_until(edit saved, "DONE")
}

test "a change that was made since the CLOSE stays" {
  var saved = three_cars_after("CLOSE mon yard")
  plan = change(edit saved, "REROUTE mon birch ash cedar", 1)
  accept(edit saved, ["REOPEN mon yard"])
  expect send(edit saved, "SHOW PLAN mon") == plan
  expect moves(edit saved) == []
  expect send(edit saved, "CLOSE mon yard") == "OK ARRIVE mon birch -- drive there"
}

test "a REOPEN that breaks a rule is told why" {
  var saved = state.new()
  for lines in [samples.three_car_lines(), ["PLAN mon"]] {
    accept(edit saved, lines)
    expect refusal(edit saved, "REOPEN mon yard") == "ERR conflict mon isn't under way"
  }

  accept(edit saved, ["START mon"])
  expect refusal(edit saved, "REOPEN mon yard") == "ERR conflict the yard is open"

  obey_through(edit saved, "ARRIVE mon ash")
  for stop in ["yard", "ash"] {
    expect refusal(edit saved, "REOPEN mon {stop}") == "ERR conflict ash is open"
  }

  obey_through(edit saved, "CLOSE mon ash")
  for stop in ["yard", "birch", "elm"] {
    expect refusal(edit saved, "REOPEN mon {stop}")
      == "ERR conflict the last stop to be closed was ash"
  }

  expect refusal(edit saved, "REOPEN tue ash") == "ERR missing there's no load tue"
  expect refusal(edit saved, "REOPEN mon") == "ERR bad write REOPEN load stop"
  expect status(edit saved) == "driving to birch"

  accept(edit saved, ["ABANDON mon EMPTIED"])
  expect refusal(edit saved, "REOPEN mon ash") == "ERR conflict mon isn't under way"
}

test "a dealer that's named yard is reopened, and not the yard" {
  var saved = started(three_car_trailer() + samples.three_car_load(first_dealer: "yard"))
  obey_through(edit saved, "ARRIVE mon yard")
  obey_through(edit saved, "CLOSE mon yard")
  accept(edit saved, ["REOPEN mon yard"])
  expect status(edit saved) == "at yard"
}

test "a delivered load is under way again once its last dealer is reopened" {
  var saved = three_cars_after("CLOSE mon cedar")
  expect refusal(edit saved, "REOPEN mon birch")
    == "ERR conflict the last stop to be closed was cedar"
  expect status(edit saved) == "delivered"
  expect send(edit saved, "REOPEN mon cedar")
    == "OK CLOSE mon cedar -- travel at a height of 500 mm"
  expect status(edit saved) == "at cedar"

  for line in ["REROUTE mon depot", "REDIRECT mon depot {c}"] { _ = change(edit saved, line, 0) }
  expect refusal(edit saved, "REDIRECT mon depot {b}") == "ERR conflict birch has been closed"
  expect send(edit saved, "CLOSE mon cedar").starts_with("ERR order still on the ground: {c}.")
  obey_until(edit saved, "CLOSE mon depot")
  expect send(edit saved, "CLOSE mon depot") == "OK DONE -- every car is delivered"
}

test "a delivered load that's reopened holds its trailer and its cars until it's closed again" {
  var saved = three_cars_after("CLOSE mon cedar")
  accept(edit saved, planned_tue_lines([vin(4)]) + ["REOPEN mon cedar"])
  (line, reason): (Text, Text) = each(
    ("START tue", "rig is carrying mon"),
    ("REMOVE POSITION rig L1", "rig is carrying mon"),
    ("CAR tue {c} elm height=1 weight=1", "{c} is in load mon"),
    ("REMOVE LOAD mon", "mon is under way"),
  )
  expect refusal(edit saved, line) == "ERR conflict {reason}"
  accept(edit saved, ["CLOSE mon cedar", line])
}

test "a delivered load isn't reopened while its trailer or a car is put to other use" {
  altered: Text = "rig has been changed or removed since mon was delivered"
  position: Text = "POSITION rig L1 floor=500 share=50"
  (lines, reason, undoing): (List<Text>, Text, List<Text>) = each(
    (planned_tue_lines([c]), "{c} is in load tue", ["REMOVE CAR tue {c}"]),
    (tue_lines([a]), "{a} is in load tue", ["REMOVE LOAD tue"]),
    (["{position} weight=1000"], altered, ["{position} weight=2500"]),
    (["REMOVE TRAILER rig"], altered, three_car_trailer()),
  )
  var saved = three_cars_after("CLOSE mon cedar")
  accept(edit saved, lines)
  expect refusal(edit saved, "REOPEN mon cedar") == "ERR conflict {reason}"
  accept(edit saved, undoing + ["REOPEN mon cedar"])
}

test "a car that was left in the yard, and is in another load, doesn't stop a reopening" {
  var saved = started(samples.three_car_lines())
  accept(edit saved, ["LEAVE mon {b}"] + planned_tue_lines([b]))
  obey_until(edit saved, "DONE")
  accept(edit saved, ["REOPEN mon cedar"])
}

test "a delivered load is never reopened once a later trip has started with one of its cars" {
  var saved = three_cars_after("CLOSE mon cedar")
  accept(edit saved, three_car_trailer("van") + planned_tue_lines([c], "van"))
  expect refusal(edit saved, "REOPEN mon cedar") == "ERR conflict {c} is in load tue"
  var unstarted = copy saved
  accept(edit unstarted, ["REMOVE LOAD tue", "REOPEN mon cedar"])

  accept(edit saved, ["START tue"])
  expect refusal(edit saved, "REOPEN mon cedar") == "ERR conflict {c} is in load tue"
  if each(true, false) {
    obey_until(edit saved, "DONE", "tue")
  } else {
    accept(edit saved, ["ABANDON tue EMPTIED"])
  }

  reply = "ERR conflict {c} may have made another trip since mon was delivered"
  expect refusal(edit saved, "REOPEN mon cedar") == reply
  accept(edit saved, ["REMOVE LOAD tue"])
  expect refusal(edit saved, "REOPEN mon cedar") == reply
}

test "a delivered load is never reopened once a later trip has started with its trailer" {
  var saved = three_cars_after("CLOSE mon cedar")
  accept(edit saved, planned_tue_lines([vin(4)]))
  accept(edit saved, ["REOPEN mon cedar", "CLOSE mon cedar", "START tue"])
  expect refusal(edit saved, "REOPEN mon cedar") == "ERR conflict rig is carrying tue"

  obey_until(edit saved, "DONE", "tue")
  expect refusal(edit saved, "REOPEN mon cedar")
    == "ERR conflict rig may have made another trip since mon was delivered"
  accept(edit saved, ["REOPEN tue elm"])
}

test "a later trip counts for a trailer of the same name, though it was removed and added again" {
  var saved = three_cars_after("CLOSE mon cedar")
  replacing = ["REMOVE TRAILER rig"] + three_car_trailer()
  accept(edit saved, replacing + planned_tue_lines([vin(4)]))
  accept(edit saved, ["START tue", "ABANDON tue EMPTIED"] + replacing)
  expect refusal(edit saved, "REOPEN mon cedar")
    == "ERR conflict rig may have made another trip since mon was delivered"
}

test "a later trip counts for a car that it started with, even if it then leaves that car" {
  var saved = three_cars_after("CLOSE mon cedar")
  accept(edit saved, three_car_trailer("van") + planned_tue_lines([c, vin(4)], "van"))
  accept(edit saved, ["START tue", "LEAVE tue {c}"])
  expect refusal(edit saved, "REOPEN mon cedar").starts_with("ERR conflict {c} may have made")
}

test "a later trip with a car that was left in the yard doesn't stop a reopening" {
  var saved = started(samples.three_car_lines())
  accept(edit saved, ["LEAVE mon {b}"])
  obey_until(edit saved, "DONE")
  accept(edit saved, three_car_trailer("van") + planned_tue_lines([b], "van"))
  accept(edit saved, ["START tue", "REOPEN mon cedar"])
}

test "a REOPEN overtakes a change, even if the stop ends up as it was" {
  (step, lines): (Text, List<Text>) = each(
    ("CLOSE mon ash", ["REOPEN mon ash"]),
    ("CLOSE mon ash", ["REOPEN mon ash", "CLOSE mon ash"]),
    ("UNLOADED mon L3", ["CLOSE mon ash", "REOPEN mon ash"]),
  )
  var saved = three_cars_after(step)
  revision = dispatch.revise(saved.trip("mon"), :redirect("cedar", [b]))
  accept(edit saved, lines)
  expect dispatch.save_revision(edit saved, "mon", revision) fails Rejection { code: :busy, .. }
}

test "a REOPEN that's refused overtakes nothing" {
  var saved = three_cars_after("CLOSE mon ash")
  revision = dispatch.revise(saved.trip("mon"), :redirect("cedar", [b]))
  expect refusal(edit saved, "REOPEN mon yard").starts_with("ERR conflict")
  expect dispatch.save_revision(edit saved, "mon", revision) succeeds
}
