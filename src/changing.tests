// LEAVE, REDIRECT, REROUTE, UNSCAN and REOPEN, as a dispatcher and a driver see them.
import ./dispatch
import ./replies { Rejection }
import ./samples { planned_tue_lines, three_car_trailer, tue_lines, vin }
import ./sessions { accept, obey_through, obey_until, send, state_after }
import ./state { State }

const a = vin(1)
const b = vin(2)
const c = vin(3)

fn started(lines: [Text]) -> State { state_after(lines + ["PLAN mon", "START mon"]) }

// The trip with C on L1, B on L2 and A on L3, just after this step was confirmed.
fn three_cars_after(step: Text) -> State {
  var saved = started(samples.three_car_lines())
  obey_through(edit saved, step)
  saved
}

// Makes a change that leaves this many temporary unloads, and returns its reply.
fn change(edit saved: State, line: Str, unloads: Int) -> Text {
  reply = send(edit saved, line)
  expect reply.starts_with("* temporary-unloads {unloads}\n")
  expect send(edit saved, "SHOW PLAN mon") == reply
  reply
}

fn moves(edit saved: State) -> List<Text> {
  send(edit saved, "MOVES mon")
    .lines()
    .filter_map(line => line.strip_prefix("* ").map(move => "{move}"))
}

fn everything_shown(edit saved: State) -> List<Text> {
  ["MOVES mon", "SHOW LOAD mon", "SHOW PLAN mon", "SHOW DAMAGE mon"].map(
    line => send(edit saved, line)
  )
}

fn refusal(edit saved: State, line: Str) -> Text {
  before = everything_shown(edit saved)
  reply = send(edit saved, line)
  expect everything_shown(edit saved) == before
  reply
}

// ## LEAVE

test "a car that's damaged in the yard is left there, and keeps its notes" {
  var saved = three_cars_after("SCAN mon {b}")
  accept(edit saved, ["DAMAGE mon {b} cracked windshield"])
  expect refusal(edit saved, "LEAVE mon {a}") == "ERR busy the driver may be moving {b}"
  expect change(edit saved, "LEAVE mon {b}", 0) == """
    * temporary-unloads 0
    * leg to ash height=2000 payload=3500 front=1750 rear=1750 top-heavy=-3500
    *   L1 {c} cedar
    *   L3 {a} ash
    * leg to birch height=2000 payload=1500 front=750 rear=750 top-heavy=-1500
    *   L1 {c} cedar
    * leg to cedar height=2000 payload=1500 front=750 rear=750 top-heavy=-1500
    *   L1 {c} cedar
    OK
    """
  expect send(edit saved, "MOVES mon") == "* load L3 {a} for ash\nOK SCAN mon {a} -- it goes on L3"
  expect refusal(edit saved, "LEAVE mon {c}") == "ERR conflict {c} is aboard"
  expect refusal(edit saved, "LEAVE mon {b}") == "ERR missing {b} isn't in this load"

  accept(edit saved, tue_lines([b]))
  expect send(edit saved, "SHOW LOAD mon").ends_with("weight=1500\n* left {b}\nOK")
  expect send(edit saved, "SHOW DAMAGE mon") == """
    * {a} not inspected
    * {c} no damage
    * {b} 1970-01-01T00:00:00.000Z dan: cracked windshield
    * {b} not inspected
    OK
    """
  for step in ["ARRIVE mon birch", "CLOSE mon birch", "DONE"] { obey_until(edit saved, step) }
}

test "cars are listed in the order that they were left" {
  var saved = started(samples.three_car_lines())
  lines: List<Text> = each(["LEAVE mon {c} {a}"], ["LEAVE mon {c}", "LEAVE mon {a}"])
  accept(edit saved, lines + ["ABANDON mon EMPTIED"])
  expect send(edit saved, "SHOW LOAD mon") == """
    * status abandoned
    * trailer rig
    * route ash birch cedar
    * car {b} birch height=1500 weight=1500
    * left {c}
    * left {a}
    OK
    """
}

test "a car changes decks in the yard when a missing one upsets the balance" {
  var saved = started([
    "TRAILER rig {samples.trailer_fields(top_heavy: 0)}",
    "POSITION rig U1 floor=2000 weight=2500 share=50",
    "POSITION rig L1 floor=500 weight=2500 share=50",
    "LOAD mon rig",
    "ROUTE mon ash",
    "CAR mon {a} ash height=1500 weight=1500",
    "CAR mon {b} ash height=1500 weight=1600",
  ])

  // Any straps that are still due come first.
  (step, next): (Text, Text) = each(
    ("SCAN mon {b}", "SCAN mon {a} -- it comes off U1"),
    ("STRAP mon U1 rear-left", "STRAP mon U1 rear-left -- fasten that strap"),
  )
  obey_until(edit saved, step)
  reply = change(edit saved, "LEAVE mon {b}", 1)
  expect send(edit saved, "MOVES mon")
    == "* unload U1 {a} temporarily\n* load L1 {a} for ash\nOK {next}"

  obey_until(edit saved, "CLOSE mon yard")
  expect send(edit saved, "NEXT mon")
    == "OK CLOSE mon yard -- set the upper deck to U1=2100, and travel at a height of 2100 mm"
  expect send(edit saved, "SHOW PLAN mon") == reply
}

test "a car isn't left if the rest can't travel without it" {
  var saved = started([
    "{samples.trailer_line} lift=400",
    "POSITION rig L1 floor=500 weight=1500 share=40",
    "POSITION rig L2 floor=500 weight=2500 share=-40",
    "LOAD mon rig",
    "ROUTE mon ash",
    "CAR mon {a} ash height=1500 weight=1500",
    "CAR mon {b} ash height=1500 weight=2000",
  ])
  accept(edit saved, tue_lines([]))
  expect refusal(edit saved, "LEAVE mon {a}")
    == "ERR unfit the best layout found for leaving the yard is 400 kg over the lift limit"
  expect send(edit saved, "CAR tue {a} elm height=1 weight=1") == "ERR conflict {a} is in load mon"
}

test "a LEAVE that breaks a rule is told why" {
  var saved = started(samples.three_car_lines())
  for (line, reply) in [
    ("LEAVE mon {a} {b} {c}", "ERR conflict at least one car has to remain"),
    ("LEAVE mon {a} {a.lower_ascii()}", "ERR bad name each car once"),
    ("LEAVE mon {a} {vin(4)}", "ERR missing {vin(4)} isn't in this load"),
    ("LEAVE tue {a}", "ERR missing there's no load tue"),
    ("LEAVE mon", "ERR bad write LEAVE load vin..."),
  ] {
    expect refusal(edit saved, line) == reply
  }

  for step in ["ARRIVE mon ash", "SCAN mon {a}", "CLOSE mon ash"] {
    obey_until(edit saved, step)
    expect refusal(edit saved, "LEAVE mon {a}") == "ERR conflict the yard has been closed"
  }
}

// ## REDIRECT

test "a car that's refused goes back on, with no second inspection" {
  var saved = three_cars_after("UNLOADED mon L3")
  _ = change(edit saved, "REDIRECT mon cedar {a}", 1)
  expect moves(edit saved) == ["reload L3 {a} for cedar"]
  expect send(edit saved, "CLOSE mon ash").starts_with("ERR order still on the ground: {a}.")
  expect send(edit saved, "SCAN mon {a}").starts_with("OK PARKED mon L3")
  expect send(edit saved, "PARKED mon L3").starts_with("OK STRAP mon L3 front-left")

  obey_through(edit saved, "ARRIVE mon birch")
  expect moves(edit saved)
    == ["unload L3 {a} temporarily", "deliver L2 {b} to birch", "reload L3 {a} for cedar"]
  expect send(edit saved, "SHOW LOAD mon") == """
    * status at birch
    * trailer rig
    * route ash birch cedar
    * car {a} cedar height=1500 weight=2000 was=ash
    * car {b} birch height=1500 weight=1500
    * car {c} cedar height=1500 weight=1500
    OK
    """
}

test "a later dealer's car can be delivered here, and that can be undone" {
  var saved = three_cars_after("ARRIVE mon ash")
  _ = change(edit saved, "REDIRECT mon ash {b}", 0)
  expect moves(edit saved) == ["deliver L3 {a} to ash", "deliver L2 {b} to ash"]
  expect send(edit saved, "SHOW LOAD mon").contains("{b} ash height=1500 weight=1500 was=birch\n")
  _ = change(edit saved, "REDIRECT mon birch {b}", 0)
  expect moves(edit saved) == ["deliver L3 {a} to ash"]
  expect not send(edit saved, "SHOW LOAD mon").contains("was=")
}

test "a car that was unloaded temporarily can stay with this dealer" {
  var saved = started(samples.buried_load_lines())
  obey_through(edit saved, "UNLOADED mon L2")
  _ = change(edit saved, "REDIRECT mon ash {b}", 0)
  expect moves(edit saved) == ["deliver L1 {a} to ash"]
  obey_until(edit saved, "DONE")
}

test "redirecting a car during its inspection cancels its scan" {
  var saved = three_cars_after("SCAN mon {a}")
  expect refusal(edit saved, "REDIRECT mon cedar {b}") == "ERR busy the driver may be moving {a}"
  _ = change(edit saved, "REDIRECT mon cedar {b} {a}", 0)
  expect samples.prompted(send(edit saved, "SCAN mon {a}")) == "INSPECTED mon {a}"
}

test "a REDIRECT that breaks a rule is told why" {
  var saved = three_cars_after("ARRIVE mon ash")
  accept(edit saved, ["SCAN mon {a}"])
  expect refusal(edit saved, "REDIRECT mon cedar {b}") == "ERR busy the driver may be moving {a}"
  expect refusal(edit saved, "REDIRECT mon elm {a}") == "ERR missing elm isn't on the route"

  obey_through(edit saved, "CLOSE mon ash")
  for (line, reply) in [
    ("REDIRECT mon cedar {b} {a}", "ERR conflict ash has been closed"),
    ("REDIRECT mon ash {b}", "ERR conflict ash has been closed"),
    ("REDIRECT mon ash {a}", "ERR conflict ash has been closed"),
    ("REDIRECT mon yard {b}", "ERR missing yard isn't on the route"),
    ("REDIRECT mon cedar {vin(4)}", "ERR missing {vin(4)} isn't in this load"),
    ("REDIRECT mon cedar {b} {b}", "ERR bad name each car once"),
    ("REDIRECT mon cedar", "ERR bad write REDIRECT load dealer vin..."),
  ] {
    expect refusal(edit saved, line) == reply
  }
}

// ## REROUTE

test "a closed dealer is put off, and nothing moves until the next stop" {
  var saved = three_cars_after("CLOSE mon yard")
  first_leg = send(edit saved, "SHOW PLAN mon").lines()[1..5].join("\n")
  reply = change(edit saved, "REROUTE mon birch ash cedar", 1)
  expect reply.lines()[1..5].join("\n") == first_leg.replace("leg to ash", "leg to birch")
  expect moves(edit saved) == []
  shown = send(edit saved, "SHOW LOAD mon")
  expect shown.starts_with("* status driving to birch\n") and not shown.contains("was=")

  expect send(edit saved, "ARRIVE mon ash").starts_with("ERR order")
  accept(edit saved, ["ARRIVE mon birch"])
  expect moves(edit saved)
    == ["unload L3 {a} temporarily", "deliver L2 {b} to birch", "reload L3 {a} for ash"]
}

test "a car is taken back from the last dealer, to a stop that's added for it" {
  var saved = three_cars_after("UNLOADED mon L1")
  for line in ["REROUTE mon depot", "REDIRECT mon depot {c}"] { _ = change(edit saved, line, 0) }
  expect send(edit saved, "SHOW LOAD mon").contains("* route ash birch cedar depot\n")
  expect refusal(edit saved, "REDIRECT mon depot {b}") == "ERR conflict birch has been closed"
  expect send(edit saved, "CLOSE mon cedar").starts_with("ERR order still on the ground: {c}.")
  obey_until(edit saved, "CLOSE mon depot")
  expect send(edit saved, "CLOSE mon depot") == "OK DONE -- every car is delivered"
}

test "a stop can be dropped once it has no cars" {
  var saved = three_cars_after("SCAN mon {b}")
  (line, record): (Text, Text) = each(
    ("LEAVE mon {b}", "left {b}"),
    ("REDIRECT mon cedar {b}", "car {b} cedar height=1500 weight=1500 was=birch"),
  )
  accept(edit saved, [line, "REROUTE mon ash cedar"])
  expect send(edit saved, "SHOW LOAD mon").contains("* {record}\n")
  obey_until(edit saved, "CLOSE mon ash")
  expect send(edit saved, "CLOSE mon ash") == "OK ARRIVE mon cedar -- drive there"
}

test "a REROUTE that breaks a rule is told why" {
  var saved = three_cars_after("ARRIVE mon ash")
  longest = "REROUTE mon birch cedar {List.filled_by(13, stop => samples.dealer(stop)).join(" ")}"
  for (line, reply) in [
    ("REROUTE mon cedar", "ERR conflict {b} is bound for birch"),
    ("REROUTE mon birch ash cedar", "ERR conflict ash has been reached"),
    ("REROUTE mon", "ERR conflict name at least one stop"),
    ("REROUTE mon birch cedar Birch", "ERR bad name each dealer once"),
    ("{longest} elm", "ERR full a route has at most 16 stops"),
  ] {
    expect refusal(edit saved, line) == reply
  }

  accept(edit saved, [longest, "SCAN mon {a}"])
  expect refusal(edit saved, "REROUTE mon birch cedar") == "ERR busy the driver may be moving {a}"
  obey_until(edit saved, "DONE")
}

// ## Any change

test "a change that alters nothing keeps the plan and the prompt, even a scan" {
  var saved = started(samples.buried_load_lines())
  obey_until(edit saved, "UNLOADED mon L2")
  before = everything_shown(edit saved)
  plan = change(edit saved, "REDIRECT mon birch {b}", 1)
  expect everything_shown(edit saved) == before

  accept(edit saved, ["UNLOADED mon L2"])
  expect change(edit saved, "REDIRECT mon birch {b}", 0).lines()[1..] == plan.lines()[1..]
}

test "a car that's refused on the ground isn't redirected until the driver says that it's off" {
  var saved = three_cars_after("ARRIVE mon ash")
  accept(edit saved, ["SCAN mon {a}"])
  expect refusal(edit saved, "REDIRECT mon cedar {a}") == "ERR busy the driver may be moving {a}"
  expect samples.prompted(send(edit saved, "NEXT mon")) == "UNLOADED mon L3"

  accept(edit saved, ["UNLOADED mon L3"])
  _ = change(edit saved, "REDIRECT mon cedar {a}", 1)
  expect moves(edit saved) == ["reload L3 {a} for cedar"]
  expect send(edit saved, "CLOSE mon ash").starts_with("ERR order")
}

test "a car that's being driven on isn't left or sent elsewhere" {
  var saved = three_cars_after("INSPECTED mon {c}")
  for line in ["LEAVE mon {c}", "REDIRECT mon ash {c}"] {
    expect refusal(edit saved, line) == "ERR busy the driver may be moving {c}"
  }

  _ = change(edit saved, "REDIRECT mon cedar {c}", 0)
  expect samples.prompted(send(edit saved, "NEXT mon")) == "PARKED mon L1"
}

test "only a load that's under way can be changed" {
  line = each("LEAVE mon {a}", "REDIRECT mon cedar {a}", "REROUTE mon cedar birch ash")
  var saved = state.new(), delivered = three_cars_after("CLOSE mon cedar")
  stages: List<List<Text>> = [
    samples.three_car_lines(),
    ["PLAN mon"],
    ["START mon", "ABANDON mon EMPTIED"],
  ]
  for lines in stages {
    accept(edit saved, lines)
    expect refusal(edit saved, line) == "ERR conflict mon isn't under way"
  }

  expect refusal(edit delivered, line) == "ERR conflict mon has been delivered"
}

test "a change that's overtaken while it's being planned is told to try again" {
  var saved = three_cars_after("PARKED mon L1")
  revision = dispatch.revise(saved.trip("mon"), :leave([a]))
  accept(edit saved, [
    each("STRAP mon L1 front-left", "LEAVE mon {b}", "REROUTE mon birch ash cedar"),
  ])
  expect dispatch.save_revision(edit saved, "mon", revision) fails Rejection { code: :busy, .. }
}

// ## UNSCAN

test "a car that's refused on the trailer is strapped again before the stop closes" {
  var saved = three_cars_after("ARRIVE mon ash")
  accept(edit saved, ["SCAN mon {a}"])
  plan = send(edit saved, "SHOW PLAN mon")
  expect send(edit saved, "UNSCAN mon {a}") == "OK STRAP mon L3 front-left -- fasten that strap"
  expect refusal(edit saved, "UNSCAN mon {a}").starts_with("ERR order")
  expect send(edit saved, "SHOW PLAN mon") == plan

  is_redirected = each(true, false)
  if is_redirected { _ = change(edit saved, "REDIRECT mon cedar {a}", 1) }
  var reply = ""
  for strap in ["front-left", "rear-right", "front-right", "rear-left"] {
    expect refusal(edit saved, "CLOSE mon ash").starts_with("ERR order")
    reply = send(edit saved, "STRAP mon L3 {strap}")
  }

  if is_redirected {
    expect samples.prompted(reply) == "CLOSE mon ash"
  } else {
    expect reply == "OK SCAN mon {a} -- it comes off L3"
  }

  obey_until(edit saved, "DONE")
}

test "a car that won't start is unscanned and left, and keeps its inspection and its notes" {
  var saved = three_cars_after("SCAN mon {c}")
  accept(edit saved, ["DAMAGE mon {c} flat battery", "INSPECTED mon {c}"])
  expect send(edit saved, "UNSCAN mon {c}") == "OK SCAN mon {c} -- it goes on L1"
  expect send(edit saved, "SCAN mon {c}") == "OK PARKED mon L1 -- drive it on to L1"
  accept(edit saved, ["UNSCAN mon {c}", "LEAVE mon {c}"])
  expect send(edit saved, "SHOW DAMAGE mon").ends_with("dan: flat battery\nOK")
}

test "a car that's unscanned during its inspection still has to be inspected" {
  var saved = three_cars_after("SCAN mon {b}")
  expect send(edit saved, "UNSCAN mon {b}") == "OK SCAN mon {b} -- it goes on L2"
  expect refusal(edit saved, "DAMAGE mon {b} dent").starts_with("ERR order")
  expect samples.prompted(send(edit saved, "SCAN mon {b}")) == "INSPECTED mon {b}"
}

test "an UNSCAN that breaks a rule is told why" {
  var saved = three_cars_after("ARRIVE mon ash")
  accept(edit saved, ["SCAN mon {a}"])
  next = "UNLOADED mon L3 -- unstrap it, drive it off and hand it over"
  for (line, reply) in [
    ("UNSCAN mon {b}", "ERR order {b} isn't scanned. Next: {next}"),
    ("UNSCAN mon {vin(4)}", "ERR order {vin(4)} isn't scanned. Next: {next}"),
    ("UNSCAN tue {a}", "ERR missing there's no load tue"),
    ("UNSCAN mon", "ERR bad write UNSCAN load vin"),
  ] {
    expect refusal(edit saved, line) == reply
  }

  var abandoned = copy saved
  accept(edit abandoned, ["ABANDON mon EMPTIED"])
  expect refusal(edit abandoned, "UNSCAN mon {a}") == "ERR conflict mon isn't under way"

  obey_until(edit saved, "DONE")
  expect refusal(edit saved, "UNSCAN mon {c}").starts_with("ERR order {c} isn't scanned.")
}

test "a SCAN overtakes a change, even if it's taken back" {
  var saved = started(samples.three_car_lines())
  revision = dispatch.revise(saved.trip("mon"), :leave([a]))
  accept(edit saved, ["SCAN mon {c}", "UNSCAN mon {c}"])
  expect dispatch.save_revision(edit saved, "mon", revision) fails Rejection { code: :busy, .. }
}

// ## REOPEN

fn status(edit saved: State) -> Text {
  send(edit saved, "SHOW LOAD mon").lines()[0].trim_prefix("* status ")
}

test "a yard that was closed by mistake is reopened, as often as is needed" {
  var saved = three_cars_after("STRAP mon L3 rear-left")
  before_closing = everything_shown(edit saved)
  for _ in 0..3 {
    expect send(edit saved, "CLOSE mon yard") == "OK ARRIVE mon ash -- drive there"
    expect send(edit saved, "REOPEN mon yard")
      == "OK CLOSE mon yard -- travel at a height of 2000 mm"
    expect status(edit saved) == "at the yard"
    expect everything_shown(edit saved) == before_closing
    expect refusal(edit saved, "ARRIVE mon ash").starts_with("ERR order")
    expect refusal(edit saved, "REOPEN mon yard") == "ERR conflict the yard is open"
  }

  obey_until(edit saved, "DONE")
}

test "a reopened stop's prompt has the deck settings, and the damage notes stay" {
  var saved = started(samples.buried_load_lines() + ["POSITION rig U1 floor=2000 weight=1 share=0"])
  accept(edit saved, ["SCAN mon {a}", "DAMAGE mon {a} dent"])
  obey_through(edit saved, "CLOSE mon yard")
  expect send(edit saved, "REOPEN MON Yard")
    == "OK CLOSE mon yard -- set the upper deck to U1=2200, and travel at a height of 2200 mm"
  expect send(edit saved, "SHOW DAMAGE mon")
    == "* {a} 1970-01-01T00:00:00.000Z dan: dent\n* {b} no damage\nOK"
}

test "a car that's refused after its stop was closed goes back on once that's reopened" {
  var saved = three_cars_after("CLOSE mon ash")
  expect refusal(edit saved, "REDIRECT mon cedar {a}") == "ERR conflict ash has been closed"
  accept(edit saved, ["REOPEN mon ash"])
  expect refusal(edit saved, "LEAVE mon {a}") == "ERR conflict the yard has been closed"
  _ = change(edit saved, "REDIRECT mon cedar {a}", 1)
  expect moves(edit saved) == ["reload L3 {a} for cedar"]
  expect send(edit saved, "SCAN mon {a}").starts_with("OK PARKED mon L3")
  expect send(edit saved, "PARKED mon L3").starts_with("OK STRAP mon L3 front-left")
  obey_until(edit saved, "DONE")
}

test "a change that was made since the CLOSE stays" {
  var saved = three_cars_after("CLOSE mon yard")
  plan = change(edit saved, "REROUTE mon birch ash cedar", 1)
  accept(edit saved, ["REOPEN mon yard"])
  expect send(edit saved, "SHOW PLAN mon") == plan
  expect moves(edit saved) == []
  expect send(edit saved, "CLOSE mon yard") == "OK ARRIVE mon birch -- drive there"
}

test "a REOPEN that breaks a rule is told why" {
  var saved = state.new()
  for lines in [samples.three_car_lines(), ["PLAN mon"]] {
    accept(edit saved, lines)
    expect refusal(edit saved, "REOPEN mon yard") == "ERR conflict mon isn't under way"
  }

  accept(edit saved, ["START mon"])
  expect refusal(edit saved, "REOPEN mon yard") == "ERR conflict the yard is open"

  obey_through(edit saved, "ARRIVE mon ash")
  for stop in ["yard", "ash"] {
    expect refusal(edit saved, "REOPEN mon {stop}") == "ERR conflict ash is open"
  }

  obey_through(edit saved, "CLOSE mon ash")
  for stop in ["yard", "birch", "elm"] {
    expect refusal(edit saved, "REOPEN mon {stop}")
      == "ERR conflict the last stop to be closed was ash"
  }

  expect refusal(edit saved, "REOPEN tue ash") == "ERR missing there's no load tue"
  expect refusal(edit saved, "REOPEN mon") == "ERR bad write REOPEN load stop"
  expect status(edit saved) == "driving to birch"

  accept(edit saved, ["ABANDON mon EMPTIED"])
  expect refusal(edit saved, "REOPEN mon ash") == "ERR conflict mon isn't under way"
}

test "a dealer that's named yard is reopened, and not the yard" {
  var saved = started(three_car_trailer() + samples.three_car_load(first_dealer: "yard"))
  obey_through(edit saved, "ARRIVE mon yard")
  obey_through(edit saved, "CLOSE mon yard")
  accept(edit saved, ["REOPEN mon yard"])
  expect status(edit saved) == "at yard"
}

test "a delivered load is under way again once its last dealer is reopened" {
  var saved = three_cars_after("CLOSE mon cedar")
  expect refusal(edit saved, "REOPEN mon birch")
    == "ERR conflict the last stop to be closed was cedar"
  expect status(edit saved) == "delivered"
  expect send(edit saved, "REOPEN mon cedar")
    == "OK CLOSE mon cedar -- travel at a height of 500 mm"
  expect status(edit saved) == "at cedar"

  for line in ["REROUTE mon depot", "REDIRECT mon depot {c}"] { _ = change(edit saved, line, 0) }
  expect refusal(edit saved, "REDIRECT mon depot {b}") == "ERR conflict birch has been closed"
  expect send(edit saved, "CLOSE mon cedar").starts_with("ERR order still on the ground: {c}.")
  obey_until(edit saved, "CLOSE mon depot")
  expect send(edit saved, "CLOSE mon depot") == "OK DONE -- every car is delivered"
}

test "a delivered load that's reopened holds its trailer and its cars until it's closed again" {
  var saved = three_cars_after("CLOSE mon cedar")
  accept(edit saved, planned_tue_lines([vin(4)]) + ["REOPEN mon cedar"])
  (line, reason): (Text, Text) = each(
    ("START tue", "rig is carrying mon"),
    ("REMOVE POSITION rig L1", "rig is carrying mon"),
    ("CAR tue {c} elm height=1 weight=1", "{c} is in load mon"),
    ("REMOVE LOAD mon", "mon is under way"),
  )
  expect refusal(edit saved, line) == "ERR conflict {reason}"
  accept(edit saved, ["CLOSE mon cedar", line])
}

test "a delivered load isn't reopened while its trailer or a car is put to other use" {
  altered: Text = "rig has been changed or removed since mon was delivered"
  position: Text = "POSITION rig L1 floor=500 share=50"
  (lines, reason, undoing): (List<Text>, Text, List<Text>) = each(
    (planned_tue_lines([c]), "{c} is in load tue", ["REMOVE CAR tue {c}"]),
    (tue_lines([a]), "{a} is in load tue", ["REMOVE LOAD tue"]),
    (["{position} weight=1000"], altered, ["{position} weight=2500"]),
    (["REMOVE TRAILER rig"], altered, three_car_trailer()),
  )
  var saved = three_cars_after("CLOSE mon cedar")
  accept(edit saved, lines)
  expect refusal(edit saved, "REOPEN mon cedar") == "ERR conflict {reason}"
  accept(edit saved, undoing + ["REOPEN mon cedar"])
}

test "a car that was left in the yard, and is in another load, doesn't stop a reopening" {
  var saved = started(samples.three_car_lines())
  accept(edit saved, ["LEAVE mon {b}"] + planned_tue_lines([b]))
  obey_until(edit saved, "DONE")
  accept(edit saved, ["REOPEN mon cedar"])
}

test "a delivered load is never reopened once a later trip has started with one of its cars" {
  var saved = three_cars_after("CLOSE mon cedar")
  accept(edit saved, three_car_trailer("van") + planned_tue_lines([c], "van"))
  expect refusal(edit saved, "REOPEN mon cedar") == "ERR conflict {c} is in load tue"
  var unstarted = copy saved
  accept(edit unstarted, ["REMOVE LOAD tue", "REOPEN mon cedar"])

  accept(edit saved, ["START tue"])
  expect refusal(edit saved, "REOPEN mon cedar") == "ERR conflict {c} is in load tue"
  if each(true, false) {
    obey_until(edit saved, "DONE", "tue")
  } else {
    accept(edit saved, ["ABANDON tue EMPTIED"])
  }

  reply = "ERR conflict {c} may have made another trip since mon was delivered"
  expect refusal(edit saved, "REOPEN mon cedar") == reply
  accept(edit saved, ["REMOVE LOAD tue"])
  expect refusal(edit saved, "REOPEN mon cedar") == reply
}

test "a delivered load is never reopened once a later trip has started with its trailer" {
  var saved = three_cars_after("CLOSE mon cedar")
  accept(edit saved, planned_tue_lines([vin(4)]))
  accept(edit saved, ["REOPEN mon cedar", "CLOSE mon cedar", "START tue"])
  expect refusal(edit saved, "REOPEN mon cedar") == "ERR conflict rig is carrying tue"

  obey_until(edit saved, "DONE", "tue")
  expect refusal(edit saved, "REOPEN mon cedar")
    == "ERR conflict rig may have made another trip since mon was delivered"
  accept(edit saved, ["REOPEN tue elm"])
}

test "a later trip counts for a car that it started with, even if it then leaves that car" {
  var saved = three_cars_after("CLOSE mon cedar")
  accept(edit saved, three_car_trailer("van") + planned_tue_lines([c, vin(4)], "van"))
  accept(edit saved, ["START tue", "LEAVE tue {c}"])
  expect refusal(edit saved, "REOPEN mon cedar").starts_with("ERR conflict {c} may have made")
}

test "a later trip with a car that was left in the yard doesn't stop a reopening" {
  var saved = started(samples.three_car_lines())
  accept(edit saved, ["LEAVE mon {b}"])
  obey_until(edit saved, "DONE")
  accept(edit saved, three_car_trailer("van") + planned_tue_lines([b], "van"))
  accept(edit saved, ["START tue", "REOPEN mon cedar"])
}

test "a REOPEN overtakes a change, even if the stop ends up as it was" {
  (step, lines): (Text, List<Text>) = each(
    ("CLOSE mon ash", ["REOPEN mon ash"]),
    ("CLOSE mon ash", ["REOPEN mon ash", "CLOSE mon ash"]),
    ("UNLOADED mon L3", ["CLOSE mon ash", "REOPEN mon ash"]),
  )
  var saved = three_cars_after(step)
  revision = dispatch.revise(saved.trip("mon"), :redirect("cedar", [b]))
  accept(edit saved, lines)
  expect dispatch.save_revision(edit saved, "mon", revision) fails Rejection { code: :busy, .. }
}

test "a REOPEN that's refused overtakes nothing" {
  var saved = three_cars_after("CLOSE mon ash")
  revision = dispatch.revise(saved.trip("mon"), :redirect("cedar", [b]))
  expect refusal(edit saved, "REOPEN mon yard").starts_with("ERR conflict")
  expect dispatch.save_revision(edit saved, "mon", revision) succeeds
}
