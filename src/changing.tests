// LEAVE, REDIRECT and REROUTE, as a dispatcher and a driver see them.
import ./dispatch
import ./replies { Rejection }
import ./samples { a, b, c, tue_lines, vin }
import ./sessions { accept, change, everything_shown, moves, obey_through, obey_until, refusal }
import ./sessions { send, started, three_cars_after }
import ./state

// ## LEAVE

test "a car that's damaged in the yard is left there, and keeps its notes" {
  var saved = three_cars_after("SCAN mon {b}")
  accept(edit saved, ["DAMAGE mon {b} cracked windshield"])
  expect refusal(edit saved, "LEAVE mon {a}") == "ERR busy the driver may be moving {b}"
  expect change(edit saved, "LEAVE mon {b}", 0) == """
    * temporary-unloads 0
    * leg to ash height=2000 payload=3500 front=1750 rear=1750 top-heavy=-3500
    *   L1 {c} cedar
    *   L3 {a} ash
    * leg to birch height=2000 payload=1500 front=750 rear=750 top-heavy=-1500
    *   L1 {c} cedar
    * leg to cedar height=2000 payload=1500 front=750 rear=750 top-heavy=-1500
    *   L1 {c} cedar
    OK
    """
  expect send(edit saved, "MOVES mon") == "* load L3 {a} for ash\nOK SCAN mon {a} -- it goes on L3"
  expect refusal(edit saved, "LEAVE mon {c}") == "ERR conflict {c} is aboard"
  expect refusal(edit saved, "LEAVE mon {b}") == "ERR missing {b} isn't in this load"

  accept(edit saved, tue_lines([b]))
  expect send(edit saved, "SHOW LOAD mon").ends_with("weight=1500\n* left {b}\nOK")
  expect send(edit saved, "SHOW DAMAGE mon") == """
    * {a} not inspected
    * {c} no damage
    * {b} 1970-01-01T00:00:00.000Z dan: cracked windshield
    * {b} not inspected
    OK
    """
  for step in ["ARRIVE mon birch", "CLOSE mon birch", "DONE"] { obey_until(edit saved, step) }
}

test "cars are listed in the order that they were left" {
  var saved = started(samples.three_car_lines())
  lines: List<Text> = each(["LEAVE mon {c} {a}"], ["LEAVE mon {c}", "LEAVE mon {a}"])
  accept(edit saved, lines + ["ABANDON mon EMPTIED"])
  expect send(edit saved, "SHOW LOAD mon") == """
    * status abandoned
    * trailer rig
    * route ash birch cedar
    * car {b} birch height=1500 weight=1500
    * left {c}
    * left {a}
    OK
    """
}

test "a car changes decks in the yard when a missing one upsets the balance" {
  var saved = started([
    "TRAILER rig {samples.trailer_fields(top_heavy: 0)}",
    "POSITION rig U1 floor=2000 weight=2500 share=50",
    "POSITION rig L1 floor=500 weight=2500 share=50",
    "LOAD mon rig",
    "ROUTE mon ash",
    "CAR mon {a} ash height=1500 weight=1500",
    "CAR mon {b} ash height=1500 weight=1600",
  ])

  // Any straps that are still due come first.
  (step, next): (Text, Text) = each(
    ("SCAN mon {b}", "SCAN mon {a} -- it comes off U1"),
    ("STRAP mon U1 rear-left", "STRAP mon U1 rear-left -- fasten that strap"),
  )
  obey_until(edit saved, step)
  reply = change(edit saved, "LEAVE mon {b}", 1)
  expect send(edit saved, "MOVES mon")
    == "* unload U1 {a} temporarily\n* load L1 {a} for ash\nOK {next}"

  obey_until(edit saved, "CLOSE mon yard")
  expect send(edit saved, "NEXT mon")
    == "OK CLOSE mon yard -- set the upper deck to U1=2100, and travel at a height of 2100 mm"
  expect send(edit saved, "SHOW PLAN mon") == reply
}

test "a car isn't left if the rest can't travel without it" {
  var saved = started([
    "{samples.trailer_line} lift=400",
    "POSITION rig L1 floor=500 weight=1500 share=40",
    "POSITION rig L2 floor=500 weight=2500 share=-40",
    "LOAD mon rig",
    "ROUTE mon ash",
    "CAR mon {a} ash height=1500 weight=1500",
    "CAR mon {b} ash height=1500 weight=2000",
  ])
  accept(edit saved, tue_lines([]))
  expect refusal(edit saved, "LEAVE mon {a}")
    == "ERR unfit the best layout found for leaving the yard is 400 kg over the lift limit"
  expect send(edit saved, "CAR tue {a} elm height=1 weight=1") == "ERR conflict {a} is in load mon"
}

test "a LEAVE that breaks a rule is told why" {
  var saved = started(samples.three_car_lines())
  for (line, reply) in [
    ("LEAVE mon {a} {b} {c}", "ERR conflict at least one car has to remain"),
    ("LEAVE mon {a} {a.lower_ascii()}", "ERR bad name each car once"),
    ("LEAVE mon {a} {vin(4)}", "ERR missing {vin(4)} isn't in this load"),
    ("LEAVE tue {a}", "ERR missing there's no load tue"),
    ("LEAVE mon", "ERR bad write LEAVE load vin..."),
  ] {
    expect refusal(edit saved, line) == reply
  }

  for step in ["ARRIVE mon ash", "SCAN mon {a}", "CLOSE mon ash"] {
    obey_until(edit saved, step)
    expect refusal(edit saved, "LEAVE mon {a}") == "ERR conflict the yard has been closed"
  }
}

// ## REDIRECT

test "a car that's refused goes back on, with no second inspection" {
  var saved = three_cars_after("UNLOADED mon L3")
  _ = change(edit saved, "REDIRECT mon cedar {a}", 1)
  expect moves(edit saved) == ["reload L3 {a} for cedar"]
  expect send(edit saved, "CLOSE mon ash").starts_with("ERR order still on the ground: {a}.")
  expect send(edit saved, "SCAN mon {a}").starts_with("OK PARKED mon L3")
  expect send(edit saved, "PARKED mon L3").starts_with("OK STRAP mon L3 front-left")

  obey_through(edit saved, "ARRIVE mon birch")
  expect moves(edit saved)
    == ["unload L3 {a} temporarily", "deliver L2 {b} to birch", "reload L3 {a} for cedar"]
  expect send(edit saved, "SHOW LOAD mon") == """
    * status at birch
    * trailer rig
    * route ash birch cedar
    * car {a} cedar height=1500 weight=2000 was=ash
    * car {b} birch height=1500 weight=1500
    * car {c} cedar height=1500 weight=1500
    OK
    """
}

test "a later dealer's car can be delivered here, and that can be undone" {
  var saved = three_cars_after("ARRIVE mon ash")
  _ = change(edit saved, "REDIRECT mon ash {b}", 0)
  expect moves(edit saved) == ["deliver L3 {a} to ash", "deliver L2 {b} to ash"]
  expect send(edit saved, "SHOW LOAD mon").contains("{b} ash height=1500 weight=1500 was=birch\n")
  _ = change(edit saved, "REDIRECT mon birch {b}", 0)
  expect moves(edit saved) == ["deliver L3 {a} to ash"]
  expect not send(edit saved, "SHOW LOAD mon").contains("was=")
}

test "a car that was unloaded temporarily can stay with this dealer" {
  var saved = started(samples.buried_load_lines())
  obey_through(edit saved, "UNLOADED mon L2")
  _ = change(edit saved, "REDIRECT mon ash {b}", 0)
  expect moves(edit saved) == ["deliver L1 {a} to ash"]
  obey_until(edit saved, "DONE")
}

test "redirecting a car during its inspection cancels its scan" {
  var saved = three_cars_after("SCAN mon {a}")
  expect refusal(edit saved, "REDIRECT mon cedar {b}") == "ERR busy the driver may be moving {a}"
  _ = change(edit saved, "REDIRECT mon cedar {b} {a}", 0)
  expect samples.prompted(send(edit saved, "SCAN mon {a}")) == "INSPECTED mon {a}"
}

test "a REDIRECT that breaks a rule is told why" {
  var saved = three_cars_after("ARRIVE mon ash")
  accept(edit saved, ["SCAN mon {a}"])
  expect refusal(edit saved, "REDIRECT mon cedar {b}") == "ERR busy the driver may be moving {a}"
  expect refusal(edit saved, "REDIRECT mon elm {a}") == "ERR missing elm isn't on the route"

  obey_through(edit saved, "CLOSE mon ash")
  for (line, reply) in [
    ("REDIRECT mon cedar {b} {a}", "ERR conflict ash has been closed"),
    ("REDIRECT mon ash {b}", "ERR conflict ash has been closed"),
    ("REDIRECT mon ash {a}", "ERR conflict ash has been closed"),
    ("REDIRECT mon yard {b}", "ERR missing yard isn't on the route"),
    ("REDIRECT mon cedar {vin(4)}", "ERR missing {vin(4)} isn't in this load"),
    ("REDIRECT mon cedar {b} {b}", "ERR bad name each car once"),
    ("REDIRECT mon cedar", "ERR bad write REDIRECT load dealer vin..."),
  ] {
    expect refusal(edit saved, line) == reply
  }
}

// ## REROUTE

test "a closed dealer is put off, and nothing moves until the next stop" {
  var saved = three_cars_after("CLOSE mon yard")
  first_leg = send(edit saved, "SHOW PLAN mon").lines()[1..5].join("\n")
  reply = change(edit saved, "REROUTE mon birch ash cedar", 1)
  expect reply.lines()[1..5].join("\n") == first_leg.replace("leg to ash", "leg to birch")
  expect moves(edit saved) == []
  shown = send(edit saved, "SHOW LOAD mon")
  expect shown.starts_with("* status driving to birch\n") and not shown.contains("was=")

  expect send(edit saved, "ARRIVE mon ash").starts_with("ERR order")
  accept(edit saved, ["ARRIVE mon birch"])
  expect moves(edit saved)
    == ["unload L3 {a} temporarily", "deliver L2 {b} to birch", "reload L3 {a} for ash"]
}

test "a car is taken back from the last dealer, to a stop that's added for it" {
  var saved = three_cars_after("UNLOADED mon L1")
  for line in ["REROUTE mon depot", "REDIRECT mon depot {c}"] { _ = change(edit saved, line, 0) }
  expect send(edit saved, "SHOW LOAD mon").contains("* route ash birch cedar depot\n")
  expect refusal(edit saved, "REDIRECT mon depot {b}") == "ERR conflict birch has been closed"
  expect send(edit saved, "CLOSE mon cedar").starts_with("ERR order still on the ground: {c}.")
  obey_until(edit saved, "CLOSE mon depot")
  expect send(edit saved, "CLOSE mon depot") == "OK DONE -- every car is delivered"
}

test "a stop can be dropped once it has no cars" {
  var saved = three_cars_after("SCAN mon {b}")
  (line, record): (Text, Text) = each(
    ("LEAVE mon {b}", "left {b}"),
    ("REDIRECT mon cedar {b}", "car {b} cedar height=1500 weight=1500 was=birch"),
  )
  accept(edit saved, [line, "REROUTE mon ash cedar"])
  expect send(edit saved, "SHOW LOAD mon").contains("* {record}\n")
  obey_until(edit saved, "CLOSE mon ash")
  expect send(edit saved, "CLOSE mon ash") == "OK ARRIVE mon cedar -- drive there"
}

test "a REROUTE that breaks a rule is told why" {
  var saved = three_cars_after("ARRIVE mon ash")
  longest = "REROUTE mon birch cedar {List.filled_by(13, stop => samples.dealer(stop)).join(" ")}"
  for (line, reply) in [
    ("REROUTE mon cedar", "ERR conflict {b} is bound for birch"),
    ("REROUTE mon birch ash cedar", "ERR conflict ash has been reached"),
    ("REROUTE mon", "ERR conflict name at least one stop"),
    ("REROUTE mon birch cedar Birch", "ERR bad name each dealer once"),
    ("{longest} elm", "ERR full a route has at most 16 stops"),
  ] {
    expect refusal(edit saved, line) == reply
  }

  accept(edit saved, [longest, "SCAN mon {a}"])
  expect refusal(edit saved, "REROUTE mon birch cedar") == "ERR busy the driver may be moving {a}"
  obey_until(edit saved, "DONE")
}

// ## Any change

test "a change that alters nothing keeps the plan and the prompt, even a scan" {
  var saved = started(samples.buried_load_lines())
  obey_until(edit saved, "UNLOADED mon L2")
  before = everything_shown(edit saved)
  plan = change(edit saved, "REDIRECT mon birch {b}", 1)
  expect everything_shown(edit saved) == before

  accept(edit saved, ["UNLOADED mon L2"])
  expect change(edit saved, "REDIRECT mon birch {b}", 0).lines()[1..] == plan.lines()[1..]
}

test "a car that's refused on the ground isn't redirected until the driver says that it's off" {
  var saved = three_cars_after("ARRIVE mon ash")
  accept(edit saved, ["SCAN mon {a}"])
  expect refusal(edit saved, "REDIRECT mon cedar {a}") == "ERR busy the driver may be moving {a}"
  expect samples.prompted(send(edit saved, "NEXT mon")) == "UNLOADED mon L3"

  accept(edit saved, ["UNLOADED mon L3"])
  _ = change(edit saved, "REDIRECT mon cedar {a}", 1)
  expect moves(edit saved) == ["reload L3 {a} for cedar"]
  expect send(edit saved, "CLOSE mon ash").starts_with("ERR order")
}

test "a car that's being driven on isn't left or sent elsewhere" {
  var saved = three_cars_after("INSPECTED mon {c}")
  for line in ["LEAVE mon {c}", "REDIRECT mon ash {c}"] {
    expect refusal(edit saved, line) == "ERR busy the driver may be moving {c}"
  }

  _ = change(edit saved, "REDIRECT mon cedar {c}", 0)
  expect samples.prompted(send(edit saved, "NEXT mon")) == "PARKED mon L1"
}

test "only a load that's under way can be changed" {
  line = each("LEAVE mon {a}", "REDIRECT mon cedar {a}", "REROUTE mon cedar birch ash")
  var saved = state.new(), delivered = three_cars_after("CLOSE mon cedar")
  stages: List<List<Text>> = [
    samples.three_car_lines(),
    ["PLAN mon"],
    ["START mon", "ABANDON mon EMPTIED"],
  ]
  for lines in stages {
    accept(edit saved, lines)
    expect refusal(edit saved, line) == "ERR conflict mon isn't under way"
  }

  expect refusal(edit delivered, line) == "ERR conflict mon has been delivered"
}

test "a change that's overtaken while it's being planned is told to try again" {
  var saved = three_cars_after("PARKED mon L1")
  revision = dispatch.revise(saved.trip("mon"), :leave([a]))
  accept(edit saved, [
    each("STRAP mon L1 front-left", "LEAVE mon {b}", "REROUTE mon birch ash cedar"),
  ])
  expect dispatch.save_revision(edit saved, "mon", revision) fails Rejection { code: :busy, .. }
}
