import ./samples { trailer_fields, trailer_line, vin }
import ./sessions { accept, buried_load, obey_until, send, state_after }

fn two_loads() -> State {
  mon_lines: List<Text> = [
    "TRAILER rig {trailer_fields(ramp: "L2", top_heavy: 2000)}",
    "POSITION rig U1 floor=2000 weight=2000 share=60",
    "POSITION rig L1 floor=500 weight=2500 share=60",
    "LOAD mon rig",
    "ROUTE mon ash birch",
    "CAR mon {vin(1)} ash height=1400 weight=1200",
    "CAR mon {vin(2)} birch height=1600 weight=1900",
  ]
  state_after(mon_lines + samples.tue_lines([]))
}

// The load "mon" on the trailer "rig". The cars' VINs count from 1.
fn load_on(positions: [Str], route: Str, cars: [Str]) -> State {
  var lines: List<Text> = [trailer_line, "LOAD mon rig", "ROUTE mon {route}"]
  for position in positions { lines.push("POSITION rig {position}") }
  for at, car in cars { lines.push("CAR mon {vin(at + 1)} {car}") }
  state_after(lines)
}

// Makes an edit, and returns the plan that "mon" then gets, or why it gets none.
fn plan_after(edit state: State, request: Str) -> Text {
  expect send(edit state, request) == "OK"
  reply = send(edit state, "PLAN mon")
  expect reply.starts_with("ERR") or send(edit state, "SHOW PLAN mon") == reply
  reply
}

test "cars keep their dealers when the route changes" {
  var state = two_loads()
  expect send(edit state, "ROUTE mon birch cedar ash") == "OK"
  expect send(edit state, "SHOW LOAD mon") == """
    * status draft
    * trailer rig
    * route birch cedar ash
    * car {vin(1)} ash height=1400 weight=1200
    * car {vin(2)} birch height=1600 weight=1900
    OK
    """
}

test "a request that would spoil a load is told why" {
  var state = two_loads()
  for (line, reply) in [
    ("LOAD mon rig", "ERR conflict there's already a load mon"),
    ("LOAD wed van", "ERR missing there's no trailer van"),
    ("HITCH mon van", "ERR missing there's no trailer van"),
    ("ROUTE wed ash", "ERR missing there's no load wed"),
    ("ROUTE mon ash", "ERR conflict {vin(2)} is bound for birch"),
    ("ROUTE mon ash birch ash", "ERR bad a route visits each dealer once"),
    ("ROUTE tue a b c d e f g h i j k l m n o p q", "ERR full a route has at most 16 stops"),
    ("CAR mon {vin(3)} cedar height=1 weight=1", "ERR missing cedar isn't on the route"),
    ("CAR mon {vin(1)} ash height=1 weight=1", "ERR conflict {vin(1)} is already in this load"),
    ("REMOVE CAR mon {vin(3)}", "ERR missing {vin(3)} isn't in this load"),
  ] {
    expect send(edit state, line) == reply
  }
}

test "a car is in one load at a time" {
  var state = two_loads()
  request = "CAR tue {vin(1).lower_ascii()} elm height=1400 weight=1200"
  expect send(edit state, request) == "ERR conflict {vin(1)} is in load mon"
  expect send(edit state, "REMOVE CAR mon {vin(1)}") == "OK"
  expect send(edit state, request) == "OK"
}

test "a load has at most 16 cars" {
  var state = two_loads()
  for number in 3..=17 {
    reply = send(edit state, "CAR mon {vin(number)} ash height=1 weight=1")
    expect reply == if number <= 16 { "OK" } else { "ERR full a load has at most 16 cars" }
  }
}

test "a plan shows each leg's readings, deck heights and positions" {
  var state = two_loads()
  reply = send(edit state, "PLAN mon")
  expect send(edit state, "SHOW PLAN mon") == reply
  expect reply == """
    * temporary-unloads 0
    * leg to ash height=3600 payload=3100 front=1860 rear=1240 top-heavy=700 U1=2000
    *   U1 {vin(2)} birch
    *   L1 {vin(1)} ash
    * leg to birch height=3600 payload=1900 front=1140 rear=760 top-heavy=1900 U1=2000
    *   U1 {vin(2)} birch
    OK
    """
}

// A trailer with two upper positions, and three lower ones of which one bears only 1600 kg.
fn two_decks(weak: Str) -> State {
  var lines: List<Text> = [trailer_line]
  for label in ["U1", "U2"] {
    lines.push("POSITION rig {label} floor=2100 weight=2500 share=50")
  }

  for label in ["L1", "L2", "L3"] {
    weight = if label == weak { 1600 } else { 2500 }
    lines.push("POSITION rig {label} floor=500 weight={weight} share=50")
  }

  state_after(lines)
}

test "a car that fits on the lower deck doesn't ride on top" {
  var state = two_decks("L1")
  accept(edit state, [
    "LOAD mon rig",
    "ROUTE mon ash",
    "CAR mon {vin(1)} ash height=1700 weight=2000",
  ])

  // The other three cars may be planned for, and then left in the yard.
  var lines: List<Text> = ["PLAN mon"]
  if each(false, true) {
    others = [2, 3, 4].map(number => "CAR mon {vin(number)} ash height=1500 weight=1500")
    lines = others + ["PLAN mon", "START mon", "LEAVE mon {vin(2)} {vin(3)} {vin(4)}"]
  }

  accept(edit state, lines)
  plan = send(edit state, "SHOW PLAN mon")
  expect plan.contains(" top-heavy=-2000 ")
  expect (plan.contains("L2 {vin(1)}") and plan.contains(" height=2300 "))
    or (plan.contains("L3 {vin(1)}") and plan.contains(" height=2200 "))
}

test "the upper deck is used if the lower alone would bury a car" {
  var state = two_decks("L3")
  accept(edit state, samples.three_car_load() + ["PLAN mon"])

  plan = send(edit state, "SHOW PLAN mon")
  expect plan.starts_with("* temporary-unloads 0\n") and plan.contains("*   U")
}

test "a load that can't be planned is told why" {
  var state = two_loads()
  expect send(edit state, "PLAN tue") == "ERR conflict the load has no cars"
  expect send(edit state, "POSITION rig L1 floor=1200 weight=2500 share=60") == "OK"
  expect send(edit state, "PLAN mon")
    == "ERR unfit the best layout found for leaving the yard is 100 mm over the height limit"
  expect send(edit state, "REMOVE POSITION rig U1") == "OK"
  expect send(edit state, "PLAN mon") == "ERR unfit the trailer has room for 1 car"
}

test "an edit to a load or its trailer voids its plan, even one that's still being worked out" {
  var state = two_loads()
  accept(edit state, ["PLAN mon"])
  earlier = state.plan("mon")
  request: Text = each("ROUTE mon birch ash", "REMOVE CAR mon {vin(1)}", "REMOVE POSITION rig U1")
  expect send(edit state, request) == "OK"
  expect send(edit state, "SHOW PLAN mon").starts_with("ERR conflict mon hasn't been planned")
  expect state.save_plan("mon", earlier) fails Rejection { code: :busy, .. }
}

test "a plan stays void when its trailer is put back as it was" {
  var state = buried_load()
  description = samples.two_car_trailer()
  accept(edit state, description)
  expect send(edit state, "LOADS") == "* mon planned\nOK"

  lowering: Text = "TRAILER rig {trailer_fields(height: 4000, ramp: "L2", top_heavy: 2000)}"
  request: Text = each("REMOVE POSITION rig L2", "REMOVE TRAILER rig", lowering)
  accept(edit state, [request] + description)
  expect send(edit state, "START mon").starts_with("ERR conflict mon hasn't been planned")

  accept(edit state, ["PLAN mon"])
  expect send(edit state, "START mon").starts_with("* load")
}

test "an abandoned load frees its cars and its trailer, and keeps its notes until it's removed" {
  var state = buried_load()
  accept(edit state, ["START mon", "SCAN mon {vin(1)}", "DAMAGE mon {vin(1)} dent"])

  expect send(edit state, "REMOVE LOAD mon") == "ERR conflict mon is under way"
  expect send(edit state, "REMOVE TRAILER rig") == "ERR conflict rig is carrying mon"
  expect send(edit state, "ABANDON mon") == "ERR bad write ABANDON load EMPTIED"
  expect send(edit state, "ABANDON mon EMPTIED") == "OK"
  expect send(edit state, "INSPECTED mon {vin(1)}") == "ERR conflict mon isn't under way"
  expect send(edit state, "START mon") == "ERR conflict mon has already started"
  expect send(edit state, "SHOW DAMAGE mon").contains("dan: dent")

  accept(edit state, samples.planned_tue_lines([vin(1)]))

  expect send(edit state, "START tue").starts_with("* load")
  expect send(edit state, "LOADS") == "* mon abandoned\n* tue at the yard\nOK"
  expect send(edit state, "REMOVE LOAD mon") == "OK"
  expect state.damage_notes("mon", vin(1)).is_empty()
}

test "a delivered load can't be abandoned" {
  var state = buried_load()
  accept(edit state, ["START mon"])
  obey_until(edit state, "DONE")
  expect send(edit state, "ABANDON mon EMPTIED") == "ERR conflict mon has been delivered"
}

test "a load whose trailer is removed loses its plan, and can be hitched to another" {
  var state = buried_load()
  expect send(edit state, "REMOVE TRAILER rig") == "OK"
  expect send(edit state, "LOADS") == "* mon draft\nOK"
  expect send(edit state, "PLAN mon") == "ERR missing there's no trailer rig"
  accept(edit state, samples.two_car_trailer("van") + ["HITCH mon van"])

  expect send(edit state, "SHOW LOAD mon").contains("* trailer van\n")
}

test "a load whose trailer is removed keeps its cars, and can be removed but not edited" {
  var state = state_after(samples.three_car_lines() + ["PLAN mon"])
  expect send(edit state, "SHOW DAMAGE mon").starts_with("ERR conflict")
  expect send(edit state, "HITCH mon rig") == "OK"
  expect send(edit state, "LOADS") == "* mon draft\nOK"

  accept(edit state, ["REMOVE TRAILER rig"])
  for line in ["ROUTE mon cedar birch ash", "REMOVE CAR mon {vin(1)}"] {
    expect send(edit state, line) == "ERR missing there's no trailer rig"
  }

  expect send(edit state, "SHOW LOAD mon").count("* car ") == 3
  expect send(edit state, "REMOVE LOAD mon") == "OK"
}

test "a ramp that's behind every position is in no car's way" {
  var state = load_on(
    ["U1 floor=2100 weight=2500 share=50", "L1 floor=500 weight=1600 share=50"],
    "ash birch",
    ["ash height=1500 weight=2000", "birch height=1500 weight=1500"],
  )
  for (ramp, shown, unloads) in [("l1", "L1", 1), ("L2", "L2", 0), ("none", "none", 0)] {
    expect plan_after(edit state, "TRAILER rig {trailer_fields(ramp: ramp)}")
      .starts_with("* temporary-unloads {unloads}\n")
    expect send(edit state, "SHOW TRAILER rig").contains(" ramp={shown} ")
  }

  expect send(edit state, "TRAILER rig {trailer_fields(ramp: "NONE")}").starts_with("ERR bad")
}

test "loads are listed by name, 100 at a time" {
  var state = buried_load()
  for name in 100..=200 { expect send(edit state, "LOAD {name} rig") == "OK" }
  expect send(edit state, "LOADS").ends_with("* 199 draft\nOK")
  expect send(edit state, "LOADS 199") == "* 200 draft\n* mon planned\nOK"
}

// ## The optional limits

fn with_lift(lift: Int) -> Text { "{trailer_line} lift={lift}" }

test "a car is buried only if the front would otherwise be lifted too far" {
  var state = load_on(
    ["L1 floor=500 weight=2500 share=40", "L2 floor=500 weight=2500 share=-40"],
    "ash birch",
    ["ash height=1500 weight=2400", "birch height=1500 weight=1200"],
  )
  expect plan_after(edit state, with_lift(480)) == """
    * temporary-unloads 0
    * leg to ash height=2000 payload=3600 front=-480 rear=4080 top-heavy=-3600
    *   L1 {vin(2)} birch
    *   L2 {vin(1)} ash
    * leg to birch height=2000 payload=1200 front=480 rear=720 top-heavy=-1200
    *   L1 {vin(2)} birch
    OK
    """
  expect plan_after(edit state, with_lift(479)) == """
    * temporary-unloads 1
    * leg to ash height=2000 payload=3600 front=480 rear=3120 top-heavy=-3600
    *   L1 {vin(1)} ash
    *   L2 {vin(2)} birch
    * leg to birch height=2000 payload=1200 front=480 rear=720 top-heavy=-1200
    *   L1 {vin(2)} birch
    OK
    """
}

test "half a kilogram too much off either end is refused" {
  position = "L1 floor=500 weight=2500 share={each(110, -10)}"
  var state = load_on([position], "ash", ["ash height=1500 weight=1005"])
  expect plan_after(edit state, with_lift(100))
    == "ERR unfit the best layout found for leaving the yard is 1 kg over the lift limit"
  expect plan_after(edit state, with_lift(101)).ends_with("OK")
  expect plan_after(edit state, with_lift(0)).ends_with("is 101 kg over the lift limit")
  expect plan_after(edit state, trailer_line).ends_with("OK")
}

test "a car that's too tall to go under a fixed deck rides on it" {
  upper = "U1 floor=2100 weight=2500 share=50"
  var state = load_on(["L1 floor=500 weight=2500 share=50"], "ash", [
    "ash height=1700 weight=2200",
    "ash height=1450 weight=1300",
  ])

  // The order that they're entered in doesn't matter.
  if each(false, true) {
    accept(edit state, ["REMOVE CAR mon {vin(1)}", "CAR mon {vin(1)} ash height=1700 weight=2200"])
  }

  expect plan_after(edit state, "POSITION rig {upper} highest=2100") == """
    * temporary-unloads 0
    * leg to ash height=3800 payload=3500 front=1750 rear=1750 top-heavy=900 U1=2100
    *   U1 {vin(1)} ash
    *   L1 {vin(2)} ash
    OK
    """

  // It's the position's limit, so the trailer's own line leaves it alone.
  expect send(edit state, trailer_line) == "OK"
  expect send(edit state, "SHOW TRAILER rig").contains("* {upper} highest=2100\n")
}

test "an empty upper position has to rise far enough for a car to pass" {
  upper = "POSITION rig U2 floor=2000 weight=1000 share=50"
  lower: List<Str> = each(
    ["L1 floor=400 weight=2500 share=50", "L2 floor=700 weight=1000 share=50"],
    ["L1 floor=700 weight=2500 share=50"],
  )
  var state = load_on(lower, "ash", ["ash height=1700 weight=2000"])
  expect plan_after(edit state, "{upper} highest=2400")
    == "ERR unfit the best layout found for leaving the yard "
      + "needs U2 100 mm above its highest setting"
  expect plan_after(edit state, "{upper} highest=2500")
    .ends_with("U2=2000\n*   L1 {vin(1)} ash\nOK")

  accept(edit state, ["START mon"])
  for command in ["PARKED mon L1", "UNLOADED mon L1"] {
    obey_until(edit state, command)
    expect send(edit state, "NEXT mon").contains(" -- raise the upper deck to at least U2=2500,")
  }
}

test "lift is named before reach, and the front position before one that's further short" {
  positions: List<Str> = [
    "L1 floor=500 weight=2500 share=-10",
    "U1 floor=2000 weight=0 share=50 highest=2050",
    "U2 floor=2000 weight=0 share=50 highest=2000",
  ]
  var state = load_on(positions, "ash", ["ash height=1500 weight=2000"])
  expect plan_after(edit state, with_lift(100))
    == "ERR unfit the best layout found for leaving the yard is 100 kg over the lift limit"
  expect plan_after(edit state, trailer_line).ends_with("needs U1 50 mm above its highest setting")
}

const plain_upper = "U1 floor=2000 weight=2500 share=50"

fn one_planned_car() -> State {
  var state = load_on([plain_upper], "ash", ["ash height=1 weight=1"])
  accept(edit state, ["PLAN mon"])
  state
}

test "adding, altering or removing an optional limit gives the trailer a new description" {
  for (command, description, endings) in [
    ("TRAILER", trailer_fields(), [" lift=0", " lift=100000", ""]),
    ("POSITION", plain_upper, [" highest=2000", " highest=10000", ""]),
  ] {
    var state = one_planned_car()
    for ending in endings {
      line = "{command} rig {description}{ending}"
      var started = copy state
      expect send(edit started, "START mon").starts_with("* load")
      expect send(edit started, line) == "ERR conflict rig is carrying mon"

      expect send(edit state, line) == "OK"
      expect send(edit state, "SHOW TRAILER rig").contains("* {description}{ending}\n")
      expect send(edit state, "LOADS") == "* mon draft\nOK"

      accept(edit state, ["PLAN mon", line])
      expect send(edit state, "LOADS") == "* mon planned\nOK"
    }
  }
}

test "a bad optional limit is refused, and changes nothing" {
  var state = one_planned_car()
  before = send(edit state, "SHOW TRAILER rig")
  for (line, reason) in [
    (with_lift(-1), "lift has to be a whole number from 0 to 100000"),
    (with_lift(100_001), "lift has to be a whole number from 0 to 100000"),
    ("{trailer_line} lift=", "lift has to be a whole number from 0 to 100000"),
    ("{with_lift(1)} lift=1", "give each of these once"),
    ("POSITION rig {plain_upper} highest=1999", "highest has to be a whole number from 2000 to"),
    ("POSITION rig {plain_upper} highest=10001", "highest has to be a whole number from 2000 to"),
    ("POSITION rig {plain_upper} highest", "highest has to be a whole number from 2000 to"),
    ("POSITION rig {plain_upper} highest=2500 highest=2500", "give each of these once"),
    ("POSITION rig L1 floor=500 weight=2500 share=50 highest=2500", "highest is only for an upper"),
  ] {
    expect send(edit state, line).starts_with("ERR bad {reason}")
    expect send(edit state, "SHOW TRAILER rig") == before
    expect send(edit state, "LOADS") == "* mon planned\nOK"
  }
}
