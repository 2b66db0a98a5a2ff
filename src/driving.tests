import ./samples { vin }
import ./sessions { accept, buried_load, obey_through, obey_until, send, three_cars_after }

test "the driver is prompted through loading" {
  var state = buried_load()
  expect send(edit state, "START mon") == """
    * load L1 {vin(1)} for ash
    * load L2 {vin(2)} for birch
    OK SCAN mon {vin(1)} -- it goes on L1
    """
  for (request, reply) in [
    ("SCAN mon {vin(1)}", "OK INSPECTED mon {vin(1)} -- first record any DAMAGE"),
    ("INSPECTED mon {vin(1)}", "OK PARKED mon L1 -- drive it on to L1"),
    ("PARKED mon L1", "OK STRAP mon L1 front-left -- fasten that strap"),
    ("STRAP mon L1 front-left", "OK STRAP mon L1 rear-right -- fasten that strap"),
    ("NEXT mon", "OK STRAP mon L1 rear-right -- fasten that strap"),
  ] {
    expect send(edit state, request) == reply
  }
}

test "a stop lists its moves, and stays open while a later dealer's car is on the ground" {
  var state = buried_load()
  accept(edit state, ["START mon"])
  obey_until(edit state, "ARRIVE mon ash")
  expect send(edit state, "ARRIVE mon birch").starts_with("ERR order that isn't the next step")
  expect send(edit state, "ARRIVE mon ash") == """
    * unload L2 {vin(2)} temporarily
    * deliver L1 {vin(1)} to ash
    * reload L2 {vin(2)} for birch
    OK SCAN mon {vin(2)} -- it comes off L2
    """
  expect send(edit state, "SCAN mon {vin(1)}").starts_with("ERR order {vin(1)} isn't the next car")

  obey_through(edit state, "UNLOADED mon L1")
  next = "SCAN mon {vin(2)} -- it goes on L2"
  expect send(edit state, "CLOSE mon ash")
    == "ERR order still on the ground: {vin(2)}. Next: {next}"
  expect send(edit state, "MOVES mon") == "* reload L2 {vin(2)} for birch\nOK {next}"

  obey_until(edit state, "CLOSE mon birch")
  expect send(edit state, "CLOSE mon birch") == "OK DONE -- every car is delivered"
  expect send(edit state, "SHOW LOAD mon").starts_with("* status delivered")
}

test "the driver is told how to set the upper deck before leaving" {
  var state = buried_load()
  accept(edit state, ["POSITION rig U1 floor=2000 weight=100 share=60", "PLAN mon", "START mon"])

  obey_until(edit state, "CLOSE mon yard")
  expect send(edit state, "NEXT mon")
    == "OK CLOSE mon yard -- set the upper deck to U1=2200, and travel at a height of 2200 mm"
}

test "a car isn't sent under an upper deck that's too low for it" {
  var state = buried_load()
  accept(edit state, ["POSITION rig U2 floor=1950 weight=100 share=10", "PLAN mon", "START mon"])

  // Car 1's roof is at 2100 mm as it passes through L2.
  for command in ["PARKED mon L1", "UNLOADED mon L1"] {
    obey_until(edit state, command)
    expect send(edit state, "NEXT mon").contains("raise the upper deck to at least U2=2200,")
  }
}

test "each departure has its own deck settings and travel height" {
  var state = buried_load()
  accept(edit state, [
    "POSITION rig U1 floor=1900 weight=1000 share=60",
    "POSITION rig U2 floor=1950 weight=100 share=10",
    "CAR mon {vin(3)} birch height=1300 weight=900",
    "PLAN mon",
    "START mon",
  ])

  for (stop, decks, height) in [
    ("yard", "U1=2200 U2=2000", 3500),
    ("ash", "U1=1900 U2=2000", 3200),
    ("birch", "U1=1900 U2=1950", 1950),
  ] {
    obey_until(edit state, "CLOSE mon {stop}")
    expect send(edit state, "NEXT mon").cut_text(" -- ").1
      == "set the upper deck to {decks}, and travel at a height of {height} mm"
  }
}

test "a trip can't start on a plan for a trailer that has changed since" {
  var state = buried_load()
  expect send(edit state, "NEXT mon") == "ERR conflict mon isn't under way"
  expect send(edit state, "POSITION rig L1 floor=500 weight=1000 share=60") == "OK"
  expect send(edit state, "START mon").starts_with("ERR conflict mon hasn't been planned")
}

test "a trip has its load and its trailer to itself until it ends" {
  var state = buried_load()
  accept(edit state, samples.planned_tue_lines([vin(3)]))

  accept(edit state, ["START mon"])
  for line in ["START mon", "PLAN mon", "ROUTE mon birch ash", "REMOVE CAR mon {vin(1)}"] {
    expect send(edit state, line) == "ERR conflict mon has already started"
  }

  for line in ["START tue", "REMOVE POSITION rig L2"] {
    expect send(edit state, line) == "ERR conflict rig is carrying mon"
  }

  obey_until(edit state, "DONE")
  expect send(edit state, "CAR tue {vin(1)} elm height=1 weight=1") == "OK"
  accept(edit state, ["PLAN tue"])
  expect send(edit state, "START tue").starts_with("* load")
}

test "damage is recorded during a car's inspection, and at no other time" {
  var state = buried_load()
  accept(edit state, ["START mon"])
  scratch = "DAMAGE mon {vin(1)} 5 cm scratch, left door"
  expect send(edit state, scratch).starts_with("ERR order")
  accept(edit state, ["SCAN mon {vin(1)}"])
  expect send(edit state, "DAMAGE mon {vin(2)} dent").starts_with("ERR order")
  for line in [scratch, "DAMAGE mon {vin(1)} Felge beschädigt", scratch] {
    expect send(edit state, line).starts_with("OK INSPECTED")
  }

  accept(edit state, ["INSPECTED mon {vin(1)}"])
  expect send(edit state, "DAMAGE mon {vin(1)} dent").starts_with("ERR order")
  expect send(edit state, "SHOW DAMAGE mon") == """
    * {vin(1)} 1970-01-01T00:00:00.000Z dan: 5 cm scratch, left door
    * {vin(1)} 1970-01-01T00:00:00.000Z dan: Felge beschädigt
    * {vin(2)} not inspected
    OK
    """

  obey_until(edit state, "DONE")
  expect send(edit state, "SHOW DAMAGE mon").ends_with("* {vin(2)} no damage\nOK")
}

test "a note's spacing doesn't matter but its case does, and its size is in bytes" {
  var state = three_cars_after("SCAN mon {vin(3)}")
  longest = "é".repeat(250)
  notes: List<Text> = ["dent   in  door", "dent in door", "Dent in door", longest]
  accept(edit state, notes.map(note => "DAMAGE mon {vin(3)} {note}"))
  expect send(edit state, "DAMAGE mon {vin(3)} {longest}x").starts_with("ERR bad")

  shown = send(edit state, "SHOW DAMAGE mon")
  expect shown.lines().filter_map(line => line.cut_text(" dan: ").1)
    == ["dent in door", "Dent in door", longest]
}

test "a car has at most 100 notes" {
  var state = buried_load()
  accept(edit state, ["START mon", "SCAN mon {vin(1)}"])
  for number in 1..=101 {
    expect send(edit state, "DAMAGE mon {vin(1)} chip {number}").starts_with("OK")
      == (number <= 100)
  }
}
