// These break each rule on the saved state on purpose, which the commands never do.
import error
import system { FakeDisk }
import server/rules
import ./samples { vin }
import ./sessions { accept, buried_load, obey_until, send }

fn State.rule_broken_by(self, make_edit: fn(edit State)) -> Text? {
  var after = copy self
  make_edit(edit after)
  sessions.broken_rule(self, after)
}

// Saves the load "mon", or removes it with its notes.
fn State.rule_broken_by_row(self, row: Load?) -> Text? {
  if row is some(kept) {
    return @rule_broken_by(saved => saved.loads.put("mon", kept))
  }

  @rule_broken_by(saved => {
    saved.loads.remove("mon")
    _ = saved.damage.remove_range(:under("mon"))
  })
}

// The driver is inspecting car 1, and has noted a dent.
fn under_way() -> State {
  var saved = buried_load()
  accept(edit saved, ["START mon", "SCAN mon {vin(1)}", "DAMAGE mon {vin(1)} dent"])

  saved
}

fn stepped(current: Trip) -> Trip {
  current.confirmed(current.expected() else panic("the trip is over"))
}

test "a damage note can be added, but not rewritten or removed" {
  before = under_way()
  note = DamageNote { remark: "chip", driver: "dan", at: Moment.epoch() }
  expect before.rule_broken_by(saved => saved.damage.put(("mon", vin(1), 1), note)) is none
  expect before.rule_broken_by(saved => saved.damage.put(("mon", vin(1), 0), note))
    == "notes are kept"
  expect before.rule_broken_by(saved => saved.damage.remove(("mon", vin(1), 0))) == "notes are kept"
}

test "a damage note can't be added for another car or load, or after the inspection" {
  var before = under_way()
  note = DamageNote { remark: "chip", driver: "dan", at: Moment.epoch() }
  expect before.rule_broken_by(saved => saved.damage.put(("mon", vin(2), 0), note))
    == "notes are timely"
  expect before.rule_broken_by(saved => saved.damage.put(("tue", vin(1), 0), note))
    == "notes are timely"
  obey_until(edit before, "PARKED mon L1")
  expect before.rule_broken_by(saved => saved.damage.put(("mon", vin(1), 1), note))
    == "notes are timely"
}

test "a load can't leave its damage notes behind" {
  var before = under_way()
  expect send(edit before, "ABANDON mon EMPTIED") == "OK"
  expect before.rule_broken_by(saved => saved.loads.remove("mon")) == "notes go with load"
}

test "a trip can't start partway through" {
  before = buried_load()
  fresh = Trip(before.plan("mon"))
  expect before.rule_broken_by_row(:started(fresh)) is none
  expect before.rule_broken_by_row(:started(stepped(fresh))) == "trips start fresh"
  expect before.rule_broken_by_row(:abandoned(fresh)) == "trips start fresh"
}

test "a trip can't start on a plan that's out of date" {
  var before = buried_load()
  stale = Trip(before.plan("mon"))
  lines: List<Text> = each(
    ["REMOVE POSITION rig L2"],
    ["REMOVE TRAILER rig"],
    ["ROUTE mon birch ash"],
    ["ROUTE mon birch ash", "PLAN mon"],
    ["REMOVE LOAD mon"],
  )
  accept(edit before, lines)
  expect before.rule_broken_by_row(:started(stale)) == "trips start fresh"
}

test "a trip can't skip a step, go back or vanish" {
  before = under_way()
  current = before.trip("mon")
  expect before.rule_broken_by_row(:started(stepped(current))) is none
  expect before.rule_broken_by_row(:abandoned(current)) is none

  refused: List<Load?> = [
    :started(stepped(stepped(current))),
    :started(Trip(current.plan)),
    :abandoned(stepped(current)),
    :planned(current.plan),
    :draft(current.plan.order),
    none,
  ]
  for row in refused { expect before.rule_broken_by_row(row) == "trips go by steps" }
}

test "a change can't add or lose a step, bring a car back, or alter a stop that was reached" {
  leave: Text = "LEAVE mon {vin(2)}"
  redirect: Text = "REDIRECT mon birch {vin(1)}"

  // The trip goes two ways from the same point, and the second is saved over the first.
  (point, one_way, other_way): (Text, List<Text>, List<Text>) = each(
    ("STRAP mon L1 front-left", [], ["STRAP mon L1 front-left", leave]),
    ("STRAP mon L1 front-left", ["STRAP mon L1 front-left"], [leave]),
    ("STRAP mon L1 front-left", [leave], []),
    ("INSPECTED mon {vin(1)}", ["INSPECTED mon {vin(1)}"], [redirect]),
    ("SCAN mon {vin(1)}", ["SCAN mon {vin(1)}", "UNLOADED mon L1"], [redirect]),
    ("ARRIVE mon ash", ["ARRIVE mon ash"], ["REROUTE mon birch ash", "ARRIVE mon birch"]),
  )
  var before = under_way()
  obey_until(edit before, point)
  var other = copy before
  accept(edit before, one_way)
  accept(edit other, other_way)
  expect before.rule_broken_by_row(other.load("mon")) == "trips go by steps"
}

test "a change can't be saved over a move that the driver has been told to make" {
  var before = under_way()
  obey_until(edit before, "ARRIVE mon ash")
  obey_until(edit before, "SCAN mon {vin(each(2, 1))}")
  var changed = copy before
  expect send(edit changed, "REDIRECT mon birch {vin(1)}").ends_with("OK")
  expect before.rule_broken_by_row(changed.load("mon")) is none

  before.loads.put("mon", :started(stepped(before.trip("mon"))))
  expect before.rule_broken_by_row(changed.load("mon")) == "moves keep plan"
}

test "an UNSCAN takes back a scan and that car's straps, and nothing else" {
  var before = under_way()
  obey_until(edit before, "ARRIVE mon ash")
  obey_until(edit before, "SCAN mon {vin(2)}")
  var scanned = copy before
  accept(edit scanned, ["SCAN mon {vin(2)}"])
  var next = scanned.trip("mon")
  next.unscan(vin(2))
  expect scanned.rule_broken_by_row(:started(next)) is none
  expect before.rule_broken_by_row(:started(next)) == "trips go by steps"

  var strapped = copy next
  for _ in 0..4 {
    strapped = stepped(strapped)
    expect scanned.rule_broken_by_row(:started(strapped)) == "trips go by steps"
  }
}

test "a reopening takes back the last CLOSE, and nothing else" {
  var before = under_way()
  obey_until(edit before, "STRAP mon L2 rear-left")
  unstrapped = before.trip("mon")
  obey_until(edit before, "ARRIVE mon ash")
  var reopened = copy before
  expect send(edit reopened, "REOPEN mon yard").starts_with("OK")
  open_yard = reopened.load("mon")
  expect before.rule_broken_by_row(open_yard) is none
  expect before.rule_broken_by_row(:started(unstrapped)) == "trips go by steps"

  expect send(edit reopened, "REDIRECT mon birch {vin(1)}").ends_with("OK")
  expect before.rule_broken_by_row(reopened.load("mon")) == "trips go by steps"

  for later in ["SCAN mon {vin(2)}", "ARRIVE mon birch"] {
    obey_until(edit before, later)
    expect before.rule_broken_by_row(open_yard) == "trips go by steps"
  }
}

test "a load that has ended can only be removed, or have its last stop reopened" {
  var abandoned = under_way(), delivered = under_way()
  current = abandoned.trip("mon")
  expect send(edit abandoned, "ABANDON mon EMPTIED") == "OK"
  obey_until(edit delivered, "DONE")

  refused: List<Load> = [
    :started(current),
    :abandoned(delivered.trip("mon")),
    :planned(current.plan),
  ]
  for before in [abandoned, delivered] {
    expect before.rule_broken_by_row(none) is none
    for row in refused { expect before.rule_broken_by_row(row) == "trips go by steps" }
  }
}

test "a load isn't reopened once it's abandoned, or its trailer has changed" {
  var before = under_way()
  (point, stop, line, rule): (Text, Text, Text, Text) = each(
    ("ARRIVE mon ash", "yard", "ABANDON mon EMPTIED", "trips go by steps"),
    ("DONE", "birch", "REMOVE POSITION rig L2", "trips resume as planned"),
    ("DONE", "birch", "REMOVE TRAILER rig", "trips resume as planned"),
  )
  obey_until(edit before, point)
  var reopened = copy before
  expect send(edit reopened, "REOPEN mon {stop}").starts_with("OK")
  expect send(edit before, line) == "OK"
  expect before.rule_broken_by_row(reopened.load("mon")) == rule
}

test "a mark can't be made early or late, or outlast a later start, and a reopening needs it" {
  var before = under_way()
  expect before.rule_broken_by(saved => saved.car_marks.put(vin(1), "mon"))
    == "marks follow delivery"

  obey_until(edit before, "DONE")
  var reopened = copy before
  expect send(edit reopened, "REOPEN mon birch").starts_with("OK")

  (rig, car): (Text, Vin) = each(("rig", vin(3)), ("van", vin(2)))
  accept(edit before, samples.two_car_trailer("van"))
  accept(edit before, samples.planned_tue_lines([car], rig))

  later: Load = :started(Trip(before.plan("tue")))
  expect before.rule_broken_by(saved => saved.loads.put("tue", later)) == "starts erase marks"

  accept(edit before, ["START tue", "ABANDON tue EMPTIED"])
  expect before.rule_broken_by_row(reopened.load("mon")) == "reopenings need marks"
  order = before.load("mon").order()
  expect before.rule_broken_by(saved => saved.mark_delivery("mon", order))
    == "marks follow delivery"
}

test "a load that was delivered before there were marks isn't reopened" {
  var saved = under_way()
  obey_until(edit saved, "DONE")
  saved.trailer_marks.clear()
  saved.car_marks.clear()
  expect send(edit saved, "REOPEN mon birch").starts_with("ERR conflict")
}

test "a removed load leaves no marks" {
  var saved = under_way()
  obey_until(edit saved, "DONE")
  for line in each([], ["REOPEN mon birch", "ABANDON mon EMPTIED"]) + ["REMOVE LOAD mon"] {
    expect send(edit saved, line).starts_with("OK")
  }

  expect saved.trailer_marks.size() == 0 and saved.car_marks.size() == 0
}

test "a trailer can't be changed or removed under a trip" {
  smaller = samples.roomy_trailer(1, none)
  outcomes: List<(State, Text?)> = [(buried_load(), none), (under_way(), "trailers in use stay")]
  for (before, expected) in outcomes {
    expect before.rule_broken_by(saved => saved.trailers.put("rig", smaller)) == expected
    expect before.rule_broken_by(saved => saved.trailers.remove("rig")) == expected
  }
}

// ## Sharing
// The store checks its unique indexes at the end of a save, so these need a real one.

with Fs, Disk, FileInfo, FileControl = FakeDisk.new()

fn save(make_edit: pure fn(edit State) fails Rejection) {
  database.change(rules.no_caller(), (saved, _) => make_edit(edit saved))
}

const duplicate = "another row has that key"

fn refusal(make_edit: pure fn(edit State)) -> Text? {
  save(saved => make_edit(edit saved)) catch error.Error(failure) { return "{failure.reason}" }
  none
}

// Plans "mon", and "tue" with another car, on the same trailer.
fn save_two_plans() {
  var entered = buried_load()
  accept(edit entered, samples.planned_tue_lines([vin(3)]))

  save(saved => {
    saved.trailers.put("rig", entered.trailer("rig"))
    for name in entered.loads.all().keys() { saved.loads.put(name, entered.load(name)) }
  })
}

test "a second trip on a trailer isn't saved until the first has ended" {
  with saved_state.Store = database.open_in("data") {
    save_two_plans()
    save(saved => saved.start_trip("mon"))
    second: Load = :started(Trip(database.state().plan("tue")))
    expect refusal(saved => saved.loads.put("tue", second)) == duplicate

    expect database.state().load("tue") is :planned(_)

    save(saved => saved.abandon_trip("mon"))
    expect save(saved => saved.loads.put("tue", second)) succeeds
  }
}

test "a car's second load isn't saved until its first has ended" {
  with saved_state.Store = database.open_in("data") {
    save_two_plans()
    proposal = database.state().plan("mon")
    first: Load = each(:draft(proposal.order), :planned(proposal), :started(Trip(proposal)))
    save(saved => saved.loads.put("mon", first))

    var second = database.state().unstarted_order("tue")
    second.add_car(vin(each(1, 2)), "elm", 1, 1)
    expect refusal(saved => saved.loads.put("tue", :draft(second))) == duplicate

    expect database.state().load("tue").order().cars.size == 1

    save(saved => if first is :started(_) {
      saved.abandon_trip("mon")
    } else {
      saved.remove_load("mon")
    })

    expect save(saved => saved.loads.put("tue", :draft(second))) succeeds
  }
}
