// These tests run the real main on a simulated network, disk and clock.
import random
import tasks
import server/scenarios { checkpoint, power_loss, send_sigterm, set_disk_fault, start, write_bytes }
import ./samples { prompted, trailer_line, vin }
import ./sessions

with scenarios

const staff_file = "dee 2 dee-0123456789abcdef\ndan 1 dan-0123456789abcdef\n"
const flags: List<Str> = ["--listen", "127.0.0.1:8090", "--staff", "staff"]

// Starts the server, with a dispatcher on the connection "office" and a driver on "cab".
fn with_server(scenario: fn()) {
  scenarios.run(main, settings: flags, files: [("staff", staff_file)], () => {
    sign_in("office", "dee")
    sign_in("cab", "dan")
    scenario()
  })
}

fn sign_in(connection: Str, name: Str) {
  expect send(connection, "AUTH {name}-0123456789abcdef").starts_with("OK {name} ")
}

// Makes these edits as the dispatcher.
fn enter(edits: [Text]) {
  for request in edits { expect send("office", request) == "OK" }
}

// Sends a request on the named connection, which stays open. Returns the reply, which is empty if
// there wasn't one.
fn send(connection: Str, request: Str) -> Text {
  write_bytes(connection, "{request}\n", 10s).bytes().utf8_lossy().trim_end()
}

test "a client that doesn't sign in is cut off, and its later lines aren't run" {
  with_server(() => {
    for (first_line, answer) in [
      ("AUTH wrong", "ERR denied that token isn't known\n"),
      (trailer_line, "ERR denied begin with AUTH token\n"),
    ] {
      reply = write_bytes(first_line, "{first_line}\n{trailer_line}\n", 1s)
      expect reply.bytes() == answer
      expect reply.is_closed()
    }
  })
}

test "a token that's nearly right gets the same refusal as any other" {
  guess = each(
    "dee",
    "dee-0123456789abcde",
    "dee-0123456789abcdee",
    "dee-0123456789abcdef0",
    "DEE-0123456789ABCDEF",
  )
  with_server(() => {
    reply = write_bytes("stranger", "AUTH {guess}\nLOADS\n", 1s)
    expect reply.bytes() == "ERR denied that token isn't known\n"
    expect reply.is_closed()
  })
}

test "drivers and dispatchers can't do each other's work" {
  with_server(() => {
    for request in samples.buried_load_lines() + [
      "HITCH mon rig",
      "PLAN mon",
      "LEAVE mon {vin(1)}",
      "REDIRECT mon birch {vin(1)}",
      "REROUTE mon birch ash",
      "ABANDON mon EMPTIED",
      "REMOVE TRAILER rig",
      "REMOVE POSITION rig L1",
      "REMOVE LOAD mon",
      "REMOVE CAR mon {vin(1)}",
    ] {
      expect send("cab", request) == "ERR denied only a dispatcher may do that"
    }

    for request in [
      "START mon",
      "SCAN mon {vin(1)}",
      "UNSCAN mon {vin(1)}",
      "DAMAGE mon {vin(1)} dent",
      "INSPECTED mon {vin(1)}",
      "PARKED mon L1",
      "STRAP mon L1 front-left",
      "UNLOADED mon L1",
      "CLOSE mon yard",
      "REOPEN mon yard",
      "ARRIVE mon ash",
    ] {
      expect send("office", request) == "ERR denied only a driver may do that"
    }
  })
}

test "the server doesn't start if someone's role is unclear" {
  file = each("dee 3 dee-0123456789abcdef\n", "{staff_file}dan 2 two-0123456789abcdef\n")
  scenarios.run(main, autostart: false, files: [("staff", file)], () => {
    expect scenarios.run_command(flags.join(" ")).exit_code == 2
  })
}

// The server doesn't start with this staff file, and says what a role has to be.
fn expect_role_refused(file: Str) {
  scenarios.run(main, autostart: false, files: [("staff", file)], () => {
    outcome = scenarios.run_command(flags.join(" "))
    expect outcome.exit_code == 2 and outcome.stderr.contains("role has to be 1 or 2")
  })
}

test "a token with no valid role stops the server, even if its owner has another" {
  line = "{each("dee 0", "dee 3", "dee 11", "dan 0")} old-0123456789abcdef\n"
  expect_role_refused(each(staff_file + line, line + staff_file))
}

test "a second token signs in, unless it's commented out" {
  (beginning, reply) =
    each(("dee 2", "OK dee dispatcher"), ("# dee 0", "ERR denied that token isn't known"))
  file = "{staff_file}{beginning} old-0123456789abcdef\n"
  scenarios.run(main, settings: flags, files: [("staff", file)], () => {
    expect send("office", "AUTH dee-0123456789abcdef") == "OK dee dispatcher"
    expect send("other", "AUTH old-0123456789abcdef") == reply
  })
}

data StaffLine { name: Text, role: Int, token: Text, is_comment: Bool }

// With any of the spacing that a staff file may have.
fn StaffLine.written(self, edit rng: random.Rng) -> Text {
  indent = ["", " ", "\t"][rng.below(3)]
  hash = if @is_comment { ["#", "# "][rng.below(2)] } else { "" }
  gap = [" ", "\t", "  "][rng.below(3)]
  ending = ["\n", "\r\n", " \n\n"][rng.below(3)]
  "{indent}{hash}{@name}{gap}{@role.zero_pad(rng.between(1, 2))}{gap}{@token}{ending}"
}

test "in any staff file, a token signs in with its own line's role, or nobody does" {
  var rng = random.new(each(0..60))
  lines = List.filled_by(rng.between(1, 4), number => StaffLine {
    name: ["dee", "dan"][rng.below(2)],
    role: [1, 1, 2, 2, 2, 0, 3, 11, 1 << 30][rng.below(9)],
    token: "{number}-0123456789abcdef",
    is_comment: rng.chance(0.3),
  })

  file = ["", "\u{feff}"][rng.below(2)] + lines.map(line => line.written(edit rng)).join("")

  listed = lines.filter(line => not line.is_comment)
  is_clear = listed.all(line => {
    line.role is 1 | 2 and listed.all(other => other.name != line.name or other.role == line.role)
  })

  scenarios.run(main, autostart: is_clear, settings: flags, files: [("staff", file)], () => {
    if not is_clear {
      expect scenarios.run_command(flags.join(" ")).exit_code == 2
      return
    }

    for line in lines {
      expect send(line.token, "AUTH {line.token}")
        == if line.is_comment {
          "ERR denied that token isn't known"
        } else {
          "OK {line.name} {["driver", "dispatcher"][line.role - 1]}"
        }
    }
  })
}

test "a trailer keeps its positions when its limits are corrected" {
  with_server(() => {
    expect send("office", "SHOW TRAILER rig") == "ERR missing there's no trailer rig"
    enter([
      "TRAILER rig {samples.trailer_fields(ramp: "L2", top_heavy: 2000)}",
      "POSITION rig L1 floor=600 weight=2500 share=-20",
      "POSITION rig U1 floor=2200 weight=1800 share=80",
      "POSITION rig U2 floor=2200 weight=1800 share=30",
      "REMOVE POSITION rig U2",
      "TRAILER rig {samples.trailer_fields(height: 4000, ramp: "L2", top_heavy: 2000)}",
    ])

    expect send("cab", "SHOW TRAILER rig") == """
      * height=4000 gap=100 ramp=L2 payload=9000 front=5000 rear=6000 top-heavy=2000
      * U1 floor=2200 weight=1800 share=80
      * L1 floor=600 weight=2500 share=-20
      OK
      """
  })
}

test "a mistake is explained, and the connection stays open" {
  with_server(() => {
    expect send("office", "HELLO") == "ERR unknown there's no such command"
    expect send("office", "TRAILER rig height=4200") == "ERR bad payload= is missing"
    expect send("office", trailer_line) == "OK"
  })
}

test "commands and straps are read in one case only, and names and positions in any" {
  with_server(() => {
    drive_until("STRAP mon L1 front-left")
    expect send("cab", "next mon").starts_with("ERR unknown")
    expect send("cab", "STRAP mon L1 FRONT-LEFT").starts_with("ERR bad")
    not_text = concat(["NEXT mon", [u8(0xFF)], "\n"])
    expect write_bytes("cab", not_text, 10s).bytes() == "ERR unknown that isn't UTF-8\n"

    // Nobody changes roles by signing in again.
    expect send("cab", "AUTH dee-0123456789abcdef").starts_with("ERR unknown")
    expect send("cab", "PLAN mon").starts_with("ERR denied")

    expect send("cab", "STRAP MON l1 front-left\r")
      == "OK STRAP mon L1 rear-right -- fasten that strap"
  })
}

test "the other tests' sessions get the same replies as the server's clients" {
  with_server(() => {
    var saved = state.new()
    requests: List<(Str, Text)> = samples.three_car_lines().map(line => ("office", line)) + [
      ("office", "PLAN mon"),
      ("office", "PLAN tue"),
      ("cab", "START mon"),
      ("office", "LEAVE mon {vin(2)}"),
      ("cab", "CLOSE mon yard"),
      ("cab", "SHOW LOAD mon"),
    ]
    for (connection, request) in requests {
      expect send(connection, request) == sessions.send(edit saved, request)
    }
  })
}

test "a line that's too long closes the connection" {
  with_server(() => {
    reply = write_bytes("office", "x".repeat(2_000), 1s)
    expect reply.bytes() == "ERR bad a line has at most 1024 bytes\n"
    expect reply.is_closed()
  })
}

test "a shutdown doesn't wait for an idle client" {
  with_server(() => {
    expect send("office", trailer_line) == "OK"
    expect write_bytes("stranger", "", 1s).bytes() == ""
    since = checkpoint()
    send_sigterm()
    expect since.exit_codes() == [0]
    expect checkpoint().at - since.at < 1000
  })
}

test "a saved edit's reply doesn't wait for the requests that were sent after it" {
  with_server(() => {
    enter(samples.buried_load_lines())
    set_disk_fault(:slow(1s))
    later = each("PLAN mon", "LOAD wed rig")
    expect write_bytes("office", "LOAD tue rig\n{later}\n", 10s).bytes() == "OK\n"
    expect write_bytes("office", "", 10s).bytes().ends_with("OK\n")
  })
}

test "a plan never outlives an edit that races with it" {
  with_server(() => {
    enter(samples.buried_load_lines())
    sign_in("other office", "dee")
    (_, removal) = simulate(
      only: [],
      () => tasks.all(
        () => send("office", "PLAN mon"),
        () => send("other office", "REMOVE CAR mon {vin(2)}"),
      ),
    )
    expect removal == "OK"
    expect not send("cab", "SHOW PLAN mon").contains(vin(2))
    expect send("office", "PLAN mon").contains(vin(1))
  })
}

// The driver has scanned car 1, and is inspecting it.
fn begin_inspection() {
  enter(samples.buried_load_lines())
  _ = send("office", "PLAN mon")
  _ = send("cab", "START mon")
  expect send("cab", "SCAN mon {vin(1)}").starts_with("OK INSPECTED")
}

test "a trip carries on where it was after a power failure at every step" {
  with_server(() => {
    begin_inspection()
    var reply = send("cab", "DAMAGE mon {vin(1)} dent"), steps = 0
    while prompted(reply) != "DONE" {
      power_loss()
      start([])
      steps += 1
      sign_in("cab {steps}", "dan")
      expect send("cab {steps}", "NEXT mon") == reply.lines().last()
      reply = send("cab {steps}", prompted(reply))
    }

    expect steps == 30
    expect send("cab {steps}", "SHOW DAMAGE mon").contains("dan: dent")
  })
}

test "whatever fails, a confirmed damage note is kept, and sending it again doesn't double it" {
  with_server(() => {
    begin_inspection()
    request = "DAMAGE mon {vin(1)} dent"
    reply = simulate(() => send("cab", request))

    sign_in("later", "dan")
    if not reply.starts_with("OK") { expect send("later", request).starts_with("OK") }
    expect send("later", "SHOW DAMAGE mon").count("dan: dent") == 1
  })
}

test "a step that can't be saved isn't confirmed" {
  with_server(() => {
    begin_inspection()
    set_disk_fault(:full)
    expect send("cab", "INSPECTED mon {vin(1)}").starts_with("ERR down")
    expect send("cab", "NEXT mon").starts_with("OK INSPECTED")

    set_disk_fault(:ok)
    expect send("cab", "INSPECTED mon {vin(1)}").starts_with("OK PARKED")
  })
}

// Sends each request on its own connection at the same time, and returns how many were accepted.
fn race(requests: [(Str, Text)]) -> Int {
  for index, (name, _) in requests { sign_in("racer {index}", name) }
  replies = simulate(
    only: [],
    () => tasks.map_index(requests.size, index => send("racer {index}", requests[index].1)),
  )
  expect replies.all(reply => not reply.is_empty())
  replies.count(reply => not reply.starts_with("ERR"))
}

test "when two drivers confirm the same step at once, it counts once" {
  with_server(() => {
    begin_inspection()
    for request in ["INSPECTED mon {vin(1)}", "PARKED mon L1"] { _ = send("cab", request) }
    expect race([("dan", "STRAP mon L1 front-left"), ("dan", "STRAP mon L1 front-left")]) == 1
    expect prompted(send("cab", "NEXT mon")) == "STRAP mon L1 rear-right"
  })
}

test "a start that races with another use of its trailer or an edit has one winner" {
  with_server(() => {
    enter(samples.buried_load_lines())
    enter(samples.tue_lines([vin(3)]))
    for name in ["mon", "tue"] { expect send("office", "PLAN {name}").ends_with("OK") }
    rival: (Str, Text) =
      each(("dan", "START tue"), ("dee", "REMOVE POSITION rig L2"), ("dee", "ROUTE mon birch ash"))
    expect race([("dan", "START mon"), rival]) == 1
  })
}

// ## Changes to a trip

// Starts the three cars' trip, and follows its prompts until this one comes up.
fn drive_until(wanted: Str) {
  enter(samples.three_car_lines())
  expect send("office", "PLAN mon").ends_with("OK")
  var reply = send("cab", "START mon")
  while prompted(reply) != wanted { reply = send("cab", prompted(reply)) }
}

test "a change that was answered survives a power failure" {
  with_server(() => {
    drive_until("CLOSE mon ash")
    plan = send("office", "REDIRECT mon cedar {vin(1)}")
    expect plan.starts_with("* temporary-unloads 1\n")
    power_loss()
    start([])

    sign_in("later", "dan")
    expect send("later", "SHOW PLAN mon") == plan
    expect send("later", "SHOW LOAD mon").contains("{vin(1)} cedar height=1500 weight=2000 was=ash")
    var reply = send("later", "MOVES mon")
    expect reply.starts_with("* reload L3 {vin(1)} for cedar\nOK SCAN")
    for _ in 0..8 { reply = send("later", prompted(reply)) }
    expect reply.starts_with("* unload L3 {vin(1)} temporarily\n* deliver L2 {vin(2)} to birch\n")
  })
}

test "whatever fails, a change is kept whole or not at all, and is kept if it was confirmed" {
  with_server(() => {
    drive_until("CLOSE mon ash")
    reply = simulate(() => send("office", "REDIRECT mon cedar {vin(1)}"))

    sign_in("later", "dan")
    is_kept = send("later", "SHOW LOAD mon").contains("was=ash")
    expect send("later", "MOVES mon").starts_with("* reload") == is_kept
    expect is_kept or not reply.ends_with("OK")
  })
}

test "when a change races with a step that it rules out, there's one winner" {
  (step, change): (Text, Text) = each(
    ("CLOSE mon ash", "REDIRECT mon cedar {vin(1)}"),
    ("INSPECTED mon {vin(2)}", "LEAVE mon {vin(2)}"),
    ("PARKED mon L2", "LEAVE mon {vin(2)}"),
    ("ARRIVE mon ash", "REROUTE mon birch ash cedar"),
  )
  with_server(() => {
    drive_until(step)
    expect race([("dee", change), ("dan", step)]) == 1
  })
}

test "when two changes race, each that's accepted is kept" {
  with_server(() => {
    drive_until("SCAN mon {vin(3)}")
    accepted = race([("dee", "LEAVE mon {vin(1)}"), ("dee", "LEAVE mon {vin(2)}")])
    expect accepted >= 1 and send("cab", "SHOW LOAD mon").count("* left") == accepted
  })
}

// ## Taking back a scan

test "an UNSCAN that was answered survives a power failure" {
  with_server(() => {
    drive_until("UNLOADED mon L3")
    prompt = send("cab", "UNSCAN mon {vin(1)}")
    expect prompt == "OK STRAP mon L3 front-left -- fasten that strap"
    power_loss()
    start([])

    sign_in("later cab", "dan")
    sign_in("later office", "dee")
    expect send("later cab", "UNSCAN mon {vin(1)}").starts_with("ERR order")
    expect send("later office", "REDIRECT mon cedar {vin(1)}")
      .starts_with("* temporary-unloads 1\n")
    var reply = send("later cab", "NEXT mon")
    expect reply == prompt
    for _ in 0..4 {
      expect send("later cab", "CLOSE mon ash").starts_with("ERR order")
      reply = send("later cab", prompted(reply))
    }

    expect prompted(reply) == "CLOSE mon ash"
  })
}

test "when an UNSCAN races with the move or another UNSCAN, there's one winner" {
  rival: Text = each("UNLOADED mon L3", "UNSCAN mon {vin(1)}")
  with_server(() => {
    drive_until("UNLOADED mon L3")
    expect race([("dan", "UNSCAN mon {vin(1)}"), ("dan", rival)]) == 1
  })
}

// ## Reopening a stop

test "a REOPEN that was answered survives a power failure" {
  with_server(() => {
    drive_until("ARRIVE mon birch")
    prompt = send("cab", "REOPEN mon ash")
    expect prompt == "OK CLOSE mon ash -- travel at a height of 2000 mm"
    power_loss()
    start([])

    sign_in("later cab", "dan")
    sign_in("later office", "dee")
    expect send("later cab", "NEXT mon") == prompt
    expect send("later office", "REDIRECT mon cedar {vin(1)}")
      .starts_with("* temporary-unloads 1\n")
    expect send("later cab", "MOVES mon")
      == "* reload L3 {vin(1)} for cedar\nOK SCAN mon {vin(1)} -- it goes on L3"
    expect prompted(send("later cab", "SCAN mon {vin(1)}")) == "PARKED mon L3"
    expect prompted(send("later cab", "PARKED mon L3")) == "STRAP mon L3 front-left"
  })
}

test "after a power failure, a delivered load reopens only if no later trip had started" {
  has_started = each(true, false)
  with_server(() => {
    drive_until("DONE")
    enter(samples.tue_lines([vin(3)]))
    if has_started {
      expect send("office", "PLAN tue").ends_with("OK")
      expect send("cab", "START tue").starts_with("* load")
      expect send("office", "ABANDON tue EMPTIED") == "OK"
    }

    expect send("office", "REMOVE LOAD tue") == "OK"
    power_loss()
    start([])

    sign_in("later", "dan")
    expect send("later", "REOPEN mon cedar")
      .starts_with(if has_started { "ERR conflict" } else { "OK CLOSE" })
  })
}

test "whatever fails, a delivered load is reopened with its trailer or not at all" {
  with_server(() => {
    drive_until("DONE")
    reply = simulate(() => send("cab", "REOPEN mon cedar"))

    sign_in("later", "dee")
    is_kept = send("later", "LOADS") == "* mon at cedar\nOK"
    expect is_kept or not reply.starts_with("OK")
    expect send("later", "REMOVE TRAILER rig")
      == if is_kept { "ERR conflict rig is carrying mon" } else { "OK" }
  })
}

test "when a REOPEN races with an ARRIVE or another REOPEN, there's one winner" {
  rival: Text = each("ARRIVE mon ash", "REOPEN mon yard")
  with_server(() => {
    drive_until("ARRIVE mon ash")
    expect race([("dan", "REOPEN mon yard"), ("dan", rival)]) == 1
  })
}

test "when a delivered load's REOPEN races with a use of its trailer or car, there's one winner" {
  rival: (Str, Text) = each(
    ("dan", "START tue"),
    ("dee", "REMOVE POSITION rig L2"),
    ("dee", "CAR tue {vin(3)} elm height=1 weight=1"),
    ("dee", "REMOVE LOAD mon"),
  )
  with_server(() => {
    drive_until("DONE")
    enter(samples.tue_lines([vin(4)]))
    expect send("office", "PLAN tue").ends_with("OK")
    expect race([("dan", "REOPEN mon cedar"), rival]) == 1
  })
}

test "a change that races with a REOPEN never undoes it" {
  with_server(() => {
    drive_until("ARRIVE mon ash")
    accepted = race([("dee", "REROUTE mon birch ash cedar"), ("dan", "REOPEN mon yard")])
    shown = send("cab", "SHOW LOAD mon")
    expect shown.starts_with("* status at the yard\n")
    expect shown.contains("* route birch ash cedar\n") == (accepted == 2)
  })
}
