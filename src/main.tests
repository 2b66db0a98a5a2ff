// These tests run the real main on a simulated network, disk and clock.
import tasks
import server/scenarios { checkpoint, send_sigterm, write_bytes }
import ./samples { trailer_line, vin }

with scenarios

const staff_file = "dee 2 dee-0123456789abcdef\ndan 1 dan-0123456789abcdef\n"
const flags: List<Str> = ["--listen", "127.0.0.1:8090", "--staff", "staff"]

// Starts the server, with a dispatcher on the connection "office" and a driver on "cab".
fn with_server(scenario: fn()) {
  scenarios.run(main, settings: flags, files: [("staff", staff_file)], () => {
    sign_in("office", "dee")
    sign_in("cab", "dan")
    scenario()
  })
}

fn sign_in(connection: Str, name: Str) {
  expect send(connection, "AUTH {name}-0123456789abcdef").starts_with("OK {name} ")
}

fn enter_load() {
  for request in samples.buried_load_lines() { expect send("office", request) == "OK" }
}

// Sends a request on the named connection, which stays open. Returns the reply, which is empty if
// there wasn't one.
fn send(connection: Str, request: Str) -> Text {
  write_bytes(connection, "{request}\n", 10s).bytes().utf8_lossy().trim_end()
}

test "a client that doesn't sign in is cut off, and its later lines aren't run" {
  with_server(() => {
    for (first_line, answer) in [
      ("AUTH wrong", "ERR denied that token isn't known\n"),
      (trailer_line, "ERR denied begin with AUTH token\n"),
    ] {
      reply = write_bytes(first_line, "{first_line}\n{trailer_line}\n", 1s)
      expect reply.bytes() == answer
      expect reply.is_closed()
    }
  })
}

test "drivers and dispatchers can't do each other's work" {
  with_server(() => {
    expect send("cab", trailer_line) == "ERR denied only a dispatcher may do that"
    expect send("office", "START mon") == "ERR denied only a driver may do that"
    expect send("cab", "PLAN mon") == "ERR denied only a dispatcher may do that"
  })
}

test "the server doesn't start if someone's role is unclear" {
  file = each("dee 3 dee-0123456789abcdef\n", "{staff_file}dan 2 two-0123456789abcdef\n")
  scenarios.run(main, autostart: false, files: [("staff", file)], () => {
    expect scenarios.run_command(flags.join(" ")).exit_code == 2
  })
}

test "a trailer keeps its positions when its limits are corrected" {
  with_server(() => {
    expect send("office", "SHOW TRAILER rig") == "ERR missing there's no trailer rig"
    for request in [
      trailer_line,
      "POSITION rig L1 floor=600 weight=2500 share=-20",
      "POSITION rig U1 floor=2200 weight=1800 share=80",
      "POSITION rig U2 floor=2200 weight=1800 share=30",
      "REMOVE POSITION rig U2",
      trailer_line.replace("4200", "4000"),
    ] {
      expect send("office", request) == "OK"
    }

    expect send("cab", "SHOW TRAILER rig") == """
      * height=4000 gap=100 ramp=L2 payload=9000 front=5000 rear=6000 top-heavy=2000
      * U1 floor=2200 weight=1800 share=80
      * L1 floor=600 weight=2500 share=-20
      OK
      """
  })
}

test "a mistake is explained, and the connection stays open" {
  with_server(() => {
    expect send("office", "HELLO") == "ERR unknown there's no such command"
    expect send("office", "TRAILER rig height=4200") == "ERR bad payload= is missing"
    expect send("office", trailer_line) == "OK"
  })
}

test "a line that's too long closes the connection" {
  with_server(() => {
    reply = write_bytes("office", "x".repeat(2_000), 1s)
    expect reply.bytes() == "ERR bad a line has at most 1024 bytes\n"
    expect reply.is_closed()
  })
}

test "a shutdown doesn't wait for an idle client" {
  with_server(() => {
    expect send("office", trailer_line) == "OK"
    since = checkpoint()
    send_sigterm()
    expect since.exit_codes() == [0]
    expect checkpoint().at - since.at < 1000
  })
}

test "a plan never outlives an edit that races with it" {
  with_server(() => {
    enter_load()
    sign_in("other office", "dee")
    (_, removal) = simulate(
      only: [],
      () => tasks.all(
        () => send("office", "PLAN mon"),
        () => send("other office", "REMOVE CAR mon {vin(2)}"),
      ),
    )
    expect removal == "OK"
    expect not send("cab", "SHOW PLAN mon").contains(vin(2))
    expect send("office", "PLAN mon").contains(vin(1))
  })
}
