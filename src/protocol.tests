fn complaint(line: Str) -> Text {
  _ = parse(line) catch e { return e.reason }
  "none"
}

test "fields come in any order, and a name's case doesn't matter" {
  line = "TRAILER  Rig-9 rear=4 gap=6 top-heavy=5 front=3 payload=2 height=1 ramp=L7"
  limits = Limits { height: 1, payload: 2, front: 3, rear: 4, top_heavy: 5 }
  expect parse(line) == :dispatch(:describe_trailer("rig-9", Trailer { limits, gap: 6, ramp: 7 }))
}

test "a malformed request is told what's wrong" {
  for (line, reason) in [
    ("", "there's no such command"),
    ("TRAILER", "write TRAILER trailer height=MM"),
    ("TRAILER a/b", "a name is"),
    ("TRAILER a height=4.2", "height has to be a whole number from 0 to 10000"),
    ("TRAILER a height=-1", "height has to be"),
    ("TRAILER a height=10001", "height has to be"),
    ("TRAILER a height", "height has to be"),
    ("TRAILER a height=1 height=2", "give each of these once"),
    ("TRAILER a width=1", "give each of these once"),
    ("TRAILER a height=1 gap=1 payload=1 front=1 rear=1 top-heavy=1 ramp=U1", "ramp has to be"),
    ("POSITION a L9", "a position is"),
    ("POSITION a L1 floor=1 weight=1 share=201", "share has to be"),
    ("CAR a WVWZZZ1KZAW00000O b height=1 weight=1", "a VIN is"),
    ("CAR a WVWZZZ1KZAW000001 b height=1 weight=0", "weight has to be a whole number from 1"),
    ("DAMAGE a WVWZZZ1KZAW000001", "write DAMAGE"),
    ("DAMAGE a WVWZZZ1KZAW000001 dent\u{1b}[2J", "a description is"),
  ] {
    expect complaint(line).starts_with(reason)
  }
}

test "no line makes the parser panic" (line: List<u8>) {
  _ = parse(line) catch _ { return }
}
