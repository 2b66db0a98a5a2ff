fn behind(ramp: Bay?, label: Str) -> Text {
  limits = Limits { height: 0, payload: 0, front: 0, rear: 0, top_heavy: 0 }
  rig = Trailer { limits, gap: 0, ramp }
  slot = slots.from_label(label) else panic("not a position")
  var found = List<Text>()
  for other in 0..slot_count {
    if rig.is_behind(slot, other) { found.push(slots.label(other)) }
  }

  found.join(" ")
}

test "a lower car only passes through the lower positions behind it" {
  expect behind(1, "L6") == "L7 L8"
  expect behind(1, "L8") == ""
}

test "an upper car also passes through the lower positions that its ramp comes down on" {
  expect behind(7, "U6") == "U7 U8 L7 L8"
  expect behind(1, "U8") == "L1 L2 L3 L4 L5 L6 L7 L8"
  expect behind(none, "U6") == "U7 U8"
}
