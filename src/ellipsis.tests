test in_middle {
  "Forest_Loop", 11 => "Forest_Loop"
  "Forest_Loop", 10 => "Fore…_Loop"
  "Forest_Loop", 1  => "…"
}

test at_start {
  "act/Chase.mid", 13 => "act/Chase.mid"
  "act/Chase.mid", 12 => "…t/Chase.mid"
  "act/Chase.mid", 1  => "…"
}

test "whatever a name holds, it fits and keeps its last letter" (text: Text, extra: u8) {
  name = "{text}{each("", "\t", "\t\x1b\u{200e}👩‍🎤")}{text}z"
  room = 4 + Int(extra) % 30
  for shown in [at_start(name, room), in_middle(name, room)] {
    expect tui.display_width(shown) <= room and shown.ends_with("z")
  }
}
