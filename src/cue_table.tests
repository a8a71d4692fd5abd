import ./apps { long_keys, theme }
import ./key_codes { right }
import ./screens { frame_after, screen_after }

test "a row has the match's marks, instrument, bar and key" {
  expect screen_after(theme).contains("""
    │ Vow exact ●●●●●●●●●● Horn 17 down a 5th │
    │ Ambush 3 slips ●●●×●?●●+●● Oboe 2 down a tone │
    """)
}

test "both screens have the bars and the key of a match that begins and ends with a wrong note" {
  keys = "egab-afgdce"
  expect screen_after(keys).contains("│ Vow 2 slips ×●●●●●●●●× Horn 17 down a 5th │")
  expect screen_after("{keys}\r").contains("Horn, bars 17-21: down a 5th (7 semitones)")
}

// Two slips by the fourth tap are more than "a few", but ●●●×+● is the same passage.
test "the marks can show a slip sooner than it's forgiven, if another marking is in time" {
  expect screen_after("fgedd", state: apps.of_notes("Horn: F4 G4 E4 Eb4 C4 D4"))
    .contains("│ Saga 2 slips ●●●+×● Horn 1 same key │")
}

test "a row that's too narrow for every mark leaves out notes that fit, and not the slip" {
  expect screen_after(long_keys[..19], state: apps.of_long_tune(wrong_at: [16]))
    .contains("│ Z0 1 slip ●●●●●●●●●●●…×●● Harp 1 same key │")
}

test "a row shows four slips that are far apart, on a screen of any usual width" {
  frame = frame_after("{right}{long_keys}", (each(50, 61, 80, 132, 200), 12), apps.of_long_tune())
  expect ui.highlighted_text(frame).count("×") == 4
}

test "only a long bar number on a narrow screen changes the layout" {
  (width, digits) = (each(50..=200), each(1..=10))
  expect layout_for(width, 10.pow(digits - 1)) == match width - digits {
    40 => Layout.narrowest
    41..=43 => Layout.narrow
    else => Layout.usual
  }
}

test "a long bar number leaves a narrow row room for its slips" {
  bar = each(u32(999), 999_999, 1_000_000, 99_999_999, 4_294_967_295)
  frame = frame_after("{right}{long_keys}", (each(50..56), 12), apps.of_long_tune(40, bar))
  row = ui.highlighted_text(frame)
  expect row.count("×") == 4 and row.contains(" {bar} ")
}

test "the longest bar number leaves the narrowest row some of its title" {
  frame = frame_after("{right}{long_keys}", (50, 12), apps.of_long_tune(each(1, 40), 1_000_000_000))
  expect ui.highlighted_text(frame).starts_with("Z0 4 slips ×××× … 1000000000 same key")
}
