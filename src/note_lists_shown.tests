// The rules for writing a note list, followed all the way to the screen.
import ./apps
import ./key_codes { left }
import ./screens { screen_after }

test "three silent bars end a phrase, and the taps beyond it are missing" {
  state = apps.of_notes(
    each(
      "Flute: C4 D4 E4\nFlute @5: F4 G4",
      "Flute: C4 D4 E4 | r | | r | F4 G4",
      "Flute: C4 D4 E4\nFlute @90: F4 G4",
    )
  )
  expect screen_after("cdefg", state: state).contains("│ Saga 2 slips ●●●?? Flute 1 same key │")
  expect screen_after("cdefg\r", state: state).contains("│ Flute, bar 1: same key │")
  expect screen_after("{left}{each("cdefg", "\tuuuu")}", state: state).contains("No cue fits")
}

test "two silent bars don't end a phrase, and nor do bars that a tied note sounds in" {
  (notes, bars) = each(
    ("Flute: C4 D4 E4\nFlute @4: F4 G4", "1-4"),
    ("Flute: C4 D4 E4~ | E4~ | E4~ | E4 | F4 G4", "1-5"),
    ("Flute: C4 D4 E4~ | E4 | r | r | F4 G4", "1-5"),
  )
  expect screen_after("cdefg\r", state: apps.of_notes(notes))
    .contains("│ Flute, bars {bars}: same key │\n│ Passage 1 of 1: exact │")
}

test "a double bar line adds no bar, but two with a space between them do" {
  (notes, bars) = each(
    ("Flute: G4 G4 || C4 D4 E4 F4 G4", "bar 2"),
    ("Flute: G4 G4 ||\nFlute: C4 D4 E4 F4 G4", "bar 2"),
    ("Flute: G4 G4 | | C4 D4 E4 F4 G4", "bar 3"),
    ("Flute: C4 D4 E4~ || E4 F4 G4", "bars 1-2"),
  )
  expect screen_after("cdefg\r", state: apps.of_notes(notes))
    .contains("│ Flute, {bars}: same key │\n│ Passage 1 of 1: exact │")
}

test "names that differ only in case are one instrument, shown as it's first written" {
  state = apps.of_notes("Horn: G3 G3 | C4 D4 E4\nhorn: F4 G4")
  expect screen_after("", state: state).contains("│ Saga Horn │")
  expect screen_after("cdefg\r", state: state)
    .contains("│ Horn, bars 2-3: same key │\n│ Passage 1 of 1: exact │")
}
