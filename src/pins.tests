// Pins, as they're seen on both screens. app.tests compares them with a slow model.
import extra/term_ui as ui
import ./apps { long_keys, theme }
import ./key_codes { down, end, escape, home, keys_of, left, right, up }
import ./screens { Rows, Width, Window, chosen_title, frame_after, screen_after, titles }

const pin_title_screen = "{theme}{down}{down} "

test "Space lifts a cue to the top, and chooses the one that was below it" {
  frame = frame_after(pin_title_screen, (120, 24), apps.demo())
  expect titles(frame) == [
    "* Title Screen",
    "Farewell at the Pier",
    "Mira's Theme",
    "A Mother's Lullaby",
    "The Last Stair",
    "Victory Fanfare",
  ]
  expect frame.text().contains("6 of 12 cues: 3 exact, 3 approximate")
  expect chosen_title(frame) == "A Mother's Lullaby"
}

test "opened matches follow the list's new order, and Space does nothing in one" {
  opened = "{pin_title_screen}\r"
  expect screen_after(opened, state: apps.demo()).contains("A Mother's Lullaby (match 4 of 6)")
  expect screen_after("{opened}{up}", state: apps.demo()).contains("Mira's Theme (match 3 of 6)")
  expect screen_after("{opened}{up.repeat(3)}", state: apps.demo())
    .contains("╭ Title Screen (match 1 of 6)")
  then = each("", escape)
  expect screen_after("{opened}{up} {then}", state: apps.demo())
    == screen_after("{opened}{up}{then}", state: apps.demo())
}

test "pinned cues keep their usual order, and Space takes a pin off" {
  var window = Window.new(apps.demo())
  both = window.after("{pin_title_screen}{up} ", (120, 24))
  expect titles(both)[..3] == ["* Mira's Theme", "* Title Screen", "Farewell at the Pier"]
  one = window.after("{home} ", (120, 24))
  expect titles(one)[..3] == ["* Title Screen", "Farewell at the Pier", "Mira's Theme"]
  expect chosen_title(one) == "* Title Screen"
}

test "a pin from before the first tap lasts through a melody, Tab and Escape" {
  var window = Window.new(apps.demo())
  frame = window.after("{end}{up} ", (80, 24))
  expect titles(frame)[0] == "* Title Screen" and titles(frame).size == 12
  expect chosen_title(frame) == "Victory Fanfare"
  for keys in [theme, "\t", escape] {
    expect titles(window.after(keys, (80, 24)))[0] == "* Title Screen"
  }
}

test "Space pins among ups and downs too" {
  frame = frame_after("\tuuudduddu{down} ", state: apps.demo())
  expect titles(frame)[0] == "* {titles(frame_after("\tuuudduddu", state: apps.demo()))[1]}"
}

test "the last cue stays chosen when it's pinned, and the chosen row is always in view" {
  var window = Window.new(apps.demo())
  pinned = window.after("{end} ", (50, 12))
  expect titles(pinned)[0] == "* Victory Fanfare" and chosen_title(pinned) == "* Victory Fanfare"
  expect chosen_title(window.after(" ", (50, 12))) == "A Mother's Lullaby"
  expect chosen_title(window.after(end, (50, 12))) == "Victory Fanfare"
}

const trees = [
  "title: Ash\nHorn: C4 D4 E4 F#4 G4 A4",
  "title: Birch\nHorn: C4 D4 Eb4 F4 G4 Ab4",
  "title: Cedar\nHorn: C4 C#4 E4 F4 G4 Bb4",
]

test "a pinned cue keeps its slips, isn't listed while it doesn't fit, and comes back pinned" {
  var window = Window.new(apps.of_texts(trees))
  expect titles(window.after("cdefga{end} ", (80, 24))) == ["* Cedar", "Ash", "Birch"]
  expect screen_after("", state: window.state.app)
    .contains("│ * Cedar 2 slips ●×●●●× Horn 1 same key │")
  empty = window.after(left, (80, 24)).text()
  expect empty.contains("No cue fits") and window.after(" ", (80, 24)).text() == empty
  expect titles(window.after(right, (80, 24))) == ["* Cedar", "Ash", "Birch"]
}

test "a pinned approximate match stays below the exact ones" {
  frame = frame_after("{theme}{end} ", (120, 24), apps.demo())
  expect titles(frame) == [
    "Farewell at the Pier",
    "Mira's Theme",
    "Title Screen",
    "* Victory Fanfare",
    "A Mother's Lullaby",
    "The Last Stair",
  ]
  expect chosen_title(frame) == "* Victory Fanfare"
}

test "a pin is on one cue, and not on another with the same title" {
  state = apps.of_files([
    ("a.notes", "title: Dawn\nHorn: C4 D4 E4"),
    ("b.notes", "title: Dawn\nOboe: C4 D4 E4"),
  ])
  expect screen_after("{down} ", state: state).contains("│ * Dawn Oboe │\n│ Dawn Horn │")
  expect screen_after("{down} cde", state: state).contains("""
    │ * Dawn exact ●●● Oboe 1 same key │
    │ Dawn exact ●●● Horn 1 same key │
    """)
  expect screen_after("{down} cde\r", state: state).contains("Dawn (match 1 of 2)")
  expect screen_after("{down} cde\r", state: state).contains("│ Oboe, bar 1: same key │")
}

test "a pinned row has its star however narrow the list is, and only its title gives way" {
  bar = each(u32(1), 999_999, 1_000_000, 99_999_999, 999_999_999, 4_294_967_295)
  state = apps.of_long_tune(each(1, 40), bar)
  size = (each(50..56), 12)
  plain = ui.highlighted_text(frame_after("{right}{long_keys}", size, state))
  pinned = ui.highlighted_text(frame_after("{right}{long_keys} {home}", size, state))
  expect pinned.starts_with("* ")
  expect pinned.cut_text("4 slips").1 == plain.cut_text("4 slips").1
  expect pinned.count("×") == 4 and pinned.contains(" {bar} ")
}

test "a long title is cut short after its star" {
  state = apps.of_texts(["title: {"Saga ".repeat(30)}\nHarp: C4 D4"])
  expect chosen_title(frame_after(" ", (50, 12), state)).starts_with("* Saga Saga")
  expect screen_after(" cd", (50, 12), state).contains("│ * Sa… exact ●● Harp 1 same key │")
}

test "the highlighted row is the chosen cue's, and opens it, after any keys and pins" (
  moves: List<List<u8>>,
  width: Width,
  rows: Rows,
) {
  var window = Window.new(apps.of_long_tune(cues: 60))
  size = (width, 11 + rows)
  _ = window.after(each("", "cd"), size)
  for keys in moves.first_items(5) {
    frame = window.after("{keys_of(keys)} ", size)
    if window.state.app.opened() is not none { continue }
    chosen = window.state.app.rows.get(window.state.app.selected) else continue
    star = if window.state.app.pins.has(chosen.cue) { "* " } else { "" }
    expect ui.highlighted_text(frame).starts_with("{star}Z{chosen.cue} ")
    if not window.state.app.matches.is_empty() {
      expect window.after("\r", size).text().starts_with("╭ Z{chosen.cue} (match ")
      _ = window.after("\r", size)
    }
  }
}
