import ./apps { long_keys, theme }
import ./key_codes {
  backspace, ctrl_c, down, end, escape, home, keys_of, left, page_down, right, up, wheel_down,
}
import ./screens { Rows, Width, Window, chosen_title, frame_after, screen_after, titles }

test "the list starts with every cue, and narrows as notes are tapped" {
  expect screen_after("").contains("3 cues") and screen_after("").contains("Vow Cello, Horn")
  expect screen_after("dg").contains("3 of 3 cues: 3 exact, 0 approximate")
  expect screen_after("dga").contains("3 of 3 cues: 2 exact, 1 approximate")
  expect screen_after(theme).contains("2 of 3 cues: 1 exact, 1 approximate")
  expect screen_after("{theme}cccc").contains("No cue fits")
}

test "the melody is above the list, and the chosen title and the keys are below it" {
  expect frame_after(theme, (80, 13)).text().trim_end() == """
    ╭ Your melody, as pitches (Tab for ups and downs) ─────────────────────────────╮
    │ D4 G4 A4 Bb4 A4 F4 G4 D4 C4 D4 _                                             │
    │ a-g note, then: # sharp   - flat   ' octave up   , octave down               │
    ╰──────────────────────────────────────────────────────────────────────────────╯
    ╭ 2 of 3 cues: 1 exact, 1 approximate ─────────────────────────────────────────╮
    │ Cue                Fit     Notes           Instrument  Bar Key               │
    │ Vow                exact   ●●●●●●●●●●      Horn         17 down a 5th        │
    │ Ambush             3 slips ●●●×●?●●+●●     Oboe          2 down a tone       │
    │                                                                              │
    │ Forgiving a few slips               ● fits  × wrong  ? missing  + ornament   │
    ╰──────────────────────────────────────────────────────────────────────────────╯
    Vow
    ↑↓ choose  Enter open  Space pin  ←→ forgive  Backspace undo  Esc clear  q quit
    """
}

test "a row has the match's marks, instrument, bar and key" {
  expect screen_after(theme).contains("""
    │ Vow exact ●●●●●●●●●● Horn 17 down a 5th │
    │ Ambush 3 slips ●●●×●?●●+●● Oboe 2 down a tone │
    """)
}

test "both screens have the bars and the key of a match that begins and ends with a wrong note" {
  keys = "egab-afgdce"
  expect screen_after(keys).contains("│ Vow 2 slips ×●●●●●●●●× Horn 17 down a 5th │")
  expect screen_after("{keys}\r").contains("Horn, bars 17-21: down a 5th (7 semitones)")
}

test "a row that's too narrow for every mark leaves out notes that fit, and not the slip" {
  expect screen_after(long_keys[..19], state: apps.of_long_tune(wrong_at: [16]))
    .contains("│ Z0 1 slip ●●●●●●●●●●●…×●● Harp 1 same key │")
}

test "a row shows four slips that are far apart, on a screen of any usual width" {
  frame = frame_after("{right}{long_keys}", (each(50, 61, 80, 132, 200), 12), apps.of_long_tune())
  expect ui.highlighted_text(frame).count("×") == 4
}

test "a new note selects the best match again" {
  expect ui.highlighted_text(frame_after("{theme}{down}")).contains("Ambush")
  expect ui.highlighted_text(frame_after("{theme}{down}{backspace}")).contains("Vow")
}

test "Left and Right forgive less and more" {
  expect screen_after("{theme}{left}{left}").contains("1 of 3 cues")
  expect screen_after("{theme}{left}{left}").contains("Forgiving nothing")
  expect screen_after("{theme}{left}{left}{right}") == screen_after(theme)
  expect screen_after("{theme}cccc{right}{right}").contains("Vow 4 slips")
}

test "Enter does nothing without a match" {
  keys = each("", "\t", "{theme}cccc")
  expect screen_after("{keys}\r") == screen_after(keys)
}

test "no keys make it panic, on a screen of any size" (choices: List<u8>, columns: u8, rows: u8) {
  all_keys =
    "abcdefg#-',udsnp \t\r\r".chars.map(char => "{char}") + [up, down, left, right, backspace]
  keys = choices.first_items(30).map(choice => all_keys[choice % all_keys.size]).join("")
  (width, height) = each((Int(columns), rows % 40), (Int(columns) + 50, rows % 40 + 12))
  expect frame_after("{keys}\r", (width, height)).columns == width
}

test "a terminal that's too small says so, and takes no notes until it's enlarged" {
  var window = Window { state: apps.demo() }
  _ = window.after("cdefg", (80, 24))
  small = each((49, 24), (80, 11))
  expect window.after("", small).text().trim() == "Needs 50 by 12"
  expect window.after("a", small).text().trim() == "Needs 50 by 12"
  screen = window.after("", (50, 12)).text()
  expect screen.contains("│ C4 D4 E4 F4 G4 _ ") and screen.contains("of 12 cues")
}

test "q and Ctrl-C still quit on a terminal that's too small" {
  var window = Window { state: apps.three_cues() }
  _ = window.after(each("", "{theme}\r"), (80, 24))
  _ = window.after(each("q", ctrl_c), (each(1, 49), each(1, 24)))
  expect window.session.has_quit()
}

type Columns = Int where 1 <= it <= 100

test "a terminal of any size shows a row's title, bar and every slip, or else just what it needs" (
  columns: Columns,
  rows: Rows,
  bar: u32,
) {
  frame = frame_after("{right}{long_keys}", (columns, rows), apps.of_long_tune(each(1, 40), bar))
  if columns < 50 or rows < 12 {
    expect frame.text().trim() == "Needs 50 by 12".first_bytes(columns).trim()
  } else {
    row = ui.highlighted_text(frame)
    expect row.contains("Z0") and row.count("×") == 4 and row.contains(" {bar} ")
  }
}

test "enlarging the terminal brings the screen back as it was, whatever was pressed meanwhile" (
  before: List<u8>,
  meanwhile: List<u8>,
  columns: Columns,
  rows: Rows,
) {
  var window = Window { state: apps.of_long_tune(cues: 60) }
  frame = window.after("{each("", "cd")}{keys_of(before)}", (80, 24))
  small = if columns < 50 { (columns, rows) } else { (columns, 1 + rows % 11) }
  _ = window.after("", small)
  _ = window.after("{keys_of(meanwhile)}{escape}", small)
  enlarged = window.after("", (80, 24))
  expect enlarged.text() == frame.text()
  expect ui.highlighted_text(enlarged) == ui.highlighted_text(frame)
}

test "a list that was scrolled is in the same place when the terminal is enlarged" {
  var window = Window { state: apps.of_long_tune(cues: 60) }
  keys = each("{down}{page_down}{up}", "{down.repeat(40)}{up.repeat(5)}", wheel_down.repeat(9))
  frame = window.after("{each("", "cd")}{keys}", (80, 24))
  _ = window.after("", each((1, 1), (49, 40), (80, 11)))
  expect window.after("", (80, 24)).text() == frame.text()
}

test "the chosen cue is in view when the terminal is enlarged to less than it was" {
  var window = Window { state: apps.of_long_tune(cues: 60) }
  _ = window.after("cd{down.repeat(40)}", (80, 24))
  _ = window.after("", (80, 11))
  expect ui.highlighted_text(window.after("", (80, 12))).contains("Z40 ")
}

test "a long bar number leaves a narrow row room for its slips" {
  bar = each(u32(999), 999_999, 1_000_000, 99_999_999, 4_294_967_295)
  frame = frame_after("{right}{long_keys}", (each(50..56), 12), apps.of_long_tune(40, bar))
  row = ui.highlighted_text(frame)
  expect row.count("×") == 4 and row.contains(" {bar} ")
}

test "the longest bar number leaves the narrowest row some of its title" {
  frame = frame_after("{right}{long_keys}", (50, 12), apps.of_long_tune(each(1, 40), 1_000_000_000))
  expect ui.highlighted_text(frame).starts_with("Z0 4 slips ×××× … 1000000000 same key")
}

test "the line of keys has Space, and fits 80 columns" {
  expect screen_after(each("", theme)).lines().last()
    == "↑↓ choose Enter open Space pin ←→ forgive Backspace undo Esc clear q quit"
}

test "the narrowest screen names each level of forgiveness" {
  (keys, words) = each((left, "None"), ("", "A few"), (right, "Four"))
  expect screen_after(keys, (50, 12)).contains("│ {words} ● fits × wrong ? missing + ornament │")
}

test "at any width, the levels of forgiveness differ in whole words, beside the whole legend" {
  size = (each(50..90), 12)
  levels = [left, "", right].map(keys => {
    lines = screen_after(keys, size).lines()
    row = lines.first_where(line => line.ends_with(" ● fits × wrong ? missing + ornament │"))
    Text(row else panic("the legend isn't whole, or a word runs into it"))
  })

  expect Set.of(levels).size == 3 and not levels.any(row => row.contains("…"))
}
