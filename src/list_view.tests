import ./apps { theme }
import ./key_codes { backspace, down, left, right }
import ./screens { frame_after, screen_after }

test "the melody is above the list, and the chosen title and the keys are below it" {
  expect frame_after(theme, (80, 13)).text().trim_end() == """
    ╭ Your melody, as pitches (Tab for ups and downs) ─────────────────────────────╮
    │ D4 G4 A4 Bb4 A4 F4 G4 D4 C4 D4 _                                             │
    │ a-g note, then: # sharp   - flat   ' octave up   , octave down               │
    ╰──────────────────────────────────────────────────────────────────────────────╯
    ╭ 2 of 3 cues: 1 exact, 1 approximate ─────────────────────────────────────────╮
    │ Cue                Fit     Notes           Instrument  Bar Key               │
    │ Vow                exact   ●●●●●●●●●●      Horn         17 down a 5th        │
    │ Ambush             3 slips ●●●×●?●●+●●     Oboe          2 down a tone       │
    │                                                                              │
    │ Forgiving a few slips               ● fits  × wrong  ? missing  + ornament   │
    ╰──────────────────────────────────────────────────────────────────────────────╯
    Vow
    ↑↓ choose  Enter open  Space pin  ←→ forgive  Backspace undo  Esc clear  q quit
    """
}

test "the first search in README.md goes as it's shown there" {
  expect screens.list_rows(frame_after(theme, state: apps.demo()))[..7] == [
    "Farewell at the P… exact   ●●●●●●●●●●      Cello        12 down a semitone",
    "Mira's Theme       exact   ●●●●●●●●●●      Flute         0 same key",
    "Title Screen       exact   ●●●●●●●●●●      Horn          4 down a 5th",
    "A Mother's Lullaby 1 slip  ●●●●●●●+●●●     Celesta       4 up a tone",
    "The Last Stair     1 slip  ●●●●●?●●●●      Trombone     41 down a minor 3rd",
    "Victory Fanfare    1 slip  ●●●×●●●●●●      Trumpet       4 up a 4th",
    "",
  ]

  chosen = "{theme}{down.repeat(5)}"
  expect frame_after("{chosen}\r", state: apps.demo()).text().contains("""
    │ Cue    E5   G5   G4   C5   D5   E5   D5  Bb4   C5   G4   F4   G4   C5        │
    │ You              D4   G4   A4  Bb4   A4   F4   G4   D4   C4   D4             │
    │                  ●    ●    ●    ×    ●    ●    ●    ●    ●    ●              │
    """)
  expect screen_after("{chosen}\r\r", state: apps.demo())
    == screen_after(chosen, state: apps.demo())
}

test "the list starts with every cue, and narrows as notes are tapped" {
  expect screen_after("").contains("3 cues") and screen_after("").contains("Vow Cello, Horn")
  expect screen_after("dg").contains("3 of 3 cues: 3 exact, 0 approximate")
  expect screen_after("dga").contains("3 of 3 cues: 2 exact, 1 approximate")
  expect screen_after(theme).contains("2 of 3 cues: 1 exact, 1 approximate")
  expect screen_after("{theme}cccc").contains("No cue fits")
}

test "a new note selects the best match again" {
  expect ui.highlighted_text(frame_after("{theme}{down}")).contains("Ambush")
  expect ui.highlighted_text(frame_after("{theme}{down}{backspace}")).contains("Vow")
}

test "Enter does nothing without a match" {
  keys = each("", "\t", "{theme}cccc")
  expect screen_after("{keys}\r") == screen_after(keys)
}

test "the title below the list has no star" {
  expect screen_after(" ", state: apps.dawn()).contains("│ * Dawn Horn │")
  expect screen_after(" ", state: apps.dawn()).contains("╯\nDawn\n↑↓ choose")
}

test "while no cue fits, the title's row is blank, and → is suggested if it would forgive more" {
  (arrow, advice) = each((right, ""), (left, ", or press → to forgive more"))
  screen = screen_after(" {arrow}{"c".repeat(10)}", state: apps.dawn())
  expect screen.contains("│ No cue fits. Take a note back{advice}. │")
  expect screen.contains("╯\n\n↑↓ choose")
}

test "the line of keys has Space, and fits 80 columns" {
  expect screen_after(each("", theme)).lines().last()
    == "↑↓ choose Enter open Space pin ←→ forgive Backspace undo Esc clear q quit"
}

test "Left and Right forgive less and more" {
  expect screen_after("{theme}{left}{left}").contains("1 of 3 cues")
  expect screen_after("{theme}{left}{left}").contains("Forgiving nothing")
  expect screen_after("{theme}{left}{left}{right}") == screen_after(theme)
  expect screen_after("{theme}cccc{right}{right}").contains("Vow 4 slips")
}

test "the narrowest screen names each level of forgiveness" {
  (keys, words) = each((left, "None"), ("", "A few"), (right, "Four"))
  expect screen_after(keys, (50, 12)).contains("│ {words} ● fits × wrong ? missing + ornament │")
}

test "a wider screen names them in more words" {
  (width, levels) = each(
    (58, ["None", "A few", "Four"]),
    (60, ["Forgiving none", "Forgiving a few", "Forgiving four"]),
    (74, ["Forgiving nothing", "Forgiving a few slips", "Forgiving four slips anywhere"]),
  )
  for at, keys in [left, "", right] {
    expect screen_after(keys, (width, 12), apps.dawn()).contains("│ {levels[at]} ● fits ")
  }
}

test "at any width, the levels of forgiveness differ in whole words, beside the whole legend" {
  size = (each(50..90), 12)
  levels = [left, "", right].map(keys => {
    lines = screen_after(keys, size).lines()
    row = lines.first_where(line => line.ends_with(" ● fits × wrong ? missing + ornament │"))
    Text(row else panic("the legend isn't whole, or a word runs into it"))
  })

  expect Set.of(levels).size == 3 and not levels.any(row => row.contains("…"))
}
