import ./apps { long_keys, theme }
import ./cue { Cue }
import ./helpers
import ./key_codes { down, escape, left, right, up }
import ./notation { Chord, Written }
import ./passage { Key }
import ./pitch { Pitch }
import ./screens { Width, frame_after, screen_after }

test "Enter draws both melodies, with the bars, the instrument, the key and every slip" {
  expect frame_after("{theme}{down}\r", (70, 21)).text().trim_end() == """
    ╭ Ambush (match 2 of 2) ─────────────────────────────────────────────╮
    │ Oboe, bars 2-4: down a tone (2 semitones)                          │
    │ Passage 1 of 1: 1 wrong, 1 missing, 1 ornament                     │
    │                                                                    │
    │ Bar   2                  │3             │4                         │
    │ A4   ┈┈┈┈┈┈┈┈┈┈┈┈┈┈┈┈━━━━│┈┈┈┈┈┈┈┈┈┈┈┈┈┈│┈┈┈┈┈┈┈┈┈┈┈┈┈┈┈┈┈┈┈       │
    │                       ×  │              │                          │
    │ G4   ┈┈┈┈┈┈┈┈┈┈┈━●━━┈┈┈┈┈│━●━━┈┈┈┈┈┈┈┈┈┈│┈┈┈┈┈┈┈┈┈┈┈┈┈┈┈┈┈┈┈       │
    │ F4   ┈┈┈┈┈┈━●━━┈┈┈┈┈┈┈┈┈┈│┈┈┈┈┈┈┈┈┈┈━●━━│┈┈┈┈┈┈┈┈┈┈┈┈┈┈┈┈┈┈┈       │
    │                          │      ?       │                          │
    │ Db4  ┈┈┈┈┈┈┈┈┈┈┈┈┈┈┈┈┈┈┈┈│┈┈┈┈┈┈┈┈┈┈┈┈┈┈│┈┈┈┈┈━+━━┈┈┈┈┈┈┈┈┈┈       │
    │ C4   ┈━●━━┈┈┈┈┈┈┈┈┈┈┈┈┈┈┈│┈┈┈┈┈┈┈┈┈┈┈┈┈┈│━●━━┈┈┈┈┈┈┈┈┈┈┈━●━━       │
    │ Bb3  ┈┈┈┈┈┈┈┈┈┈┈┈┈┈┈┈┈┈┈┈│┈┈┈┈┈┈┈┈┈┈┈┈┈┈│┈┈┈┈┈┈┈┈┈┈━●━━┈┈┈┈┈       │
    │                                                                    │
    │ Cue    C4   F4   G4   A4   G4        F4   C4  Db4  Bb3   C4        │
    │ You    D4   G4   A4  Bb4   A4   F4   G4   D4        C4   D4        │
    │        ●    ●    ●    ×    ●    ?    ●    ●    +    ●    ●         │
    │                                                                    │
    │ ━━ the cue  ● fits  × wrong  ? missing  + ornament                 │
    ╰────────────────────────────────────────────────────────────────────╯
    Esc back  ↑↓ other cues  n p other passages  ←→ scroll  q quit
    """
}

test "Up and Down open the other matches, and Escape goes back with the melody kept" {
  expect screen_after("{theme}\r{up}").contains("Vow (match 1 of 2)")
  expect screen_after("{theme}\r{down}{up}") == screen_after("{theme}\r")
  expect screen_after("{theme}\r{down}{down}").contains("Ambush (match 2 of 2)")
  expect screen_after("{theme}\rcc{escape}") == screen_after(theme)
  expect ui.highlighted_text(frame_after("{theme}\r{down}{escape}")).contains("Ambush")
}

test "n and p go round the passages of the opened cue" {
  opened = "cd{left}\r"
  expect screen_after(opened).contains("Oboe, bar 2: up a 4th (5 semitones) │\n│ Passage 1 of 3")
  expect screen_after("{opened}n").contains("Oboe, bar 4: down a tone (2 semitones) │\n│ Passage 2")
  expect screen_after("{opened}nnn") == screen_after(opened)
  expect screen_after("{opened}p") == screen_after("{opened}nn")
}

test "an instrument's long name doesn't push the bars or the key off the screen" {
  name = "Symphonic Strings - Violins 1 Legato (con sordino)"
  state = apps.of_texts(["{name} @120: C#3 | F#3 G#3 A3 | G#3 E3 F#3 | C#3 B2 C#3"])
  expect screen_after("{theme}\r", state: state)
    .contains("│ Symphonic Strin…, bars 120-123: down a semitone and an octave (13 semitones) │")
  expect screen_after("{theme}\r", (50, 12), state)
    .contains("│ Symphonic Stri…, bars 120-123: down a semitone │")
}

test "an opened match shows its bars and its key whole, whatever its instrument and the width" (
  name: Text,
  bar: u16,
  note: Pitch,
  width: Width,
) {
  chords = [0, 1].map(later => Chord {
    bar: Int(bar) + later,
    notes: [Written { pitch: note, is_tied: false }],
  })

  music = Cue {
    title: "Saga",
    file: "",
    parts: [notation.part_of(name.repeat(each(1, 20)), chords)],
  }

  heading = screen_after("cc\r", (width, 12), apps.of_cues([music])).lines()[1]
  key = Key.moved(Int(note.number()) - 60)
  expect [key.text(), key.short_text()].any(
    words => heading.ends_with("bars {bar}-{Int(bar) + 1}: {words} │")
  )
}

test "an opened match names its own file, when an earlier cue isn't listed" {
  state = apps.of_files([("a.notes", "Flute: C4 C4"), ("b.notes", "Flute: C4 D4 E4 F4 G4")])
  expect screen_after("{left}cdefg\r", state: state).contains("exact b.notes │")
}

test "each opened match names its own file, when they're ranked out of the titles' order" {
  state =
    apps.of_files([("a.notes", "Flute: C4 D4 E4 F4 A4"), ("b.notes", "Flute: C4 D4 E4 F4 G4")])
  expect screen_after("cdefg\r", state: state).contains("exact b.notes │")
  expect screen_after("cdefg\r{down}", state: state).contains("1 wrong a.notes │")
}

test "ups and downs are drawn against the cue's pitches" {
  expect screen_after("\tuuuduuddu\r").contains("""
    │ Cue G3 C4 D4 Eb4 D4 Bb3 C4 G3 F3 G3 │
    │ You * ↑ ↑ ↑ ↓ ↑ ↑ ↓ ↓ ↑ │
    │ ● ● ● ● ● × ● ● ● ● │
    """)
}

test "a forgiven up, down or same is drawn above, below or level with the tap before it" {
  (key, last_note, rows_down) = each(("u", "C4", -1), ("d", "G4", 1), ("s", "G4", 0))
  state = apps.of_texts(["Harp: E4 E4 G4 C4 E4 E4 {last_note}"])
  lines = screen_after("\tsudus{key}\r", state: state).lines()
  before = lines.find_where(line => line.starts_with("│ E4")) else panic("E4 has no row")
  expect lines.find_where(line => line.contains("×") or line.contains("?")) == before + rows_down
}

test "a tap that fits is drawn on the cue's own note, however many octaves away that is" {
  names = each("G2 A2 B2 C3 D3", "G5 A5 B5 C6 D6", "C0 D0 E0 F0 G0")
  screen = screen_after("cdefg{each("", "\t")}\r", (80, 30), apps.of_notes("Cello: {names}"))
  expect screen.lines().filter(line => line.contains("━●━")).map(line => line[4..6])
    == names.words().list().reversed()
}

test "the notes around a passage are drawn if there's room" {
  expect screen_after("{theme}{down}\r", (100, 30))
    .contains("Cue F5 E5 C4 F4 G4 A4 G4 F4 C4 Db4 Bb3 C4 G4 A4 │")
}

test "a later phrase is drawn with its own notes, after those that lead up to it" {
  state = apps.of_notes("Flute: C4 D4\nFlute @5: E4 F4 G4")
  expect screen_after("{right}defg\r", state: state).contains("""
    │ Cue C4 D4 E4 F4 G4 │
    │ You D4 E4 F4 G4 │
    │ ? ● ● ● │
    """)
}

// Returns the numbers above the chart.
fn chart_bars(screen: Str) -> List<Int> {
  row = screen.lines().first_where(line => line.starts_with("│ Bar")) else panic("there's no chart")
  row.replace("│", " ")
    .words()
    .list()[1..]
    .map(word => word.to_int() else panic("{word} isn't a bar"))
}

test "the chart has no number for a bar in which no note is struck" {
  state = apps.of_notes("Flute: C4 D4 E4~ | E4 | F4 G4")
  expect chart_bars(screen_after("cdefg\r", state: state)) == [1, 3]
}

test "a long bar number isn't cut short by the next bar of the chart" {
  state = apps.of_notes("Flute @9999: C4 | D4 | E4 | F4 | G4 | A4 | B4")
  expect chart_bars(screen_after("cdefgab\r", (50, 12), state))[..3] == [9999, 10000, 10001]
}

// How many bars a note is after the one before it.
type Wait = Int where 0 <= it <= 5

test "the chart has the cue's own number for each bar in view" (
  first_bar: u32,
  waits: List<Wait>,
  width: Width,
  scroll: u8,
) {
  // No two notes are the same, so the chart's row of names says which are in view.
  var bars = Map<Text, Int>(), chords = List<Chord>(), bar = Int(first_bar)
  for at, note in helpers.pitches("C4 D4 E4 F4 G4 A4 B4 C5 D5 E5 F5 G5") {
    bar += waits.get(at) else 1
    bars["{note}"] = bar
    chords.push(Chord { bar, notes: [Written { pitch: note, is_tied: false }] })
  }

  state =
    apps.of_cues([Cue { title: "Saga", file: "", parts: [notation.part_of("Flute", chords)] }])
  keys = "{right}{each("def", "defgabcde")}\r{right.repeat(scroll % 8)}"
  screen = screen_after(keys, (width, 24), state)
  if screen.contains("No cue fits") { return }
  names =
    screen.lines().first_where(line => line.starts_with("│ Cue")) else panic("there's no chart")
  var expected = names.words().filter_map(name => bars.get(name))
  expected.dedup()
  expect chart_bars(screen) == expected
}

test "a passage that's too wide scrolls, as far as its end" {
  expect screen_after("{theme}\r", (50, 24)).contains("2 more ▶")
  expect screen_after("{theme}\r{right.repeat(9)}", (50, 24)).contains("│ ◀ 2 more │")
  expect screen_after("{theme}\r{right.repeat(9)}{left}", (50, 24)).contains("◀ 1 more 1 more ▶")
}

test "a long match opens with its slip in view, and scrolls from there" {
  state = apps.of_long_tune(wrong_at: [16])
  opened = "{long_keys[..19]}\r"
  expect screen_after(opened, state: state).contains("""
    │ ◀ 3 more 2 more ▶ │
    │ Cue F4 G4 A4 G4 F4 E4 D4 C4 E4 G4 B4 A4 G4 F#5 │
    │ You F4 G4 A4 G4 F4 E4 D4 C4 E4 G4 B4 A4 G4 E4 │
    │ ● ● ● ● ● ● ● ● ● ● ● ● ● × │
    """)
  expect screen_after("{opened}{left}", state: state).contains("│ ◀ 2 more × 3 more ▶ │")
  expect screen_after("{opened}{left}\r\r", state: state) == screen_after(opened, state: state)
}

test "any passage that's opened is unscrolled, but a key that opens none keeps the scroll" {
  state = apps.of_long_tune(cues: 2, wrong_at: [16])
  opened = "{long_keys[..19]}\r"
  (before, key, is_kept) = each(
    ("", "n", false),
    ("", "p", false),
    ("", down, false),
    (down, up, false),
    ("", up, true),
    (down, down, true),
  )
  expect screen_after("{opened}{before}{left}{key}", state: state)
    .contains(if is_kept { "◀ 2 more" } else { "◀ 3 more" })
}

test "slips that are out of view are marked at the sides" {
  expect screen_after("{right}{long_keys}\r{right}", state: apps.of_long_tune())
    .contains("│ ◀ 4 more × ×× 22 more ▶ │")
}

test "every slip is marked below the chart, however far it's scrolled" {
  keys = "{right}{long_keys}\r{each(left.repeat(3), "", right.repeat(12), right.repeat(30))}"
  size = each((50, 12), (80, 24), (132, 40))
  lines = screen_after(keys, size, apps.of_long_tune()).lines()
  names_row = lines.find_where(line => line.starts_with("│ Cue")) else panic("there's no chart")
  expect lines[names_row - 1].count("×") + lines[names_row + 2].count("×") == 4
}
