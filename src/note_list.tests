import ./file_names

// Returns each part's melody, with the bar after each note.
fn melodies(text: Str) -> Text {
  parse(text, "", "").parts
    .map(each => {
      "{each.instrument}: {each.notes.map(note => "{note.pitch}/{note.bar}").join(" ")}"
    })
    .join("; ")
}

test "a cue has its own title, or else its file's name" {
  expect parse("\u{feff}Title: Act 1: Dawn \r\n# A comment\r\n\r\nFlute: C4", "a", "").title
    == "Act 1: Dawn"
  file = "act 1/dawn.notes"
  expect parse(each("", "title:", "Flute: C4"), file_names.title_of(file), file).title == "dawn"
}

test "a title or a comment doesn't swallow the notes where lines end with CR alone" {
  expect melodies("{each("title: Dawn", "# A comment")}\rFlute: C4 D4\r") == "Flute: C4/1 D4/1"
}

table Line | text: Str {
  title    | "title: Dawn"
  comment  | "# A comment"
  blank    | " "
  flute    | "Flute: C4 | D4"
  oboe     | "Oboe @3: E4"
  typo     | "Flute: H4"
}

table LineEnd | text: Str {
  lf          | "\n"
  cr_lf       | "\r\n"
  cr          | "\r"
}

test "a file has the same cue, or the same mistake on the same line, however its lines end" (
  lines: List<(Line, LineEnd)>,
) {
  text = lines.map(((line, end)) => "{line.text}{end.text}").join("")
  music = parse(lines.map(((line, _)) => line.text).join("\n"), "", "") catch mistake {
    expect parse(text, "", "") fails Error {
      line_number: mistake.line_number,
      problem: mistake.problem,
    }

    return
  }

  expect parse(text, "", "") == music
}

test "an instrument's lines are joined, and kept apart from the others'" {
  expect melodies("Flute: C4 D4 | E4\nViolin II: G3\nFlute: | F4 |\nFlute: G4")
    == "Flute: C4/1 D4/1 E4/2 F4/3 G4/4; Violin II: G3/1"
}

test "rests, empty bars and @ move the bar number on" {
  expect melodies("Horn @0: G3 | r | | C4\nHorn @17: D4\nHorn @18: E4")
    == "Horn: G3/0 C4/3 D4/17 E4/18"
}

test "a tied note counts once, in the bar where it's struck" {
  expect melodies("Oboe: C4~ C4~ | C4 C4 F#4~\nOboe: Gb4 A4") == "Oboe: C4/1 C4/2 F#4/2 A4/3"
}

test "a tie doesn't reach another instrument" {
  expect melodies("Oboe: C4~\nFlute: C4\nOboe: C4 D4") == "Oboe: C4/1 D4/2; Flute: C4/1"
}

test "a chord counts as its top note, unless that's held over" {
  expect melodies("Harp: G4+C4+E4 C4+A4~ F4+A4") == "Harp: G4/1 A4/1"
  expect melodies("Harp: C5~ C5~+E5 C5 C4~+D5 C4+D5") == "Harp: C5/1 E5/1 D5/1 D5/1"
}

test "a mistake is reported with its line" {
  (text, line_number, problem) = each(
    ("C4 D4", 1, Problem.no_instrument),
    ("\n @3: C4", 2, Problem.no_instrument),
    ("Flute: C4 H4", 1, Problem.not_a_note("H4")),
    ("Flute: C4+", 1, Problem.not_a_note("C4+")),
    ("Flute: C4~~ C4", 1, Problem.not_a_note("C4~~")),
    ("Flute @-1: C4", 1, Problem.not_a_bar("-1")),
    ("Flute @9223372036854775807: C4", 1, Problem.not_a_bar("9223372036854775807")),
    ("Flute: C4 | D4\nFlute @2: C4", 2, Problem.bar_already_passed(2)),
    ("title: A\ntitle: B", 2, Problem.second_title),
  )
  expect parse(text, "", "") fails Error { line_number, problem }
}

test "a tie has to lead to the same pitch" {
  rest = each("", " D4", " r C4", " | | C4", "\nOboe @5: C4", "\nFlute: C4")
  tied = Pitch { letter: :c, octave: 4 }
  expect parse("Oboe: C4~{rest}", "", "") fails Error { line_number: 1, problem: :loose_tie(tied) }
}

test "no text makes the reader panic" (head: Text, body: Text) {
  _ = parse(each("{head}{body}", "{head}:{body}", "A @{head}: {body}"), "", "") catch _ {}
}

test "bar lines with nothing between them are one" {
  text = each(
    "Flute: G4 || C4",
    "Flute: G4|||C4",
    "Flute: G4 ||\nFlute: C4",
    "Flute: || G4\nFlute: ||\nFlute: || C4 ||",
    "Flute: G4~ || G4 C4",
  )
  expect melodies(text) == "Flute: G4/1 C4/2"
}

table Bar | text: Str | note_count: Size {
  one     | "C4"      | 1
  two     | " C4 D4 " | 2
  rest    | " r "     | 0
  empty   | "| |"     | 0
}

type Strokes = Int where 1 <= it <= 3

// What comes between two bars: a bar line, or a line's end with or without one on each side.
type Barrier = bar_line(Strokes) | line_end(closing: Strokes?, opening: Strokes?)

test "each note is in the bar that it was written in, however the bar lines are drawn" (
  bars: List<(Bar, Barrier)>,
) {
  var text = "Flute: |", expected = List<Int>()
  for at, (bar, barrier) in bars {
    text.add(bar.text)
    text.add(match barrier {
      :bar_line(strokes) => "|".repeat(strokes)
      :line_end(closing, opening) =>
        "{"|".repeat(closing else 0)}\nFlute: {"|".repeat(opening else 0)}"
    })

    expected.grow_by(bar.note_count, at + 1)
  }

  expect parse(text, "", "").parts[0].notes.map(note => note.bar) == expected
}

// Each row is one instrument. An accent is more than a change of case, so it makes another.
const names = [
  ["Horn", "horn", "HORN"],
  ["Flöte", "FLÖTE", "flöte"],
  ["Flote", "FLOTE", "fLOTE"],
  ["Baß", "BASS", "baß"],
  ["Αυλος", "ΑΥΛΟΣ", "αυλος"],
]

test "a cue is read as if each name were always in the case that it first has" (
  lines: List<(u8, u8)>,
) {
  var as_written = "", as_first = "", first_names = Map<Int, Text>()
  for (row, column) in lines {
    name = names[row % 5][column % 3]
    as_written.add("{name}: C4 | D4\n")
    as_first.add("{first_names.get_or_insert(row % 5, name)}: C4 | D4\n")
  }

  expect melodies(as_written) == melodies(as_first)
  expect parse(as_written, "", "").parts.map(each => each.instrument) == first_names.values()
}
