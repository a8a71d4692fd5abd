import ./helpers { Case, Low, by_pitch, by_shape, library_of }

// Returns the title, the instrument and the slips of each match.
fn ranking(library: Library, wanted: Query) -> List<Text> {
  library.search(wanted).map(found => {
    music = library.cues[found.cue]
    "{music.title} {music.parts[found.part].instrument} {found.fit.slips}"
  })
}

test "exact matches come first, and equal ones are in order of title" {
  library = library_of([
    "title: Zenith\nFlute: C4 G4 F4 E4 C5",
    "title: Abyss\nFlute: C4 G4 F4 Eb4 C5",
    "title: Drone\nFlute: C4 C4 C4 C4 C4",
    "title: march\nFlute: C4 G4 F4 Eb4 C5\nTuba: F1 C2 Bb1 A1 F2",
  ])
  expect ranking(library, by_pitch("D4 A4 G4 F#4 D5"))
    == ["march Tuba 0", "Zenith Flute 0", "Abyss Flute 1"]
}

// Checks that the list has these titles in this order, whichever is loaded first.
fn expect_order(first: Str, second: Str) {
  for titles in [[first, second], [second, first]] {
    library = Library.new(titles.map(title => Cue { title, file: "", parts: [] }))
    expect library.cues.map(music => music.title) == [first, second]
  }
}

fn without_digits(text: Str) -> Text {
  text.chars.filter(char => char is not '0'..='9').map(char => "{char}").join("")
}

type Zeros = Int where 0 <= it <= 40

test "the smaller number comes first, however long it is and whatever is around it" (
  numbers: (u64, u64),
  padding: (Zeros, Zeros),
  scale: Zeros,
  before: Text,
  after: (Text, Text),
) {
  if numbers.0 == numbers.1 { return }
  smaller = "{"0".repeat(padding.0)}{min(numbers.0, numbers.1)}{"0".repeat(scale)}"
  larger = "{"0".repeat(padding.1)}{max(numbers.0, numbers.1)}{"0".repeat(scale)}"
  expect_order(
    "{before}M{smaller}{without_digits(after.0)}",
    "{before}m{larger}{without_digits(after.1)}",
  )
}

test "titles that don't differ at two numbers are in the order of their characters" (
  first: Text,
  second: Text,
  number: u16,
) {
  titles = ["{without_digits(first)}{number}", without_digits(second)].sorted_by(
    title => unicode.lower(title)
  )
  if unicode.lower(titles[0]) != unicode.lower(titles[1]) { expect_order(titles[0], titles[1]) }
}

test "zeros before a number decide only between titles that are otherwise the same" {
  expect_order("Cue 2a", "Cue 02b")
  expect_order("Cue 02", "Cue 2")
}

test "a number comes after a space and before a letter, and an accented letter comes after z" {
  expect_order("Cue 1", "Cue1")
  expect_order("Cue 100", "Cue A")
  expect_order("Zenith", "Élégie")
}

test "cues that have the same title are all listed" {
  library = library_of(["title: Reprise\nFlute: C4 G4", "title: Reprise\nTuba: C2 G2"])
  expect ranking(library, by_pitch("C4 G4")) == ["Reprise Flute 0", "Reprise Tuba 0"]
}

test "a melody that's handed from one instrument to another isn't a match" {
  library = library_of(["Flute: C4 G4 F4 E4\nOboe @2: C5 B4 F#4 A4"])
  expect ranking(library, by_pitch("C4 G4 F4 E4 C5 B4 F#4 A4")) == []
}

test "a tied note doesn't pass for a repeated one" {
  library = library_of(["title: Tied\nOboe: C4~ | C4 G4", "title: Twice\nOboe: C4 | C4 G4"])
  expect ranking(library, each(by_pitch("C4 C4 G4", :nothing), by_shape("su", :nothing)))
    == ["Twice Oboe 0"]
  expect ranking(library, by_pitch("C4 G4")) == ["Tied Oboe 0", "Twice Oboe 0"]
}

const chromatic = helpers.pitches("C4 C#4 D4 Eb4 E4 F4 F#4 G4 Ab4 A4 Bb4 B4 C5 Db5 D5 D#5")

type Shift = Int where 0 <= it <= 11
data Tune { notes: List<Low>, shift: Shift }

fn spelled(notes: [Low], shift: Shift) -> Text {
  notes.map(note => "{chromatic[note + shift]}").join(" ")
}

fn library_in_keys(tunes: [Tune], is_moved: Bool) -> Library {
  texts = List.filled_by(tunes.size, at => {
    "title: {at}\nHarp: {spelled(tunes[at].notes, if is_moved { tunes[at].shift } else { 0 })}"
  })

  library_of(texts.map(text => text[..]))
}

test "moving the melody and each cue to other keys changes nothing" (
  melody: Tune,
  cues: List<Tune>,
) {
  taps = melody.notes.first_items(10)
  before = library_in_keys(cues, false).search(by_pitch(spelled(taps, 0)))
  expect library_in_keys(cues, true).search(by_pitch(spelled(taps, melody.shift))) == before
}

test "one more tap never adds a cue" (case: Case, cues: List<Tune>) {
  if case.taps.size < 2 { return }
  library = library_in_keys(cues, true)
  shorter = Case { ..case, taps: case.taps[..case.taps.size - 1] }
  before = library.search(shorter.query()).map(found => found.cue)
  expect library.search(case.query()).all(found => before.has(found.cue))
}

test "a cue's passages are in all of its instruments, exact ones first" {
  library = library_of(["Oboe: C4 G4 F#4 E4 | C4 G4 F4 E4 | D4 A4 G4 F#4\nTuba: r | F1 C2 Bb1 A1"])
  places = library.places(by_pitch("C4 G4 F4 E4"), 0)
  expect places.map(found => "{found.part} {found.fit.anchors[0].note} {found.fit.slips}")
    == ["0 4 0", "0 8 0", "1 0 0", "0 0 1"]
}

test "a quote that follows another and begins with a wrong note is a passage too" {
  theme = "D4 G4 A4 Bb4 A4 F4 G4 D4 C4 D4"
  library = library_of(["Flute: {theme} | E4 G4 A4 Bb4 A4 F4 G4 D4 C4 D4"])
  expect library.places(by_pitch(theme), 0).map(found => Int(found.fit.slips)) == [0, 1]
}

test "of two passages with a slip each, one that ends on a right note is first, in any phrase" {
  library = library_of(["Oboe: C4 G4 F4 E4 B5\nOboe @9: C4 G4 B5 E4 C5"])
  wanted = by_pitch("C4 G4 F4 E4 C5")
  expect library.places(wanted, 0).map(found => Int(found.phrase.start)) == [5, 0]
  expect library.search(wanted)[0].phrase.start == 5
}

test "a cue opens at the passage that the list shows" (case: Case, tunes: List<Tune>) {
  parts = List.filled_by(tunes.size, at => "Harp {at}: {spelled(tunes[at].notes, tunes[at].shift)}")
  library = library_of([parts.join("\n")])
  expect library.places(case.query(), 0).first() == library.search(case.query()).first()
}

test "the demo's cues that quote Mira's theme are found" {
  expect ranking(helpers.demo_library(), by_pitch("D4 G4 A4 Bb4 A4 F4 G4 D4 C4 D4")) == [
    "Farewell at the Pier Cello 0",
    "Mira's Theme Flute 0",
    "Title Screen Horn 0",
    "A Mother's Lullaby Celesta 1",
    "The Last Stair Trombone 1",
    "Victory Fanfare Trumpet 1",
  ]
}
