import ./helpers { library_of }
import ./query { Query }

// Taps the natural notes that these letters name, or else their ups and downs.
fn tapping_of(letters: Str, is_shape: Bool = false) -> Tapping {
  var tapped = Tapping.new()
  for tap in helpers.taps_of(letters) { tapped.apply(tap) }
  if is_shape { tapped.apply(:switch_mode) }
  tapped
}

// Returns the bars, the key and the slips of the passage that fits best.
fn summary(tapped: Tapping, notes: Str) -> Text {
  library = library_of(["Oboe: {notes}"])
  wanted = Query { melody: tapped.melody() else panic("nothing was tapped"), forgiveness: :plenty }
  found = library.search(wanted)[0]
  place = describe(found.fit, library.cues[0].parts[0], found.phrase, tapped)
  "{place.bars_text()}, {place.key.short_text()}, {place.slips_text()}"
}

// These letters tap C4 E4 G4 F4 D4 B3. A tone higher, that's D4 F#4 A4 G4 E4 C#4.
const theme = "cegfdb"

test "the change of key goes by the notes that fit, even if the first tap is a slip" {
  tapped = tapping_of(theme)
  expect summary(tapped, "D4 F#4 A4 G4 E4 C#4") == "bar 1, up a tone, exact"
  expect summary(tapped, "Bb5 F#4 A4 G4 E4 C#4") == "bar 1, up a tone, 1 wrong"
  expect summary(tapped, "F#4 A4 G4 E4 C#4") == "bar 1, up a tone, 1 missing"
  expect summary(tapped, "Bb5 A4 G4 E4 C#4") == "bar 1, up a tone, 1 wrong, 1 missing"
}

test "the bars take in a wrong note across a bar line, at either end" {
  tapped = tapping_of(theme)
  expect summary(tapped, "C2 | Bb5 | F#4 A4 G4 E4 C#4 | C2") == "bars 2-3, up a tone, 1 wrong"
  expect summary(tapped, "C2 | D4 F#4 A4 G4 E4 | Bb5 | C2") == "bars 2-3, up a tone, 1 wrong"
  expect summary(tapped, "C2 | Bb5 | F#4 A4 G4 E4 | Bb5 | C2") == "bars 2-4, up a tone, 2 wrong"
}

test "a tap beyond either end of the cue adds no bar" {
  expect summary(tapping_of(theme), "r | F#4 A4 | G4 E4 | r") == "bars 2-3, up a tone, 2 missing"
}

test "ups and downs have the note that they start on, and the bar of a wrong last note" {
  expect summary(tapping_of("cegfde", is_shape: true), "C6 | D4 F#4 A4 G4 E4 | E4 | E4")
    == "bars 2-3, starts on D4, 1 wrong"
}

test "ornaments are counted" {
  expect summary(tapping_of(theme), "D4 F#4 A4 Bb5 B5 G4 E4 C#4") == "bar 1, up a tone, 2 ornaments"
}
