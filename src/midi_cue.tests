import ./app { App }
import ./library { Library }
import ./marks
import ./midi_files { file, named, note, off, on, run, scale, signature, track }
import ./pitch

fn instruments(bytes: [u8]) -> List<Text> {
  parse(bytes, "", "").parts.map(each => each.instrument)
}

// Taps these letters, and describes the file's row in the list.
fn row(bytes: [u8], letters: Str = "cdefg", forgive_more: Int = 0) -> Text {
  var state = App.new(Library.new([parse(bytes, "", "")]), [])
  state.forgive_more(forgive_more)
  for char in letters.chars {
    state.tap(:letter(pitch.parse_letter(char) else panic("{char} isn't a note")))
  }

  place = state.passage(state.matches.first() else return "not listed")
  "{place.columns.map(column => marks.symbol(column.mark)).join("")} {place.bars_text()}"
}

test "the title is the file's name without its ending, in any case" {
  expect title_of("act.1/Chase v1.2.{each("mid", "MID", "midi", "MiDi")}") == "Chase v1.2"
  expect title_of(each("mid", "pyramid", "a.mid.notes", "a.mid/b", "a.midx")) is none
}

test "a quote is in the same bars at any ticks per quarter note" {
  expect row(midi_files.chase(each(480, 96, 1, 32_767))) == "●●●●● bars 2-3"
}

test "a track with no name is called by its place among all the tracks" {
  expect instruments(midi_files.chase(name: each([], named(" ")))) == ["Track 2"]
}

test "one track's time signatures hold for the others" {
  meters = track([signature(0, 3, 2), signature(2880, 5, 3), signature(4560, 4, 2)])
  (from, bars) = each((4560, "bar 5"), (4501, "bar 5"), (4500, "bars 4-5"))
  notes = track(run(scale, from, 240))
  expect row(file(each([meters, notes], [notes, meters]))) == "●●●●● {bars}"
}

test "accompaniment under held notes isn't searched" {
  piano = run("C5 D5 E5 F5 G5", 20, 960) + run("C3 G3 ".repeat(10), 0, 240)
  expect row(file([track(named("Piano") + piano)])) == "●●●●● bars 1-3"
}

test "a legato line is searched, until a note covers the first half of the next" {
  (length, symbols) = each((600, "●●●●●"), (779, "●●●●●"), (780, "●?●●●"))
  rest = note(65, 480, 1080) + note(64, 960, 1560) + note(62, 1440, 2040) + note(60, 1920, 2520)
  expect row(file([track(named("Violin") + note(67, 0, length) + rest)]), "gfedc")
    == "{symbols} bars 1-2"
}

test "a match doesn't jump between channels" {
  events = run("C4 D4 E4") + run("F4 G4", 1440, channel: 2) + run(scale, 2400, channel: 10)
  band = file([track(named("Band") + events)], format: 0)
  expect instruments(band) == ["Band ch 1", "Band ch 2"]
  expect row(band, forgive_more: -1) == "not listed"
}

test "a match doesn't jump between tracks, even if they have one name" {
  horns = file([track(named("Horn") + run("C4 D4 E4")), track(named("horn") + run("F4 G4", 1440))])
  expect instruments(horns) == ["Horn", "horn (2)"]
  expect row(horns, forgive_more: -1) == "not listed"
}

test "instruments are in order of track and channel, and only those with notes are counted" {
  tracks = [
    track(named("Baß") + note(60, 0, 1, 10) + note(20, 0, 1, 2)),
    track(named("Baß") + note(60, 0, 1, 3) + note(60, 0, 1, 10) + note(20, 0, 1, 2)),
    track(note(60, 0, 1, 16) + note(60, 1, 2, 2)),
    track(named("BASS") + note(60, 0, 1)),
    track(named("track 3 CH 2") + note(60, 0, 1)),
    track(named("bass") + note(60, 0, 1)),
  ]
  expect instruments(file(tracks))
    == ["Baß", "Track 3 ch 2", "Track 3 ch 16", "BASS (2)", "track 3 CH 2 (2)", "bass (3)"]
}

test "a long note counts once, and keeps its bars from being silent" {
  (end, expected) = each((7680, "●●●●● bars 1-5"), (1980, "●●●●● bars 1-5"), (1979, "●●●?? bar 1"))
  expect row(file([track(run("C4 D4") + note(64, 960, end) + run("F4 G4", 7680))])) == expected
}

test "a sampler's switch isn't a note, but A0 is" {
  (number, symbols) = each((20, "●●●●●"), (21, "●●●+●●"))
  events = run("C4 D4 E4") + note(number, 1440, 1920) + run("F4 G4", 1920)
  expect row(file([track(events)])) == "{symbols} bars 1-2"
}

test "a pitch that's struck again is a new note, even if the two overlap" {
  events = run("D4", 960) + [on(0, 60), on(480, 60), off(500, 60), off(960, 60)]
  expect row(file([track(events)]), "ccd") == "●●● bar 1"
}
