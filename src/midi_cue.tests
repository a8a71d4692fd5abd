import random
import ./app { App }
import ./helpers { scale }
import ./library { Library }
import ./marks
import ./midi_files { controller, file, named, note, off, on, run, signature, track }

fn instruments(bytes: [u8]) -> List<Text> {
  parse(bytes, "", "").parts.map(each => each.instrument)
}

// Taps these letters, and describes the file's row in the list.
fn row(bytes: [u8], letters: Str = "cdefg", forgive_more: Int = 0) -> Text {
  var state = App.new(Library.new([parse(bytes, "", "")]), [])
  state.forgive_more(forgive_more)
  for tap in helpers.taps_of(letters) { state.tap(tap) }
  place = state.passage(state.matches.first() else return "not listed")
  "{place.columns.map(column => marks.symbol(column.mark)).join("")} {place.bars_text()}"
}

test "a quote is in the same bars at any ticks per quarter note" {
  expect row(midi_files.chase(each(480, 96, 1, 32_767))) == "●●●●● bars 2-3"
}

test "a track with no name is called by its place among all the tracks" {
  expect instruments(midi_files.chase(name: each([], named(" ")))) == ["Track 2"]
}

test "one track's time signatures hold for the others" {
  meters = track([signature(0, 3, 2), signature(2880, 5, 3), signature(4560, 4, 2)])
  (from, bars) = each((4560, "bar 5"), (4501, "bar 5"), (4500, "bars 4-5"))
  notes = track(run(scale, from, 240))
  expect row(file(each([meters, notes], [notes, meters]))) == "●●●●● {bars}"
}

test "a signature that's less than a 32nd note late adds no bar" {
  (tick, beats, from, bar): (Int, u8, Int, Int) =
    each((1, 4, 2400, 2), (59, 4, 2400, 2), (60, 4, 2400, 3), (1921, 3, 3360, 3))
  horn = track(named("Horn") + [signature(tick, beats, 2)] + run(scale, from, 240))
  expect row(file([horn])) == "●●●●● bar {bar}"
}

test "accompaniment under held notes isn't searched" {
  piano = run("C5 D5 E5 F5 G5", 20, 960) + run("C3 G3 ".repeat(10), 0, 240)
  expect row(file([track(named("Piano") + piano)])) == "●●●●● bars 1-3"
}

test "a legato line is searched, until a note covers the first half of the next" {
  (length, symbols) = each((600, "●●●●●"), (779, "●●●●●"), (780, "●?●●●"))
  rest = note(65, 480, 1080) + note(64, 960, 1560) + note(62, 1440, 2040) + note(60, 1920, 2520)
  expect row(file([track(named("Violin") + note(67, 0, length) + rest)]), "gfedc")
    == "{symbols} bars 1-2"
}

test "a match doesn't jump between channels" {
  events = run("C4 D4 E4") + run("F4 G4", 1440, channel: 2) + run(scale, 2400, channel: 10)
  band = file([track(named("Band") + events)], format: 0)
  expect instruments(band) == ["Band ch 1", "Band ch 2"]
  expect row(band, forgive_more: -1) == "not listed"
}

test "a change of program doesn't make a new instrument" {
  to_tuba = midi_files.Event { tick: 1440, bytes: [0xc0, 58] }
  flute = file([track(named("Flute") + [to_tuba] + run(scale))])
  expect instruments(flute) == ["Flute"] and row(flute) == "●●●●● bars 1-2"
}

test "a match doesn't jump between tracks, even if they have one name" {
  horns = file([track(named("Horn") + run("C4 D4 E4")), track(named("horn") + run("F4 G4", 1440))])
  expect instruments(horns) == ["Horn", "horn (2)"]
  expect row(horns, forgive_more: -1) == "not listed"
}

test "instruments are in order of track and channel, and only those with notes are counted" {
  tracks = [
    track(named("Baß") + note(60, 0, 1, 10) + note(20, 0, 1, 2)),
    track(named("Baß") + note(60, 0, 1, 3) + note(60, 0, 1, 10) + note(20, 0, 1, 2)),
    track(note(60, 0, 1, 16) + note(60, 1, 2, 2)),
    track(named("BASS") + note(60, 0, 1)),
    track(named("track 3 CH 2") + note(60, 0, 1)),
    track(named("bass") + note(60, 0, 1)),
  ]
  expect instruments(file(tracks))
    == ["Baß", "Track 3 ch 2", "Track 3 ch 16", "BASS (2)", "track 3 CH 2 (2)", "bass (3)"]
}

test "a long note counts once, and keeps its bars from being silent" {
  (end, expected) = each((7680, "●●●●● bars 1-5"), (1980, "●●●●● bars 1-5"), (1979, "●●●?? bar 1"))
  expect row(file([track(run("C4 D4") + note(64, 960, end) + run("F4 G4", 7680))])) == expected
}

test "a sampler's switch isn't a note, but A0 is" {
  (number, symbols) = each((20, "●●●●●"), (21, "●●●+●●"))
  events = run("C4 D4 E4") + note(number, 1440, 1920) + run("F4 G4", 1920)
  expect row(file([track(events)])) == "{symbols} bars 1-2"
}

test "a pitch that's struck again is a new note, even if the two overlap" {
  events = run("D4", 960) + [on(0, 60), on(480, 60), off(500, 60), off(960, 60)]
  expect row(file([track(events)]), "ccd") == "●●● bar 1"
}

const c6 = 84

fn horn_before_scale(events: [midi_files.Event]) -> List<u8> {
  track(named("Horn") + events + run(scale, 1920))
}

test "a note that's never released doesn't hide the tune below it" {
  stuck = each([on(0, c6)][..], [off(0, c6), on(0, c6)][..])
  expect row(file([horn_before_scale(stuck)])) == "●●●●● bars 2-3"
}

test "a tune with no releases at all is found" {
  strikes = [on(0, 67), on(480, 65), on(960, 64), on(1440, 62), on(1920, 60)]
  expect row(file([track(named("Horn") + strikes)]), "gfedc") == "●●●●● bars 1-2"
}

test "all notes off and all sound off end a note that would hide the tune" {
  held = note(c6, 0, 4320)
  expect row(file([horn_before_scale(held)])) == "not listed"
  expect row(file([horn_before_scale(held + [controller(480, each(123, 120))])]))
    == "●●●●● bars 2-3"
}

test "all notes off works whatever its value, and controllers 124 to 127 end no note" {
  held = note(c6, 0, 4320)
  expect row(file([horn_before_scale(held + [controller(480, 123, value: 127)])]))
    == "●●●●● bars 2-3"
  expect row(file([horn_before_scale(held + [controller(480, each(124, 125, 126, 127))])]))
    == "not listed"
}

test "they don't end a note of another channel or track, or one that starts at their own tick" {
  held = note(c6, 0, 4320)
  number: u8 = each(123, 120)
  tracks: List<List<u8>> = each(
    [horn_before_scale(held + [controller(480, number, channel: 2)])],
    [horn_before_scale(held), track([controller(480, number)])],
    [horn_before_scale([controller(0, number)] + held)],
    [horn_before_scale(held + [controller(0, number)])],
  )
  expect row(file(tracks)) == "not listed"
}

test "a note can be as late as one in a note list, but a later one is damage" {
  // At one tick to a quarter note, each tick is a bar of 1/4.
  waits = List.filled_by(17, at => midi_files.meta(at * 0xfff_ffff, 0x01, ""))
  start = waits + [signature(0, 1, 2)] + note(60, 0, 4_294_967_294)
  expect row(file([track(start + [on(4_294_967_294, 62)])], 1), "cd") == "●● bars 1-4294967295"
  expect parse(file([track(start + [on(4_294_967_295, 62)])], 1), "", "") fails :damaged
}

// What follows compares the whole reader with a slow one that's written from README.md's rules. Its
// ticks are 96th notes, so a 32nd note is three of them, and notes often come that close.
table Wait    | ticks: Int {
  none_at_all | 0
  one         | 1
  two         | 2
  three       | 3
  eighth      | 12
  almost_bar  | 93
  long        | 288
}

type Height = Int where 0 <= it <= 3

// Each wait is the sum of two, to come near a bar line from either side.
data Stroke { wait: (Wait, Wait), length: (Wait, Wait), height: Height }
data Change { wait: (Wait, Wait), beats: Height, halvings: Height, is_in_first_track: Bool }

data Music { strokes: List<Stroke>, changes: List<Change> }
  where strokes.size <= 16 and changes.size <= 4

data Struck { number: Int, start: Int, end: Int }

fn ticks(waits: (Wait, Wait)) -> Int { waits.0.ticks + waits.1.ticks }

// A release ends the oldest note of its pitch, so none ends before an older one does.
fn Music.notes(self) -> List<Struck> {
  var notes = List<Struck>(), start = 0
  for stroke in @strokes {
    start += ticks(stroke.wait)
    number = 60 + stroke.height
    older_end = notes.last_where(each => each.number == number)?.end else 0
    notes.push(Struck { number, start, end: max(start + ticks(stroke.length), older_end) })
  }

  notes
}

// Returns the tick, the beats and the halvings of each signature in one track.
fn Music.signatures(self, is_first_track: Bool) -> List<(Int, Int, Int)> {
  var found = List<(Int, Int, Int)>(), tick = 0
  for change in @changes {
    tick += ticks(change.wait)
    if change.is_in_first_track == is_first_track {
      found.push((tick, 1 + change.beats, [1, 2, 3, 5][change.halvings]))
    }
  }

  found
}

// Writes the music with so many of the file's ticks to each of the model's. `seed` orders the
// notes that start together.
fn Music.written(self, factor: Int, seed: u64, is_compact: Bool) -> List<u8> {
  var rng = random.new(seed), notes = copy @notes()
  rng.shuffle(edit notes)
  events = notes.flat_map(each => note(each.number, each.start * factor, each.end * factor))
  [first, second] = [true, false].map(is_first => {
    @signatures(is_first)
      .map(((tick, beats, halvings)) => signature(tick * factor, u8(beats), u8(halvings)))
  }) else panic("there are two tracks")

  file([track(first), track(second + events, is_compact)], 24 * factor)
}

// Returns the tick at which each bar begins, to well beyond the last note.
fn Music.bar_lines(self) -> List<Int> {
  signatures = @signatures(true) + @signatures(false)
  var lines: List<Int> = [0], length = 96
  for tick in 0..(@notes().map(each => each.end).max() else 0) + 4 {
    into_bar = tick - lines[lines.size - 1]
    if into_bar == length or (into_bar >= 3 and signatures.any(each => each.0 == tick)) {
      lines.push(tick)
    }

    // A line takes its signature from the 32nd note that follows it.
    if lines.last() != tick { continue }
    for late in 0..3 {
      if signatures.last_where(each => each.0 == tick + late) is some((_, beats, halvings)) {
        length = beats * (96 >> halvings)
      }
    }
  }

  lines
}

// Returns each melody note's number and bar, and whether it begins a phrase.
fn Music.model(self) -> List<(Int, Int, Bool)> {
  notes = @notes()
  lines = @bar_lines()
  sounds = notes.map(each => {
    start = lines.last_where(line => 0 < line - each.start < 3) else each.start
    end = lines.first_where(line => 0 <= each.end - line < 3) else each.end
    first = lines.count(line => line <= start)
    (first, max(first, lines.count(line => line < end)))
  })

  var melody = List<(Int, Int, Bool)>(), done = 0
  while done < notes.size {
    chord = notes[done..].filter(each => each.start - notes[done].start < 3)
    highest = chord.filter(each => chord.all(other => other.number <= each.number))
    top = highest.filter(
      each => highest.all(other => other.end - other.start <= each.end - each.start)
    )[0]
    is_covered = notes[..done].any(held => {
      held.number > top.number and held.end > top.start and 2 * held.end >= top.start + top.end
    })

    if not is_covered {
      bar = sounds[notes.find(top) else panic("it's one of the notes")].0
      var silent_bars = 0, begins_phrase = melody.is_empty()
      for between in (melody.last()?.1 else bar)..bar {
        silent_bars = if sounds.any(((first, last)) => first <= between <= last) {
          0
        } else {
          silent_bars + 1
        }

        if silent_bars == 3 { begins_phrase = true }
      }

      melody.push((top.number, bar, begins_phrase))
    }

    done += chord.size
  }

  melody
}

test "the melody, its bars and its phrases are the model's, whatever the ticks and the notes' order" (
  music: Music,
  seed: u64,
  is_compact: Bool,
) {
  parts = parse(music.written(each(1, 20, 1365), seed, is_compact), "", "").parts
  expect parts.flat_map(played => List.filled_by(played.notes.size, at => {
    (
      Int(played.notes[at].pitch.number()),
      played.notes[at].bar,
      played.phrases.any(phrase => phrase.start == at),
    )
  })) == music.model()
}

test "a file that's damaged is refused, or else can be searched" (
  music: Music,
  damage: List<(u16, u8)>,
) {
  var bytes = music.written(20, 0, true)
  for (at, byte) in damage.first_items(3) { bytes[Int(at) % bytes.size] = byte }
  _ = row(bytes, "cd") catch _ {}
}
