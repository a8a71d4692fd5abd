import random
import ./midi_files {
  chunk, controller, file, header, meta, named, note, off, on, signature, track,
}

// Returns each note's channel, number, start and end, in that order.
fn notes_of(read_track: Track) -> List<(Int, Int, Int, Int)> {
  read_track.notes
    .map(each => (each.channel, Int(each.number), Int(each.start), Int(each.end)))
    .sorted()
}

fn notes_in(track_chunk: [u8]) -> List<(Int, Int, Int, Int)> {
  notes_of(read(file([copy track_chunk])).tracks[0])
}

// This is written out by hand, so it doesn't depend on the writer that the other tests use.
const sample: List<u8> = concat([
  "MThd\0\0\0\x08",
  [0, 1, 0, 2, 0, 96, 7, 7],  // The header is longer than it need be.
  "MTrk\0\0\0\x14",
  [0, 0xff, 0x51, 3, 7, 0xa1, 0x20],      // a tempo
  [0x81, 0, 0xff, 0x58, 4, 6, 3, 24, 8],  // 6/8 at tick 128
  [0, 0xff, 0x2f, 0],
  "XFIH\0\0\0\x04MTrk",  // an unknown chunk
  "MTrk\0\0\0\x38",
  [0, 0xff, 0x03, 4, 'H', 'a', 'r', 'p'],
  [0, 0xf0, 3, 0x7e, 0x09, 0xf7, 0, 0xf7, 1, 0xf8],  // system events
  [0, 0xc1, 46, 0, 47, 0, 0xd1, 60],  // programs and pressure, which have one byte each
  [0, 0xb1, 64, 127, 0, 0xe1, 60, 70, 0, 0xa1, 60, 9],  // a pedal, a bend and aftertouch
  [0, 0x91, 60, 90, 96, 60, 0, 0, 62, 90, 48, 0x81, 62, 64],
  [0, 0xff, 0x2f, 0],
])

test "a file's notes, names and signatures are read, and all else is passed over" {
  music = read(sample)
  expect music.ticks_per_quarter == 96 and music.tracks.map(each => each.name) == ["", "Harp"]
  expect music.signatures == [Signature { tick: 128, beats: 6, halvings: 3 }]
  expect music.tracks.map(notes_of) == [[], [(2, 60, 0, 96), (2, 62, 96, 144)]]
}

test "a release ends the oldest sounding note of its pitch and channel, if there is one" {
  events = [on(1, 60), on(1, 60, 2), on(2, 62), on(3, 60)][..]
    + [off(0, 60), off(4, 60), off(5, 60), off(6, 60), off(7, 62), off(8, 60, 2)]
  expect notes_in(track(events, is_compact: each(false, true)))
    == [(1, 60, 1, 4), (1, 60, 3, 5), (1, 62, 2, 7), (2, 60, 1, 8)]
}

test "a note that's never released in its own track has no length" {
  music =
    read(file([track([on(5, 60), on(6, 60)], wait_at_end: 94), track([off(50, 60), off(900, 60)])]))
  expect music.tracks.map(notes_of) == [[(1, 60, 5, 5), (1, 60, 6, 6)], []]
}

type Action = strike | release | all_notes_off | all_sound_off | pedal

// With so few ticks, channels and pitches, gestures often meet.
data Gesture { action: Action, is_later: Bool, is_on_channel_2: Bool, is_higher: Bool }
data Timed { tick: Int, action: Action, channel: Int, number: Int }

fn timed(gestures: [Gesture]) -> List<Timed> {
  List.filled_by(gestures.size, at => Timed {
    tick: gestures[..at + 1].count(each => each.is_later),
    action: gestures[at].action,
    channel: if gestures[at].is_on_channel_2 { 2 } else { 1 },
    number: if gestures[at].is_higher { 127 } else { 21 },
  })
}

fn Timed.event(self) -> midi_files.Event {
  match @action {
    :strike => on(@tick, @number, @channel)
    :release => off(@tick, @number, @channel)
    :all_notes_off => controller(@tick, 123, @channel)
    :all_sound_off => controller(@tick, 120, @channel)
    :pedal => controller(@tick, 64, @channel)
  }
}

// Follows README.md's rules, by giving each note in turn the first event that can end it.
fn model_notes(events: [Timed]) -> List<(Int, Int, Int, Int)> {
  var notes = List<(Int, Int, Int, Int)>(), used = Set<Int>()
  for at, struck in events {
    if struck.action is not :strike { continue }
    var end = struck.tick
    for later in at + 1..events.size {
      other = events[later]
      is_ending = other.channel == struck.channel and match other.action {
        :release => other.number == struck.number and not used.has(later)
        :all_notes_off | :all_sound_off => other.tick > struck.tick
        :strike | :pedal => false
      }

      if is_ending {
        used.add(later)
        end = other.tick
        break
      }
    }

    notes.push((struck.channel, struck.number, struck.tick, end))
  }

  notes.sorted()
}

test "a note lasts only until an event ends it, whatever the order of those that start together" (
  gestures: List<Gesture>,
  seed: u64,
  is_compact: Bool,
) {
  events = timed(gestures)
  var rng = random.new(seed), written = List<midi_files.Event>()
  for together in events.chunks_by(each => (each.tick, each.action is :release)) {
    var shuffled = together.map(each => each.event())
    rng.shuffle(edit shuffled)
    written.append(shuffled)
  }

  expect notes_in(track(written, is_compact, wait_at_end: 9)) == model_notes(events)
}

test "drums and notes below A0 are ignored" {
  events = note(60, 0, 1, 10) + note(20, 1, 2) + note(21, 2, 3, 9) + note(127, 3, 4, 16)
  expect notes_in(track(events)) == [(9, 21, 2, 3), (16, 127, 3, 4)]
}

fn name_in(events: [midi_files.Event]) -> Text { read(file([track(events)])).tracks[0].name }

test "a track has its first name, trimmed, in UTF-8 or else Latin-1" {
  expect name_in(named(each(" Flöte\t", "\u{a0}Flöte", "Flöte \0\0")) + named("Oboe")) == "Flöte"
  expect name_in(named(['F', 'l', 0xf6, 't', 'e', 0xa0])) == "Flöte"
  expect name_in(named(" ") + named("Oboe")) == "" and name_in([meta(0, 0x04, "Oboe")]) == ""
}

test "flaws that lose no music aren't damage" {
  (start, end) = ([u8(0), 0x90, 60, 90], [u8(0), 0xff, 0x2f, 0])
  whole = chunk("MTrk", concat([start, [9, 60, 0], end]))
  bytes = each(
    file([chunk("MTrk", concat([start, [4, 0xff, 0x01, 0, 5, 60, 0], end]))]),
    file([chunk("MTrk", concat([start, [9, 60, 0], end, [0, 0]]))]),
    concat([file([whole]), "\0\x1a\r\n"]),
    file([whole, track([])], format: 0),
  )
  expect notes_of(read(bytes).tracks[0]) == [(1, 60, 0, 9)]
}

test "a file that's cut short anywhere is refused" {
  size = each(0..sample.size)
  problem = if size < 4 { Problem.not_midi } else { Problem.cut_short }
  expect read(sample[..size]) fails problem
}

test "a header that can't be used is refused, with its reason" {
  (head, problem) = each(
    (copy "hello".bytes, Problem.not_midi),
    (header(2, 1, 480), Problem.format_2),
    (header(1, 1, 0xe728), Problem.timed_in_frames),
    (header(3, 1, 480), Problem.damaged),
    (header(1, 1, 0), Problem.damaged),
    (header(1, 0, 480), Problem.damaged),
    (header(1, 2, 480), Problem.cut_short),
    (chunk("MThd", [0, 1, 0, 1, 1]), Problem.damaged),
  )
  expect read(head + track(note(60, 0, 480))) fails problem
}

test "a track with an event that makes no sense is damaged" {
  body: List<u8> = each(
    [0, 60, 90],  // There's no status to carry on.
    [0, 0xe0],
    [0, 0x90, 60, 0x90],
    [0, 0x99, 0x80, 90],
    [0x81, 0x80, 0x80, 0x80, 0, 0x90, 60, 90],
    [0, 0xf4],
    [0, 0xff, 0x01, 0xff, 0xff, 0xff, 0x7f],
    [0, 0xff, 0x58, 1, 4],
    [0, 0xff, 0x58, 4, 0, 2, 24, 8],
    [0, 0xff, 0x58, 4, 4, 11, 24, 8],
    [0, 0xff, 0x2f, 0, 0, 0x90, 60, 90],
  )
  ended = body + [0, 0xff, 0x2f, 0]
  expect read(file([chunk("MTrk", ended), track(note(60, 0, 480))])) fails :damaged
}

test "a file whose end has been replaced by zeros is refused" {
  whole = file([track(note(60, 0, 480) + note(62, 480, 960))])
  size = each(14..whole.size - 1)
  expect read(whole[..size] + List.filled(whole.size - size, u8(0))) fails _
}

test "a long run of zeros isn't searched again for each chunk in it" {
  bytes = concat([header(1, 1, 480), List.filled(1_000_000, u8(0)), track(note(60, 0, 480))])
  expect read(bytes).tracks.size == 1
}

test "signatures are kept in the file's order, from every track" {
  tracks = [track([signature(9, 3, 2)]), track([signature(0, 255, 10), signature(9, 1, 0)])]
  expect read(file(tracks)).signatures.map(each => Int(each.beats)) == [3, 255, 1]
}
