// A match as a musician would describe it: its instrument, its bars, its key and its slips.
part passage_rules

import ./alignment { Column, Mark }
import ./fit { Fit }
import ./part { Note, Part }
import ./pitch { Pitch }
import ./span { Span }
import ./tapping { Tapping }

pub type Key =
  // The passage is so many semitones above the tapped melody.
  | moved(Int)
  // Ups and downs have no key to compare with.
  | starts_on(Pitch)

pub data Passage {
  instrument: Text,
  first_bar: Int,
  last_bar: Int,
  key: Key,
  // The columns count their notes from the start of the phrase.
  phrase: Span,
  columns: List<Column>,
}

pub fn describe(found: Fit, played: Part, phrase: Span, tapped: Tapping) -> Passage {
  claim if is_heard_in(found, played, phrase, tapped) {
    result.is_true_to(played, tapped) and result.marks_every_slip(found)
  }

  notes = played.notes[phrase.start..phrase.end]
  columns = alignment.columns(found, tapped.tap_count(), notes.size)
  prove if is_heard_in(found, played, phrase, tapped) { alignment.never_goes_back(columns) } by {
    alignment.columns_advance(columns, tapped.tap_count(), notes.size)
  }

  first = columns.first_where(column => column.mark.notes > 0) else panic("a fit has an anchor")
  last = columns.last_where(column => column.mark.notes > 0) else panic("a fit has an anchor")
  prove if is_heard_in(found, played, phrase, tapped) {
    every column in columns {
      column.mark is :missing or first.note <= column.note <= last.note
    }
  }

  anchor = found.anchors[0]
  heard = notes[anchor.note].pitch
  Passage {
    instrument: played.instrument,
    first_bar: notes[first.note].bar,
    last_bar: notes[last.note].bar,
    key: match tapped.mode {
      :pitches => :moved(tapped.pitches[anchor.tap].interval_to(heard))
      :shape => :starts_on(heard)
    },
    phrase,
    columns,
  }
}

pub fn Passage.bars_text(self) -> Text {
  if @first_bar == @last_bar { "bar {@first_bar}" } else { "bars {@first_bar}-{@last_bar}" }
}

// Returns "exact", or a count of each kind of slip.
pub fn Passage.slips_text(self) -> Text {
  var counts = List<Text>()
  for mark in [Mark.wrong, Mark.missing, Mark.ornament] {
    count = @columns.count(column => column.mark == mark)
    if count > 0 {
      counts.push("{count} {mark.name}{if mark is :ornament and count > 1 { "s" } else { "" }}")
    }
  }

  if counts.is_empty() { "exact" } else { counts.join(", ") }
}

const interval_names = [
  "a semitone", "a tone", "a minor 3rd", "a major 3rd", "a 4th", "a tritone", "a 5th",
  "a minor 6th", "a major 6th", "a minor 7th", "a major 7th",
]

// Leaves out whole octaves, which don't change the key.
pub fn Key.short_text(self) -> Text {
  match self {
    :moved(semitones) if semitones % 12 == 0 => "same key"
    :moved(semitones) => "{up_or_down(semitones)} {interval_names[semitones.abs() % 12 - 1]}"
    :starts_on(first) => "starts on {first}"
  }
}

pub fn Key.text(self) -> Text {
  :moved(semitones) = self else return @short_text()
  octaves = semitones.abs() / 12
  by_octaves = if octaves == 1 { "an octave" } else { "{octaves} octaves" }
  words = if octaves == 0 {
    @short_text()
  } else if semitones % 12 == 0 {
    "same key, {up_or_down(semitones)} {by_octaves}"
  } else {
    "{@short_text()} and {by_octaves}"
  }

  if semitones.abs() < 2 { words } else { "{words} ({semitones.abs()} semitones)" }
}

fn up_or_down(semitones: Int) -> Str {
  if semitones > 0 { "up" } else { "down" }
}

test "a change of key is named by its interval" {
  expect [0, 1, -2, 7, -11, 12, -19, -24]
      .map(semitones => Key.moved(semitones).short_text())
      .join(", ")
    == "same key, up a semitone, down a tone, up a 5th, down a major 7th, same key, down a 5th, same key"
}

test "in full, it has the octaves and the semitones too" {
  expect Key.moved(0).text() == "same key" and Key.moved(-1).text() == "down a semitone"
  expect Key.moved(24).text() == "same key, up 2 octaves (24 semitones)"
  expect Key.moved(-19).text() == "down a 5th and an octave (19 semitones)"
}
