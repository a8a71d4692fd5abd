// A match as a musician would describe it: its instrument, its bars, its key and its slips.
import ./alignment { Column }
import ./fit { Fit }
import ./part { Part }
import ./pitch { Pitch }
import ./tapping { Tapping }

pub type Key =
  // The passage is so many semitones above the tapped melody.
  | moved(Int)
  // Ups and downs have no key to compare with.
  | starts_on(Pitch)

pub data Passage {
  instrument: Text,
  first_bar: Int,
  last_bar: Int,
  key: Key,
  columns: List<Column>,
}

pub fn describe(found: Fit, played: Part, tapped: Tapping) -> Passage {
  columns = alignment.columns(found, tapped.tap_count(), played.notes.size)
  last = columns.last_where(column => column.mark.notes > 0) else panic("a fit has an anchor")
  anchor = found.anchors[0]
  heard = played.notes[anchor.note].pitch
  Passage {
    instrument: played.instrument,
    first_bar: played.notes[columns[0].note].bar,
    last_bar: played.notes[last.note].bar,
    key: match tapped.mode {
      :pitches => :moved(tapped.pitches[anchor.tap].interval_to(heard))
      :shape => :starts_on(heard)
    },
    columns,
  }
}

const interval_names = [
  "a semitone", "a tone", "a minor 3rd", "a major 3rd", "a 4th", "a tritone", "a 5th",
  "a minor 6th", "a major 6th", "a minor 7th", "a major 7th",
]

// Leaves out whole octaves, which don't change the key.
pub fn Key.short_text(self) -> Text {
  match self {
    :moved(semitones) if semitones % 12 == 0 => "same key"
    :moved(semitones) => "{up_or_down(semitones)} {interval_names[semitones.abs() % 12 - 1]}"
    :starts_on(first) => "starts on {first}"
  }
}

fn up_or_down(semitones: Int) -> Str {
  if semitones > 0 { "up" } else { "down" }
}

test "a change of key is named by its interval" {
  expect [0, 1, -2, 7, -11, 12, -19, -24]
      .map(semitones => Key.moved(semitones).short_text())
      .join(", ")
    == "same key, up a semitone, down a tone, up a 5th, down a major 7th, same key, down a 5th, same key"
}
