// What it means for a passage to be described truly. These rules are in the composer's own terms,
// of pitches and bars, and `describe` doesn't call them.
part of passage

pub spec fn Passage.is_true_to(self, played: Part, tapped: Tapping) -> Bool {
  if not played.phrases.has(@phrase) { return false }
  notes = played.notes[@phrase.start..@phrase.end]
  @instrument == played.instrument
    and alignment.is_unbroken(@columns, tapped.tap_count(), notes.size)
    and @has_its_bars(notes)
    and @has_its_key(notes, tapped)
}

pub spec fn Passage.marks_every_slip(self, found: Fit) -> Bool {
  alignment.only_anchors_fit(found, @columns) and alignment.slips_in(@columns) == found.slips
}

// The bars are those of the passage's earliest and latest notes, whether or not they fit.
spec fn Passage.has_its_bars(self, notes: [Note]) -> Bool {
  (any first in @columns {
    is_in_bar(first, notes, @first_bar)
      and every column in @columns { column.mark is :missing or first.note <= column.note }
  })
    and any last in @columns {
      is_in_bar(last, notes, @last_bar)
        and every column in @columns { column.mark is :missing or column.note <= last.note }
    }
}

spec fn is_in_bar(column: Column, notes: [Note], bar: Int) -> Bool {
  column.mark is not :missing and column.note < notes.size and notes[column.note].bar == bar
}

// The change of key takes every tap that fits to its note, and some tap does fit.
spec fn Passage.has_its_key(self, notes: [Note], tapped: Tapping) -> Bool {
  match @key {
    :moved(semitones) => tapped.mode is :pitches
      and (any column in @columns { column.mark is :fits })
      and every column in @columns {
        if column.mark is :fits {
          is_moved_by(semitones, tapped.pitches, column.tap, notes, column.note)
        }
      }
    :starts_on(start) => tapped.mode is :shape
      and @columns.first() is some(first)
      and first.mark is :fits
      and first.note < notes.size
      and notes[first.note].pitch == start
  }
}

spec fn is_moved_by(
  semitones: Int,
  pitches: [Pitch],
  tap: Size,
  notes: [Note],
  note: Size,
) -> Bool {
  tap < pitches.size
    and note < notes.size
    and notes[note].pitch.number() == pitches[tap].number() + semitones
}

// All that `describe` needs to know about a fit.
pub spec fn is_heard_in(found: Fit, played: Part, phrase: Span, tapped: Tapping) -> Bool {
  if not played.phrases.has(phrase) { return false }
  notes = played.notes[phrase.start..phrase.end]
  if not alignment.is_in_order(found, tapped.tap_count(), notes.size) { return false }
  first = found.anchors[0]
  match tapped.mode {
    :pitches => every anchor in found.anchors {
      notes[anchor.note].pitch.number() - tapped.pitches[anchor.tap].number()
        == notes[first.note].pitch.number() - tapped.pitches[first.tap].number()
    }
    :shape => first.tap == 0
  }
}
