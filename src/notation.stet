// Finds the melody in the chords and ties that a note list has for one instrument.
import ./part { Bar, Note, Part, Sound }
import ./pitch { Pitch }

// A note as it's written. If it's tied, it carries on into the next chord.
pub data Written { pitch: Pitch, is_tied: Bool }

// What an instrument plays at one time. A lone note is a chord of one, and a rest is a chord of
// none.
pub data Chord { bar: Bar, notes: List<Written> }

pub fn part_of(instrument: Str, chords: [Chord]) -> Part {
  require every at in 1..chords.size { chords[at - 1].bar <= chords[at].bar }
  claim every phrase in result.phrases { part.is_phrase(sounds_of(chords), result.notes, phrase) }

  Part.new(instrument, melody_of(chords), sounds_of(chords))
}

// A bar isn't silent if any chord sounds in it, even one that adds no note to the melody.
fn sounds_of(chords: [Chord]) -> List<Sound> {
  proved require every at in 1..chords.size { chords[at - 1].bar <= chords[at].bar }
  claim part.are_in_order(result)
  claim every chord in chords {
    chord.notes.is_empty() or any sound in result { sound.first_bar == chord.bar }
  }

  claim every sound in result {
    any chord in chords {
      not chord.notes.is_empty() and sound.first_bar == chord.bar == sound.last_bar
    }
  }

  chords.filter_map(chord => {
    if chord.notes.is_empty() { none } else { Sound { first_bar: chord.bar, last_bar: chord.bar } }
  })
}

// Returns the top note of each chord, unless it's only held over from the chord before.
fn melody_of(chords: [Chord]) -> List<Note> {
  // No note is the far end of a tie, and no chord is counted twice.
  claim every note in result {
    note.chord < chords.size
      and note.bar == chords[note.chord].bar
      and is_top(chords[note.chord], note.pitch)
      and not is_tied_over(chords, note.chord, note.pitch)
  }

  claim every at in 1..result.size { result[at - 1].chord < result[at].chord }

  // Every top note that's struck is there.
  claim every at in 0..chords.size {
    if is_struck(chords, at) {
      any note in result { note.chord == at }
    }
  }

  var notes = List<Note>()
  for at, chord in chords {
    top = chord.notes.max_by(note => note.pitch.number()) else continue
    is_held = at > 0 and chords[at - 1].holds(top.pitch)
    if not is_held {
      notes.push(Note { pitch: top.pitch, bar: chord.bar, chord: at })
    }
  }

  notes
}

spec fn is_top(chord: Chord, top: Pitch) -> Bool {
  (any note in chord.notes { note.pitch == top })
    and every note in chord.notes { note.pitch.number() <= top.number() }
}

spec fn is_tied_over(chords: [Chord], at: Int, held: Pitch) -> Bool {
  0 < at < chords.size
    and any note in chords[at - 1].notes { note.is_tied and note.pitch.number() == held.number() }
}

spec fn is_struck(chords: [Chord], at: Int) -> Bool {
  0 <= at < chords.size and any note in chords[at].notes {
    is_top(chords[at], note.pitch) and not is_tied_over(chords, at, note.pitch)
  }
}

fn Chord.holds(self, held: Pitch) -> Bool {
  @notes.any(note => note.is_tied and note.pitch.number() == held.number())
}

// Returns a pitch that this chord ties over and `next` doesn't have.
pub fn Chord.loose_tie(self, next: [Written]) -> Pitch? {
  if not @notes.any(note => note.is_tied) { return none }

  // Both chords may be huge, so `next` isn't searched for each tie.
  numbers = Set.of(next.map(note => note.pitch.number()))
  @notes.first_where(note => note.is_tied and not numbers.has(note.pitch.number()))?.pitch
}
