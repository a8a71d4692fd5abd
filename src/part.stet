// One instrument's music, and the line of melody that a listener hears in it.
import ./pitch { Pitch }

// A note as it's written. If it's tied, it carries on into the next chord.
pub data Written { pitch: Pitch, is_tied: Bool }

// What an instrument plays at one time. A lone note is a chord of one, and a rest is a chord of
// none.
pub data Chord { bar: Int, notes: List<Written> }

// A note of the melody. `chord` is the position of the chord in which it's struck.
pub data Note { pitch: Pitch, bar: Int, chord: Size }

pub type Part { pub readonly instrument: Text, pub readonly notes: List<Note> }

pub fn Part.new(instrument: Str, chords: [Chord]) -> Part {
  Part { instrument, notes: melody_of(chords) }
}

// Returns the top note of each chord, unless it's only held over from the chord before.
fn melody_of(chords: [Chord]) -> List<Note> {
  // No note is the far end of a tie, and no chord is counted twice.
  claim every note in result {
    note.chord < chords.size
      and note.bar == chords[note.chord].bar
      and is_top(chords[note.chord], note.pitch)
      and not is_tied_over(chords, note.chord, note.pitch)
  }

  claim every at in 1..result.size { result[at - 1].chord < result[at].chord }

  // Every top note that's struck is there.
  claim every at in 0..chords.size {
    if is_struck(chords, at) {
      any note in result { note.chord == at }
    }
  }

  var notes = List<Note>()
  for at, chord in chords {
    top = chord.notes.max_by(note => note.pitch.number()) else continue
    is_held = at > 0 and chords[at - 1].holds(top.pitch)
    if not is_held {
      notes.push(Note { pitch: top.pitch, bar: chord.bar, chord: at })
    }
  }

  notes
}

spec fn is_top(chord: Chord, top: Pitch) -> Bool {
  (any note in chord.notes { note.pitch == top })
    and every note in chord.notes { note.pitch.number() <= top.number() }
}

spec fn is_tied_over(chords: [Chord], at: Int, held: Pitch) -> Bool {
  0 < at < chords.size
    and any note in chords[at - 1].notes { note.is_tied and note.pitch.number() == held.number() }
}

spec fn is_struck(chords: [Chord], at: Int) -> Bool {
  0 <= at < chords.size and any note in chords[at].notes {
    is_top(chords[at], note.pitch) and not is_tied_over(chords, at, note.pitch)
  }
}

fn Chord.holds(self, held: Pitch) -> Bool {
  @notes.any(note => note.is_tied and note.pitch.number() == held.number())
}

// Returns a pitch that this chord ties over and `next` doesn't have.
pub fn Chord.loose_tie(self, next: [Written]) -> Pitch? {
  @notes.first_where(note => {
    note.is_tied and not next.any(other => other.pitch.number() == note.pitch.number())
  })?.pitch
}
