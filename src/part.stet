// One instrument's music, and the line of melody that a listener hears in it.
import ./pitch { Pitch }

// A note as it's written. If it's tied, it carries on into the next chord.
pub data Written { pitch: Pitch, is_tied: Bool }

// What an instrument plays at one time. A lone note is a chord of one, and a rest is a chord of
// none.
pub data Chord { bar: Int, notes: List<Written> }

// A note of the melody. `chord` is the position of the chord in which it's struck.
pub data Note { pitch: Pitch, bar: Int, chord: Size }

pub type Part { pub readonly instrument: Text, pub readonly notes: List<Note> }

pub fn Part.new(instrument: Str, chords: [Chord]) -> Part {
  Part { instrument, notes: melody_of(chords) }
}

// Returns the top note of each chord, unless it's only held over from the chord before.
fn melody_of(chords: [Chord]) -> List<Note> {
  var notes = List<Note>()
  for at, chord in chords {
    top = chord.notes.max_by(note => note.pitch.number()) else continue
    is_held = at > 0 and chords[at - 1].holds(top.pitch)
    if not is_held {
      notes.push(Note { pitch: top.pitch, bar: chord.bar, chord: at })
    }
  }

  notes
}

fn Chord.holds(self, held: Pitch) -> Bool {
  @notes.any(note => note.is_tied and note.pitch.number() == held.number())
}

// Returns a pitch that this chord ties over and `next` doesn't have.
pub fn Chord.loose_tie(self, next: [Written]) -> Pitch? {
  @notes.first_where(note => {
    note.is_tied and not next.any(other => other.pitch.number() == note.pitch.number())
  })?.pitch
}
