// One instrument's music, and the line of melody that a listener hears in it.
import ./pitch { Pitch }
import ./span { Span }

// So many silent bars in a row end a phrase.
const long_rest = 3

// A note as it's written. If it's tied, it carries on into the next chord.
pub data Written { pitch: Pitch, is_tied: Bool }

// What an instrument plays at one time. A lone note is a chord of one, and a rest is a chord of
// none.
pub data Chord { bar: Int, notes: List<Written> }

// A note of the melody. `chord` is the position of the chord in which it's struck.
pub data Note { pitch: Pitch, bar: Int, chord: Size }

// The bars that a note or a chord sounds in.
pub data Sound { first_bar: Int, last_bar: Int }

pub type Part {
  pub readonly instrument: Text,
  pub readonly notes: List<Note>,
  pub readonly phrases: List<Span>,
}
  claim span.divides(@phrases, @notes.size)

pub fn Part.new(instrument: Str, chords: [Chord]) -> Part {
  require every at in 1..chords.size { chords[at - 1].bar <= chords[at].bar }

  // No phrase reaches across three silent bars, and nothing else ends one.
  claim every phrase in result.phrases { is_phrase(chords, result.notes, phrase) }

  sounds = chords.filter_map(chord => {
    if chord.notes.is_empty() { none } else { Sound { first_bar: chord.bar, last_bar: chord.bar } }
  })

  Part.phrased(instrument, melody_of(chords), sounds)
}

// Divides a melody into phrases. `sounds` has all that the instrument plays, melody or not, in
// order of their first bars.
pub fn Part.phrased(instrument: Str, take notes: List<Note>, sounds: [Sound]) -> Part {
  var phrases = List<Span>(), next = 0, last_heard = notes.first()?.bar else 0
  for at, note in notes {
    invariant span.divides(phrases, at)

    var has_rested = at == 0
    while next < sounds.size and sounds[next].first_bar <= note.bar {
      if sounds[next].first_bar - last_heard > long_rest { has_rested = true }
      last_heard = max(last_heard, sounds[next].last_bar)
      next += 1
    }

    if has_rested {
      phrases.push(Span { start: at, end: at + 1 })
    } else {
      phrases[phrases.size - 1].end += 1
    }
  }

  Part { instrument, notes, phrases }
}

spec fn is_phrase(chords: [Chord], notes: [Note], phrase: Span) -> Bool {
  phrase.start < phrase.end <= notes.size
    and not falls_silent(chords, notes[phrase.start].bar, notes[phrase.end - 1].bar)
    and (phrase.start == 0
      or falls_silent(chords, notes[phrase.start - 1].bar, notes[phrase.start].bar))
}

// Between these two bars, there are three in a row in which nothing sounds.
spec fn falls_silent(chords: [Chord], from: Int, to: Int) -> Bool {
  any bar in from + 1..to - 2 { is_silent(chords, bar, bar + 2) }
}

spec fn is_silent(chords: [Chord], first_bar: Int, last_bar: Int) -> Bool {
  every chord in chords {
    chord.notes.is_empty() or not (first_bar <= chord.bar <= last_bar)
  }
}

// Returns the top note of each chord, unless it's only held over from the chord before.
fn melody_of(chords: [Chord]) -> List<Note> {
  // No note is the far end of a tie, and no chord is counted twice.
  claim every note in result {
    note.chord < chords.size
      and note.bar == chords[note.chord].bar
      and is_top(chords[note.chord], note.pitch)
      and not is_tied_over(chords, note.chord, note.pitch)
  }

  claim every at in 1..result.size { result[at - 1].chord < result[at].chord }

  // Every top note that's struck is there.
  claim every at in 0..chords.size {
    if is_struck(chords, at) {
      any note in result { note.chord == at }
    }
  }

  var notes = List<Note>()
  for at, chord in chords {
    top = chord.notes.max_by(note => note.pitch.number()) else continue
    is_held = at > 0 and chords[at - 1].holds(top.pitch)
    if not is_held {
      notes.push(Note { pitch: top.pitch, bar: chord.bar, chord: at })
    }
  }

  notes
}

spec fn is_top(chord: Chord, top: Pitch) -> Bool {
  (any note in chord.notes { note.pitch == top })
    and every note in chord.notes { note.pitch.number() <= top.number() }
}

spec fn is_tied_over(chords: [Chord], at: Int, held: Pitch) -> Bool {
  0 < at < chords.size
    and any note in chords[at - 1].notes { note.is_tied and note.pitch.number() == held.number() }
}

spec fn is_struck(chords: [Chord], at: Int) -> Bool {
  0 <= at < chords.size and any note in chords[at].notes {
    is_top(chords[at], note.pitch) and not is_tied_over(chords, at, note.pitch)
  }
}

fn Chord.holds(self, held: Pitch) -> Bool {
  @notes.any(note => note.is_tied and note.pitch.number() == held.number())
}

// Returns a pitch that this chord ties over and `next` doesn't have.
pub fn Chord.loose_tie(self, next: [Written]) -> Pitch? {
  @notes.first_where(note => {
    note.is_tied and not next.any(other => other.pitch.number() == note.pitch.number())
  })?.pitch
}
