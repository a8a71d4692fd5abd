// One instrument's music, and the line of melody that a listener hears in it.
import ./pitch { Pitch }
import ./span { Span }

// So many silent bars in a row end a phrase.
const long_rest = 3

// A note as it's written. If it's tied, it carries on into the next chord.
pub data Written { pitch: Pitch, is_tied: Bool }

// What an instrument plays at one time. A lone note is a chord of one, and a rest is a chord of
// none.
pub data Chord { bar: Int, notes: List<Written> }

// A note of the melody. `chord` is the position of the chord in which it's struck.
pub data Note { pitch: Pitch, bar: Int, chord: Size }

pub type Part {
  pub readonly instrument: Text,
  pub readonly notes: List<Note>,
  pub readonly phrases: List<Span>,
}
  claim span.divides(@phrases, @notes.size)

pub fn Part.new(instrument: Str, chords: [Chord]) -> Part {
  require every at in 1..chords.size { chords[at - 1].bar <= chords[at].bar }

  // No phrase reaches across three silent bars, and nothing else ends one.
  claim every phrase in result.phrases { is_phrase(chords, result.notes, phrase) }

  notes = melody_of(chords)
  var phrases = List<Span>()
  for at, note in notes {
    invariant span.divides(phrases, at)

    if at == 0 or has_long_rest(chords, notes[at - 1].chord, note.chord) {
      phrases.push(Span { start: at, end: at + 1 })
    } else {
      phrases[phrases.size - 1].end += 1
    }
  }

  Part { instrument, notes, phrases }
}

// A bar isn't silent if any chord sounds in it, even one that adds no note to the melody.
fn has_long_rest(chords: [Chord], from: Size, to: Size) -> Bool {
  proved require is_in_order(chords) and from < to < chords.size
  proved require not chords[from].notes.is_empty() and not chords[to].notes.is_empty()
  claim result == falls_silent(chords, chords[from].bar, chords[to].bar)

  var last_heard = chords[from].bar
  for at in from + 1..to + 1 {
    invariant every earlier in 0..at {
      chords[earlier].notes.is_empty() or chords[earlier].bar <= last_heard
    }

    chord = chords[at]
    if chord.notes.is_empty() { continue }
    if chord.bar - last_heard > long_rest { return true }

    last_heard = chord.bar
  }

  false
}

spec fn is_phrase(chords: [Chord], notes: [Note], phrase: Span) -> Bool {
  phrase.start < phrase.end <= notes.size
    and not falls_silent(chords, notes[phrase.start].bar, notes[phrase.end - 1].bar)
    and (phrase.start == 0
      or falls_silent(chords, notes[phrase.start - 1].bar, notes[phrase.start].bar))
}

// Between these two bars, there are three in a row in which nothing sounds.
spec fn falls_silent(chords: [Chord], from: Int, to: Int) -> Bool {
  any bar in from + 1..to - 2 { is_silent(chords, bar, bar + 2) }
}

spec fn is_silent(chords: [Chord], first_bar: Int, last_bar: Int) -> Bool {
  every chord in chords {
    chord.notes.is_empty() or not (first_bar <= chord.bar <= last_bar)
  }
}

spec fn is_in_order(chords: [Chord]) -> Bool {
  every later in 0..chords.size {
    every earlier in 0..later { chords[earlier].bar <= chords[later].bar }
  }
}

// Returns the top note of each chord, unless it's only held over from the chord before.
fn melody_of(chords: [Chord]) -> List<Note> {
  // No note is the far end of a tie, and no chord is counted twice.
  claim every note in result {
    note.chord < chords.size
      and note.bar == chords[note.chord].bar
      and is_top(chords[note.chord], note.pitch)
      and not is_tied_over(chords, note.chord, note.pitch)
  }

  claim every at in 1..result.size { result[at - 1].chord < result[at].chord }

  // Every top note that's struck is there.
  claim every at in 0..chords.size {
    if is_struck(chords, at) {
      any note in result { note.chord == at }
    }
  }

  var notes = List<Note>()
  for at, chord in chords {
    top = chord.notes.max_by(note => note.pitch.number()) else continue
    is_held = at > 0 and chords[at - 1].holds(top.pitch)
    if not is_held {
      notes.push(Note { pitch: top.pitch, bar: chord.bar, chord: at })
    }
  }

  notes
}

spec fn is_top(chord: Chord, top: Pitch) -> Bool {
  (any note in chord.notes { note.pitch == top })
    and every note in chord.notes { note.pitch.number() <= top.number() }
}

spec fn is_tied_over(chords: [Chord], at: Int, held: Pitch) -> Bool {
  0 < at < chords.size
    and any note in chords[at - 1].notes { note.is_tied and note.pitch.number() == held.number() }
}

spec fn is_struck(chords: [Chord], at: Int) -> Bool {
  0 <= at < chords.size and any note in chords[at].notes {
    is_top(chords[at], note.pitch) and not is_tied_over(chords, at, note.pitch)
  }
}

fn Chord.holds(self, held: Pitch) -> Bool {
  @notes.any(note => note.is_tied and note.pitch.number() == held.number())
}

// Returns a pitch that this chord ties over and `next` doesn't have.
pub fn Chord.loose_tie(self, next: [Written]) -> Pitch? {
  @notes.first_where(note => {
    note.is_tied and not next.any(other => other.pitch.number() == note.pitch.number())
  })?.pitch
}
