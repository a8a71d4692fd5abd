// Finds the melody in what one instrument of a MIDI file plays, which may have been played by hand.
import ./meter { Meter }
import ./midi { Played, Tick, TicksPerQuarter }
import ./part { Note, Part }
import ./pitch
import ./span { Span }

pub fn part_of(instrument: Str, take notes: List<Played>, meter: Meter) -> Part {
  notes.sort_by_int(note => note.start)
  melody = melody_of(notes, chords_of(notes, meter.ticks_per_quarter), meter)
  Part.phrased(instrument, melody, notes.map(note => meter.sound(note.start, note.end)))
}

// A chord has every note that starts less than a 32nd note after its first.
fn chords_of(notes: [Played], ticks_per_quarter: TicksPerQuarter) -> List<Span> {
  var chords = List<Span>()
  for at, note in notes {
    if at > 0
        and 8 * (note.start - notes[chords[chords.size - 1].start].start) < ticks_per_quarter {
      chords[chords.size - 1].end += 1
    } else {
      chords.push(Span { start: at, end: at + 1 })
    }
  }

  chords
}

// Returns each chord's top note, unless a higher note from an earlier chord covers it.
fn melody_of(notes: [Played], chords: [Span], meter: Meter) -> List<Note> {
  // For each number, when the last of its notes so far ends.
  var ends: [Tick; 128] = [0; 128], melody = List<Note>()
  for at, chord in chords {
    struck = notes[chord.start..chord.end]
    top = top_of(struck)
    halfway = top.start + max((top.end - top.start).ceil_div(2), 1)
    if ends[top.number + 1..].all(end => end < halfway) {
      melody.push(Note {
        pitch: pitch.spell(top.number),
        bar: meter.first_bar(top.start),
        chord: at,
      })
    }

    for note in struck { ends[note.number] = max(ends[note.number], note.end) }
  }

  melody
}

// Returns the highest note, the longest if that's doubled, and then the earliest.
fn top_of(chord: [Played]) -> Played {
  chord.max_by(note => (note.number, note.end - note.start, -note.start))
    else panic("a chord has a note")
}
