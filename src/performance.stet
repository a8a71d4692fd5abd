// Finds the melody in what one instrument of a MIDI file plays, which may have been played by hand.
import ./meter { Meter, is_under_thirty_second }
import ./midi { Played, Tick, TicksPerQuarter }
import ./part { Note, Part }
import ./pitch
import ./span { Span }

pub fn part_of(instrument: Str, played: [Played], meter: Meter) -> Part {
  claim if in_order(played) returns notes {
    result.notes == melody_of(notes, chords_of(notes, meter.ticks_per_quarter), meter)
  }

  // Any note keeps a bar from being silent, melody or not.
  claim if in_order(played) returns notes {
    every phrase in result.phrases {
      part.is_phrase(notes.map(note => meter.sound(note.start, note.end)), result.notes, phrase)
    }
  }

  notes = in_order(played)
  prove every later in 0..notes.size {
    every earlier in 0..later {
      meter.first_bar(notes[earlier].start) <= meter.first_bar(notes[later].start)
    }
  } by {
    meter.bars_never_go_back(notes[earlier].start, notes[later].start)
  }

  melody = melody_of(notes, chords_of(notes, meter.ticks_per_quarter), meter)
  Part.new(instrument, melody, notes.map(note => meter.sound(note.start, note.end)))
}

fn in_order(played: [Played]) -> List<Played> {
  claim is_permutation(result, played)
  claim every later in 0..result.size {
    every earlier in 0..later { result[earlier].start <= result[later].start }
  }

  var notes = copy played
  notes.sort_by_int(note => note.start)
  notes
}

// A chord has every note that starts less than a 32nd note after its first.
fn chords_of(notes: [Played], ticks_per_quarter: TicksPerQuarter) -> List<Span> {
  claim span.divides(result, notes.size)
  claim every chord in result { is_chord(notes, chord, ticks_per_quarter) }

  var chords = List<Span>()
  for at, note in notes {
    invariant span.divides(chords, at)
    invariant every chord in chords { is_chord(notes[..at], chord, ticks_per_quarter) }

    if chords.last() is some(chord)
        and is_under_thirty_second(note.start - notes[chord.start].start, ticks_per_quarter) {
      chords[chords.size - 1].end += 1
    } else {
      chords.push(Span { start: at, end: at + 1 })
    }
  }

  chords
}

// Returns each chord's top note, unless a higher note from an earlier chord covers it.
fn melody_of(notes: [Played], chords: [Span], meter: Meter) -> List<Note> {
  proved require span.divides(chords, notes.size)

  // Each note of the melody is the top of its own chord, so none is counted twice.
  claim every note in result {
    note.chord < chords.size and any top in chords[note.chord].start..chords[note.chord].end {
      is_melody(notes, chords[note.chord], top)
        and note.pitch.number() == notes[top].number
        and note.bar == meter.first_bar(notes[top].start)
    }
  }

  claim every at in 1..result.size { result[at - 1].chord < result[at].chord }

  // Every top note that isn't covered is there.
  claim every at, chord in chords {
    every top in chord.start..chord.end {
      if is_melody(notes, chord, top) {
        any note in result { note.chord == at }
      }
    }
  }

  // For each number, when the last of its notes so far ends.
  var ends: [Tick; 128] = [0; 128], melody = List<Note>()
  for at, chord in chords {
    // The earlier chords are all in `ends`, and this one isn't yet.
    invariant are_ends_of(notes, if at == 0 { 0 } else { chords[at - 1].end }, ends)

    struck = notes[chord.start..chord.end]
    top = top_of(struck)

    // Even a note of no length is only under one that ends after it starts.
    halfway = top.start + max((top.end - top.start).ceil_div(2), 1)
    if ends[top.number + 1..].all(end => end < halfway) {
      melody.push(Note {
        pitch: pitch.spell(top.number),
        bar: meter.first_bar(top.start),
        chord: at,
      })
    }

    for done, note in struck {
      invariant are_ends_of(notes, chord.start + done, ends)

      ends[note.number] = max(ends[note.number], note.end)
    }
  }

  melody
}

// Returns the highest note, the longest if that's doubled, and then the earliest.
fn top_of(chord: [Played]) -> Played {
  proved require chord.size > 0
  claim chord.has(result) and every other in chord { is_over(result, other) }

  chord.max_by(note => (note.number, note.end - note.start, -note.start))
    else panic("a chord has a note")
}

spec fn is_chord(notes: [Played], chord: Span, ticks_per_quarter: Int) -> Bool {
  chord.start < chord.end <= notes.size
    and (every at in chord.start..chord.end {
      8 * (notes[at].start - notes[chord.start].start) < ticks_per_quarter
    })
    and (chord.end == notes.size
      or 8 * (notes[chord.end].start - notes[chord.start].start) >= ticks_per_quarter)
}

spec fn is_melody(notes: [Played], chord: Span, top: Int) -> Bool {
  chord.start <= top < chord.end <= notes.size
    and (every other in chord.start..chord.end { is_over(notes[top], notes[other]) })
    and every earlier in 0..chord.start { not covers(notes[earlier], notes[top]) }
}

spec fn is_over(top: Played, other: Played) -> Bool {
  longer_by = (top.end - top.start) - (other.end - other.start)
  top.number > other.number
    or (top.number == other.number
      and (longer_by > 0 or (longer_by == 0 and top.start <= other.start)))
}

// The held note is higher, and sounds through the other's whole first half.
spec fn covers(held: Played, note: Played) -> Bool {
  held.number > note.number and held.end > note.start and 2 * held.end >= note.start + note.end
}

spec fn are_ends_of(notes: [Played], count: Int, ends: [Tick; 128]) -> Bool {
  0 <= count <= notes.size
    and (every at in 0..count { notes[at].end <= ends[notes[at].number] })
    and every number in 0..128 {
      ends[number] == 0
        or any at in 0..count { notes[at].number == number and notes[at].end == ends[number] }
    }
}
