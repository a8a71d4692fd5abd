// One instrument's melody, divided into phrases. This is the same for every format. Picking the
// melody isn't: notation.stet does that for note lists, and performance.stet for MIDI.
import ./pitch { Pitch }
import ./span { Span }

// So many silent bars in a row end a phrase.
const long_rest = 3

pub type Bar = Int where it >= 0

// A note of the melody. `chord` is the position of the chord in which it's struck.
pub data Note { pitch: Pitch, bar: Int, chord: Size }

// The bars that a note or a chord sounds in.
pub data Sound { first_bar: Bar, last_bar: Bar }

pub type Part {
  pub readonly instrument: Text,
  pub readonly notes: List<Note>,
  pub readonly phrases: List<Span>,
}
  claim span.divides(@phrases, @notes.size)

// Divides a melody into phrases. `sounds` has all that the instrument plays, melody or not.
pub fn Part.new(instrument: Str, take notes: List<Note>, sounds: [Sound]) -> Part {
  proved require are_in_order(sounds)
  proved require every at in 1..notes.size { notes[at - 1].bar <= notes[at].bar }
  proved require every note in notes {
    any sound in sounds { sound.first_bar == note.bar }
  }

  claim result.instrument == instrument and result.notes == old notes

  // No phrase reaches across three silent bars, and nothing else ends one.
  claim every phrase in result.phrases { is_phrase(sounds, result.notes, phrase) }

  var phrases = List<Span>(), heard = Heard {}
  for at, note in notes {
    invariant span.divides(phrases, at)
    invariant if at == 0 { heard.count == 0 } else { heard.has_reached(sounds, notes[at - 1].bar) }

    has_rested = heard.listen_until(sounds, note.bar)
    if at == 0 or has_rested {
      phrases.push(Span { start: at, end: at + 1 })
    } else {
      phrases[phrases.size - 1].end += 1
    }
  }

  Part { instrument, notes, phrases }
}

// How many of the sounds have begun, and the last bar that any of those reaches.
data Heard { count: Size = 0, last_bar: Bar = 0 }

// Takes in the sounds that begin by this bar, and says whether any of them follows a long rest.
fn Heard.listen_until(edit self, sounds: [Sound], bar: Int) -> Bool {
  proved require are_in_order(sounds) and @is_true_to(sounds)
  proved require any sound in sounds { sound.first_bar == bar }
  proved require @count == 0 or sounds[@count - 1].first_bar <= bar
  claim @is_true_to(sounds) and @has_reached(sounds, bar)
  claim if old @count > 0 {
    result == falls_silent(sounds, sounds[old @count - 1].first_bar, bar)
  }

  spec from = @count
  var has_rested = false
  while @count < sounds.size and sounds[@count].first_bar <= bar {
    invariant @is_true_to(sounds) and from <= @count
    invariant if from > 0 {
      has_rested == falls_silent(sounds, sounds[from - 1].first_bar, sounds[@count - 1].first_bar)
    }

    sound = sounds[@count]
    if @count > 0 and sound.first_bar - @last_bar > long_rest { has_rested = true }
    if @count == 0 or sound.last_bar > @last_bar { @last_bar = sound.last_bar }
    @count += 1
  }

  has_rested
}

spec fn Heard.is_true_to(self, sounds: [Sound]) -> Bool {
  @count <= sounds.size
    and (every at in 0..@count { sounds[at].last_bar <= @last_bar })
    and (@count == 0 or any at in 0..@count { sounds[at].last_bar == @last_bar })
}

spec fn Heard.has_reached(self, sounds: [Sound], bar: Int) -> Bool {
  0 < @count <= sounds.size and sounds[@count - 1].first_bar == bar
}

pub spec fn are_in_order(sounds: [Sound]) -> Bool {
  every later in 0..sounds.size {
    sounds[later].first_bar <= sounds[later].last_bar
      and every earlier in 0..later { sounds[earlier].first_bar <= sounds[later].first_bar }
  }
}

pub spec fn is_phrase(sounds: [Sound], notes: [Note], phrase: Span) -> Bool {
  phrase.start < phrase.end <= notes.size
    and not falls_silent(sounds, notes[phrase.start].bar, notes[phrase.end - 1].bar)
    and (phrase.start == 0
      or falls_silent(sounds, notes[phrase.start - 1].bar, notes[phrase.start].bar))
}

// Between these two bars, there are three in a row in which nothing sounds.
spec fn falls_silent(sounds: [Sound], from: Int, to: Int) -> Bool {
  any bar in from + 1..to - 2 { is_silent(sounds, bar, bar + 2) }
}

spec fn is_silent(sounds: [Sound], first_bar: Int, last_bar: Int) -> Bool {
  every sound in sounds { sound.last_bar < first_bar or last_bar < sound.first_bar }
}
