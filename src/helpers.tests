// Short ways to write melodies in tests.
import ./library { Library }
import ./note_list
import ./pitch { Pitch }
import ./query { Direction, Forgiveness, Height, Query }
import ./tapping { Tap }

// The keys `cdefg` tap these pitches.
pub const scale = "C4 D4 E4 F4 G4"

// A note list that has just the scale.
pub const dawn = "Horn: {scale}"

pub fn pitches(names: Str) -> List<Pitch> {
  names.words().map(name => pitch.parse(name) else panic("{name} isn't a pitch"))
}

// Returns the taps for the natural notes that these letters name.
pub fn taps_of(letters: Str) -> List<Tap> {
  letters.chars.map(char => Tap.letter(pitch.parse_letter(char) else panic("{char} isn't a note")))
}

pub fn line_of(names: Str) -> List<Height> { query.heights(pitches(names)) }

pub fn by_pitch(names: Str, forgiveness: Forgiveness = :a_few) -> Query {
  Query { melody: :pitches(line_of(names)), forgiveness }
}

// Takes a letter for each direction: u, d or s.
pub fn by_shape(letters: Str, forgiveness: Forgiveness = :a_few) -> Query {
  directions = letters.bytes.map(letter => match letter {
    'u' => Direction.up
    'd' => Direction.down
    else => Direction.same
  })

  Query { melody: :shape(directions), forgiveness }
}

// With only five heights, generated melodies often come close to each other.
pub type Low = i16 where 0 <= it <= 4

pub data Case { is_shape: Bool, taps: List<Low>, notes: List<Low>, forgiveness: Forgiveness }
  where 1 <= taps.size <= 13 and notes.size <= 16

pub fn Case.query(self) -> Query {
  if not @is_shape {
    return Query { melody: :pitches(@taps.map(tap => Height(tap))), forgiveness: @forgiveness }
  }

  directions = @taps[1..].map(tap => Direction.all[tap % 3])
  Query { melody: :shape(directions), forgiveness: @forgiveness }
}

pub fn Case.line(self) -> List<Height> { @notes.map(note => Height(note)) }

// Says whether a tap is right for a note, if pitches are moved by `shift`. A direction is measured
// from `last_fit`, which is the note of the tap before if that one fitted.
pub fn Case.is_right(self, tap: Int, note: Int, shift: Int, last_fit: Int?) -> Bool {
  here = @notes[note]
  if not @is_shape { return here == @taps[tap] + shift }
  if tap == 0 { return true }
  before = @notes[last_fit else note - 1]
  [here > before, here < before, here == before][@taps[tap] % 3]
}

pub fn library_of(texts: [Str]) -> Library {
  Library.new(texts.map(text => note_list.parse(text, "", "") catch _ {
    panic("can't read {text}")
  }))
}

const demo = embed "../demo/"

pub fn demo_library() -> Library {
  library_of(demo.map(((_, bytes)) => bytes.utf8() else panic("it isn't text")))
}
