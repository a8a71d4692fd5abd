// What to search for: a melody, and how many slips to forgive. Nothing here has a key.
//
// A *tap* is a note of the remembered melody, and is known by its position. A *slip* is a tap that
// is wrong or missing in a cue, or an ornament that the cue has between two taps.
import ./pitch { Pitch }

// How many semitones a note is above the first note of its melody.
pub type Height = i16 where -255 <= it <= 255

// Takes the key out of a melody.
pub fn heights(pitches: [Pitch]) -> List<Height> {
  claim result.size == pitches.size
  claim every at in 0..pitches.size { result[at] == pitches[at].number() - pitches[0].number() }

  first = pitches.first() else return []
  pitches.map(each => Height(first.interval_to(each)))
}

pub spec fn is_transposed(original: [Pitch], moved: [Pitch], semitones: Int) -> Bool {
  moved.size == original.size
    and every at in 0..original.size { moved[at].number() == original[at].number() + semitones }
}

pub type Direction = up | down | same

pub type Melody =
  | pitches(List<Height>)
  // How each note after the first is reached.
  | shape(List<Direction>)

pub type Forgiveness = nothing | a_few | plenty

pub const most_slips = 4

pub type Slips = Int where 0 <= it <= most_slips

pub data Query { melody: Melody, forgiveness: Forgiveness }

pub fn Query.tap_count(self) -> Int {
  match @melody {
    :pitches(tapped) => tapped.size
    :shape(directions) => directions.size + 1
  }
}

// Returns how many slips are forgiven up to and including this tap. It doesn't depend on the taps
// that follow, so a cue that has dropped out can't come back.
pub fn Query.allowance(self, tap: Size) -> Slips {
  // A direction says less than a pitch does, so it takes more of them to earn a slip.
  taps_per_slip = if @melody is :pitches(_) { 4 } else { 6 }
  match @forgiveness {
    :nothing => 0
    :a_few => min(1 + tap / taps_per_slip, 3)
    :plenty => most_slips
  }
}
