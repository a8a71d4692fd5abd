// What the composer has tapped in so far.
import ./pitch { Letter, Pitch }
import ./query { Melody }

pub type Tap =
  | letter(Letter)
  // These four change the last note.
  | sharpen
  | flatten
  | octave_up
  | octave_down
  | undo
  | clear

pub type Tapping { pub readonly pitches: List<Pitch> = [] }

pub fn Tapping.new() -> Tapping { Tapping {} }

pub fn Tapping.apply(edit self, tap: Tap) {
  match tap {
    :letter(letter) =>
      @pitches.push(@pitches.last()?.nearest(letter) else Pitch { letter, octave: 4 })
    :sharpen => @change_last(last => last.altered(1))
    :flatten => @change_last(last => last.altered(-1))
    :octave_up => @change_last(last => last.octaves_up(1))
    :octave_down => @change_last(last => last.octaves_up(-1))
    :undo => _ = @pitches.pop()
    :clear => @pitches.clear()
  }
}

// Leaves the melody alone if it's empty, or if `change` returns none.
fn Tapping.change_last(edit self, change: fn(Pitch) -> Pitch?) {
  last = @pitches.last() else return
  @pitches[@pitches.size - 1] = change(last) else return
}

// Returns a label for each note.
pub fn Tapping.labels(self) -> List<Text> { @pitches.map(each => "{each}") }

pub fn Tapping.tap_count(self) -> Size { @pitches.size }

// Returns none until something has been tapped.
pub fn Tapping.melody(self) -> Melody? {
  if @pitches.is_empty() { none } else { :pitches(query.heights(@pitches)) }
}
