// What the composer has tapped in so far.
import ./pitch { Letter, Pitch }
import ./query { Direction, Melody }

pub type Mode = pitches | shape

pub type Tap =
  | letter(Letter)
  // These four change the last pitch.
  | sharpen
  | flatten
  | octave_up
  | octave_down
  | direction(Direction)
  | undo
  | clear
  | switch_mode

// Each mode keeps its own melody, so switching loses nothing.
pub type Tapping {
  pub readonly mode: Mode = :pitches,
  pub readonly pitches: List<Pitch> = [],
  pub readonly directions: List<Direction> = [],
  // The composer has changed the ups and downs, so Tab mustn't replace them.
  has_own_shape: Bool = false,
}

pub fn Tapping.new() -> Tapping { Tapping {} }

pub fn Tapping.apply(edit self, tap: Tap) {
  claim if (old self).is_note(tap) { @is_one_note_on(old self, tap) }

  // Only a change to the ups and downs makes them the composer's own.
  claim if @has_own_shape and not old @has_own_shape {
    tap is :direction(_) or (tap is :undo and @mode is :shape)
  }

  match tap {
    :letter(letter) => {
      @pitches.push(@pitches.last()?.nearest(letter) else Pitch { letter, octave: 4 })
    }
    :sharpen => @change_last(last => last.altered(1))
    :flatten => @change_last(last => last.altered(-1))
    :octave_up => @change_last(last => last.octaves_up(1))
    :octave_down => @change_last(last => last.octaves_up(-1))
    :direction(direction) => {
      @directions.push(direction)
      @has_own_shape = true
    }
    :undo if @mode is :pitches => _ = @pitches.pop()
    :undo => {
      _ = @directions.pop()
      @has_own_shape = not @directions.is_empty()
    }
    :clear => self = Tapping { mode: @mode }
    :switch_mode => @switch_mode()
  }
}

// Leaves the melody alone if it's empty, or if `change` returns none.
fn Tapping.change_last(edit self, change: fn(Pitch) -> Pitch?) {
  last = @pitches.last() else return
  @pitches[@pitches.size - 1] = change(last) else return
}

// Unless the ups and downs are the composer's own, they start as those of the pitches.
fn Tapping.switch_mode(edit self) {
  claim @mode != old @mode and @pitches == old @pitches
  claim if @mode is :shape and not old @has_own_shape {
    is_shape_of(@pitches, @directions)
  } else {
    @directions == old @directions
  }

  @mode = if @mode is :pitches { :shape } else { :pitches }
  if @mode is :shape and not @has_own_shape {
    @directions.clear()
    for at in 1..@pitches.size {
      @directions.push(direction_of(@pitches[at - 1].interval_to(@pitches[at])))
    }
  }
}

spec fn is_shape_of(pitches: [Pitch], directions: [Direction]) -> Bool {
  directions.size == max(pitches.size - 1, 0) and every at, direction in directions {
    match direction {
      :up => pitches[at + 1].number() > pitches[at].number()
      :down => pitches[at + 1].number() < pitches[at].number()
      :same => pitches[at + 1].number() == pitches[at].number()
    }
  }
}

fn direction_of(semitones: Int) -> Direction {
  if semitones > 0 { :up } else if semitones < 0 { :down } else { :same }
}

table arrow(direction: Direction) -> Str {
  :up   => "↑"
  :down => "↓"
  :same => "="
}

// Returns a label for each note. Ups and downs begin with a star, for the note that they start on.
pub fn Tapping.labels(self) -> List<Text> {
  match @mode {
    :pitches => @pitches.map(each => "{each}")
    :shape => ["*"] + @directions.map(direction => "{arrow(direction)}")
  }
}

pub fn Tapping.tap_count(self) -> Size {
  if @mode is :pitches { @pitches.size } else { @directions.size + 1 }
}

// Returns none until something has been tapped.
pub fn Tapping.melody(self) -> Melody? {
  claim if result is some(melody) { @has_melody(melody) } else { @is_blank() }

  match @mode {
    :pitches => if @pitches.is_empty() { none } else { :pitches(query.heights(@pitches)) }
    :shape => if @directions.is_empty() { none } else { :shape(@directions) }
  }
}

pub spec fn Tapping.is_blank(self) -> Bool {
  if @mode is :pitches { @pitches.is_empty() } else { @directions.is_empty() }
}

// The melody is all that's tapped in this mode, with nothing taken out but its key.
pub spec fn Tapping.has_melody(self, melody: Melody) -> Bool {
  not @is_blank() and match melody {
    :pitches(heights) => @mode is :pitches
      and heights.size == @pitches.size
      and every at in 0..heights.size {
        heights[at] == @pitches[at].number() - @pitches[0].number()
      }
    :shape(directions) => @mode is :shape and directions == @directions
  }
}

// This tap adds a note to the melody that's being searched for.
pub spec fn Tapping.is_note(self, tap: Tap) -> Bool {
  if @mode is :pitches { tap is :letter(_) } else { tap is :direction(_) }
}

// The melody is that of `before`, followed by the note that was tapped.
pub spec fn Tapping.is_one_note_on(self, before: Tapping, tap: Tap) -> Bool {
  @mode == before.mode and match @mode {
    :pitches => @pitches.last() is some(last)
      and tap == :letter(last.letter)
      and @pitches == before.pitches + [last]
    :shape => tap is :direction(last) and @directions == before.directions + [last]
  }
}
