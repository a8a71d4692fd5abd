// Works out where the notes of both melodies go when they're drawn together.
import ./alignment { Mark }
import ./part { Note, Part }
import ./passage { Passage }
import ./query { Direction }
import ./tapping { Tapping }

// A height on the chart, in halves of a semitone. An up or a down that the cue doesn't share has no
// pitch, so it's drawn one level from the tap before it.
pub type Level = Int

pub data Dot { label: Text, level: Level }

// One column of the chart. A note of the cue from just outside the passage has no mark.
pub data Slot { mark: Mark? = none, note: Note? = none, tap: Dot? = none }

pub fn level_of(note: Note) -> Level { 2 * Int(note.pitch.number()) }

// The taps are moved to the passage's key. There are up to `context` more notes at each end, which
// may be from another phrase.
pub fn slots(place: Passage, played: Part, tapped: Tapping, context: Size) -> List<Slot> {
  claim result.filter_map(slot => slot.mark) == place.columns.map(column => column.mark)

  // A tap that fits is on its note in the cue.
  claim if place.is_true_to(played, tapped) {
    every slot in result { slot.is_on_its_note() }
  }

  notes = played.notes
  labels = tapped.labels()
  var end = place.phrase.start + place.columns[0].note, level = 0
  var laid = notes[..end].last_items(context).map(note => Slot { note })
  for at, column in place.columns {
    invariant laid.filter_map(slot => slot.mark) == place.columns[..at].map(each => each.mark)
    invariant if place.is_true_to(played, tapped) {
      (at == place.columns.size or end == place.phrase.start + place.columns[at].note)
        and every slot in laid { slot.is_on_its_note() }
    }

    var slot = Slot { mark: column.mark }
    if column.mark.notes > 0 { slot.note = notes[end] }
    if column.mark.taps > 0 {
      level = match place.key {
        :moved(semitones) => 2 * (Int(tapped.pitches[column.tap].number()) + semitones)
        :starts_on(_) if column.mark is :fits => level_of(notes[end])
        :starts_on(_) => level + nudge(tapped.directions[column.tap - 1])
      }

      slot.tap = Dot { label: labels[column.tap], level }
    }

    laid.push(slot)
    end += column.mark.notes
  }

  laid + notes[end..].first_items(context).map(note => Slot { note })
}

spec fn Slot.is_on_its_note(self) -> Bool {
  @mark != :fits or (@note is some(note) and @tap is some(tap) and tap.level == level_of(note))
}

table nudge(direction: Direction) -> Int {
  :up   => 1
  :down => -1
  :same => 0
}

fn Slot.slip(self) -> Mark? {
  claim if @mark is some(:wrong | :missing | :ornament) { result == @mark } else { result is none }

  if @mark == :fits { none } else { @mark }
}

// The slots from `first` up to `end` are in view, and the lists have the slips on either side.
pub data Window { first: Size, end: Size, slips_before: List<Mark>, slips_after: List<Mark> }

// Chooses `room` slots to show. `scroll` is none until the composer has scrolled.
pub fn window(laid: [Slot], room: Size, scroll: Size?) -> Window {
  require room > 0
  claim result.end <= laid.size and result.end - result.first == min(room, laid.size)

  // Each slip is either in view or listed on its side.
  claim slips(laid)
    == result.slips_before + slips(laid[result.first..result.end]) + result.slips_after

  // A match opens with its first slip in view.
  claim if scroll is none and laid.find_where(slot => slot.slip() is not none) is some(at) {
    result.first <= at < result.end
  }

  first = min(scroll else opening_scroll(laid, room), max(laid.size - room, 0))
  end = min(first + room, laid.size)
  Window { first, end, slips_before: slips(laid[..first]), slips_after: slips(laid[end..]) }
}

fn slips(laid: [Slot]) -> List<Mark> {
  claim result.size == laid.count(slot => slot.mark is some(:wrong | :missing | :ornament))

  laid.filter_map(slot => slot.slip())
}

// Scrolls just far enough to show the last slip, but never past the first.
fn opening_scroll(laid: [Slot], room: Size) -> Size {
  first = laid.find_where(slot => slot.slip() is not none) else return 0
  last = laid.find_last_where(slot => slot.slip() is not none) else first
  (last + 1 - room).clamp(0, first)
}

// Returns a row below `height` for each level in use, with the highest in row 0. There's a row for
// each semitone if they fit. Otherwise the gaps are closed, and at worst levels share rows.
pub fn rows(laid: [Slot], height: Size) -> Map<Level, Int> {
  require height > 0

  var levels = laid.filter_map(slot => slot.note.map(note => level_of(note)))
    + laid.filter_map(slot => slot.tap?.level)
  levels.sort_by(level => -level)
  levels.dedup()

  var spaced = Map<Level, Int>(), closed = Map<Level, Int>(), row = 0
  for rank, level in levels {
    if rank > 0 { row += (levels[rank - 1] - level).ceil_div(2) }
    spaced[level] = row
    closed[level] = rank * min(height, levels.size) / levels.size
  }

  if row < height { spaced } else { closed }
}
