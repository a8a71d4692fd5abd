// Puts the list's rows in order. A pin moves a row, and has no say in what's found.
import ./search { Match }

// `cue` is a position in the library, and `rank` is where the row would be with nothing pinned.
pub data Row { cue: Size, rank: Size, is_approximate: Bool }

// The positions of the pinned cues in the library, since two cues can have the same title.
pub type Pins = Set<Size>

pub fn of_cues(count: Size, pins: Pins) -> List<Row> {
  pinned_first(List.filled_by(count, cue => Row { cue, rank: cue, is_approximate: false }), pins)
}

pub fn of_matches(matches: [Match], pins: Pins) -> List<Row> {
  rows = List.filled_by(matches.size, rank => Row {
    cue: matches[rank].cue,
    rank,
    is_approximate: matches[rank].fit.slips > 0,
  })

  pinned_first(rows, pins)
}

// Exact matches always come first, so not even a pin lifts an approximate one above them.
pub fn pinned_first(rows: [Row], pins: Pins) -> List<Row> {
  rows.sorted_by(row => (row.is_approximate, not pins.has(row.cue), row.rank))
}
