// Puts the list's rows in order. A pin moves a row, and has no say in what's found.
import ./search { Match }

// `cue` is a position in the library, and `rank` is where the row would be with nothing pinned.
pub data Row { cue: Size, rank: Size, is_approximate: Bool }

// The positions of the pinned cues in the library, since two cues can have the same title.
pub type Pins = Set<Size>

pub fn of_cues(count: Size, pins: Pins) -> List<Row> {
  claim has_every_cue(result, count) and is_in_order(result, pins)

  pinned_first(List.filled_by(count, cue => Row { cue, rank: cue, is_approximate: false }), pins)
}

pub fn of_matches(matches: [Match], pins: Pins) -> List<Row> {
  claim has_every_match(result, matches) and is_in_order(result, pins)

  rows = List.filled_by(matches.size, rank => Row {
    cue: matches[rank].cue,
    rank,
    is_approximate: matches[rank].fit.slips > 0,
  })

  pinned_first(rows, pins)
}

// Exact matches always come first, so not even a pin lifts an approximate one above them.
pub fn pinned_first(rows: [Row], pins: Pins) -> List<Row> {
  claim is_permutation(result, rows)
  claim if has_each_rank_once(rows) { has_each_rank_once(result) and is_in_order(result, pins) }

  rows.sorted_by(row => (row.is_approximate, not pins.has(row.cue), row.rank))
}

pub spec fn has_each_rank_once(rows: [Row]) -> Bool {
  (every row in rows { row.rank < rows.size })
    and (every rank in 0..rows.size {
      any row in rows { row.rank == rank }
    })
    and every lower in 0..rows.size {
      every upper in 0..lower { rows[upper].rank != rows[lower].rank }
    }
}

pub spec fn has_every_cue(rows: [Row], count: Int) -> Bool {
  rows.size == count
    and has_each_rank_once(rows)
    and every row in rows { row.cue == row.rank and not row.is_approximate }
}

pub spec fn has_every_match(rows: [Row], matches: [Match]) -> Bool {
  rows.size == matches.size and has_each_rank_once(rows) and every row in rows {
    row.cue == matches[row.rank].cue and row.is_approximate == (matches[row.rank].fit.slips > 0)
  }
}

spec fn belongs_above(upper: Row, lower: Row, pins: Pins) -> Bool {
  if upper.is_approximate != lower.is_approximate {
    lower.is_approximate
  } else if pins.has(upper.cue) != pins.has(lower.cue) {
    pins.has(upper.cue)
  } else {
    upper.rank < lower.rank
  }
}

pub spec fn is_in_order(rows: [Row], pins: Pins) -> Bool {
  every lower in 0..rows.size {
    every upper in 0..lower { belongs_above(rows[upper], rows[lower], pins) }
  }
}

// Two lists of the same rows, with the same pins, agree in their first `count` rows.
pub proof fn there_is_one_order(first: [Row], second: [Row], pins: Pins, count: Size) {
  require is_in_order(first, pins), is_in_order(second, pins), count <= first.size == second.size
  require every row in first { second.has(row) }
  require every row in second { first.has(row) }
  claim every at in 0..count { first[at] == second[at] }

  if count > 0 { there_is_one_order(first, second, pins, count - 1) }
}
