// Finds where a melody fits one instrument's line of notes.
//
// It fills a table with a row for each tap and a cell for each note, which holds the fewest slips
// with which that tap can land on that note. Only the intervals between notes are compared, so one
// table covers every key.
part fit_rules, fit_proofs

import ./query { Height, Query, Slips, most_slips }
import ./span { Span }

// A tap that lands on the right note. `slips` counts all of those before it.
pub data Anchor { tap: Size, note: Size, slips: Slips }

// The taps that aren't anchors are forgiven, and so are the notes between two anchors.
pub data Fit { anchors: List<Anchor>, slips: Slips }

// A cell of the table: a number of slips, or `out_of_reach`.
type Cell = u8 where it <= most_slips + 1
const out_of_reach: Cell = most_slips + 1

// How far one anchor is after the one before it.
type Stride = Int where 1 <= it <= most_slips + 1

// One way to get from an anchor to the next.
data Link {
  notes: Stride,
  // The note has to be from `low` to `high` semitones above the one that's `back` notes before it.
  back: Stride,
  low: i16,
  high: i16,
  // What the link adds, and the most slips that the earlier anchor may have.
  slips: Slips,
  budget: i8,
} where back <= notes and budget + slips <= most_slips

// Returns the fit with the fewest slips, or none if the melody doesn't fit.
pub fn best(query: Query, line: [Height]) -> Fit? {
  claim if result is some(found) { is_fit(query, line, found) }
  claim every other: Fit {
    if is_fit(query, line, other) { result is some(found) and found.slips <= other.slips }
  }

  rows = fill_table(query, line, is_start_cut: false)
  ending = best_ending(query, rows, is_end_cut: false)
  prove every other: Fit {
    if is_fit(query, line, other) { ending is some(found) and found.slips <= other.slips }
  } by {
    admits_chain(query, line, false, rows, other.anchors, other.anchors.size - 1)
  }

  trace_back(query, line, false, rows, try ending)
}

// Returns the fewest slips that a fit in each phrase might have, or none if it can't have a fit.
//
// A table for each short phrase takes many times as long as one for the whole line. That one runs
// on over the rests, so it may be too hopeful, but it shows which few phrases are worth a search.
pub fn hopes(query: Query, line: [Height], phrases: [Span]) -> List<Slips?> {
  proved require every phrase in phrases { phrase.start <= phrase.end <= line.size }
  claim result.size == phrases.size
  claim every at, phrase in phrases { rules_out_no_fit(query, line, phrase, result[at]) }

  // A lone phrase would just get the same table twice.
  if phrases.size == 1 { return [Slips(0)] }

  rows = fill_table(query, line, is_start_cut: false)
  phrases.map(phrase => hope_in(query, line, rows, phrase))
}

fn hope_in(query: Query, line: [Height], rows: [List<Cell>], phrase: Span) -> Slips? {
  proved require phrase.start <= phrase.end <= line.size
  proved require rows.size == query.tap_count()
    and has_size(line, rows)
    and is_full(query, line, false, rows)
  claim rules_out_no_fit(query, line, phrase, result)

  var fewest: Slips? = none
  last_tap = rows.size - 1
  for tap in max(last_tap - most_slips, 0)..rows.size {
    invariant every other: Fit {
      if is_fit(query, line[phrase.start..phrase.end], other) and other.last_anchor().tap < tap {
        fewest is some(slips) and slips <= other.slips
      }
    }

    cell = lowest(rows[tap][phrase.start..phrase.end])
    prove every other: Fit {
      if is_fit(query, line[phrase.start..phrase.end], other) and other.last_anchor().tap == tap {
        cell <= other.last_anchor().slips
      }
    } by {
      admits_fit_in_phrase(query, line, phrase, rows, other)
    }

    slips = cell + (last_tap - tap)
    if slips <= (fewest else query.allowance(last_tap)) { fewest = slips }
  }

  fewest
}

// Returns the fits that don't overlap a better one, beginning with the one that `best` finds.
//
// A table has just one way to each cell, which may overlap a passage where another way wouldn't. So
// each gap between the passages that have been found gets a table of its own.
pub fn all(query: Query, line: [Height]) -> List<Fit> {
  claim every found in result { is_fit(query, line, found) }

  // No passage is lost.
  claim every other: Fit {
    if is_fit(query, line, other) {
      any found in result { stands_for(query, line, found, other) }
    }
  }

  var fits = List<Fit>(), gaps: List<Span> = [Span { start: 0, end: line.size }]
  while gaps.pop() is some(gap) {
    invariant every each in gaps { each.start <= each.end <= line.size }
    invariant every found in fits { is_fit(query, line, found) }
    invariant every other: Fit {
      if is_fit(query, line, other) { is_accounted_for(query, line, fits, gaps, other) }
    }

    decreases work_in(gaps)

    spec other_work = work_in(gaps)
    var start = gap.start
    for found in best_in_gap(query, line, gap) {
      invariant gap.start <= start <= gap.end
      invariant every each in gaps { each.start <= each.end <= line.size }
      invariant every each in fits { is_fit(query, line, each) }
      invariant work_in(gaps) <= other_work + max(2 * (start - gap.start) - 1, 0)
      invariant every other: Fit {
        if is_fit(query, line, other) {
          is_accounted_for(query, line, fits, gaps, other)
            or lies_in(query, line, other, start, gap.end)
        }
      }

      // If it overlaps the one before, what's left of it is in the next gap.
      span = span_of(query, line, found)
      if span.start < start { continue }
      fits.push(found)
      gaps.push(Span { start, end: span.start })
      start = span.end
    }

    if start > gap.start { gaps.push(Span { start, end: gap.end }) }
  }

  // Ties are in the order that `best_ending` prefers.
  fits.sort_by(found => (found.slips, -found.last_anchor().tap, found.last_anchor().note))
  fits
}

pub fn Fit.last_anchor(self) -> Anchor { @anchors[@anchors.size - 1] }

// A passage includes the wrong notes at its ends.
fn span_of(query: Query, line: [Height], found: Fit) -> Span {
  proved require is_fit(query, line, found)
  claim result.start == start_of(found) and result.end == end_of(query, line, found)
  claim result.start < result.end

  (first, last) = (found.anchors[0], found.last_anchor())
  Span {
    start: max(first.note - first.tap, 0),
    end: min(last.note + (query.tap_count() - last.tap), line.size),
  }
}

// Returns some of the best fits that lie wholly in the gap, from left to right. They may overlap.
fn best_in_gap(query: Query, line: [Height], gap: Span) -> List<Fit> {
  proved require gap.start <= gap.end <= line.size
  claim every found in result {
    is_fit(query, line, found) and lies_in(query, line, found, gap.start, gap.end)
  }

  claim every other: Fit {
    if is_fit(query, line, other) and lies_in(query, line, other, gap.start, gap.end) {
      result.size > 0 and every found in result { found.slips <= other.slips }
    }
  }

  notes = line[gap.start..gap.end]
  is_start_cut = gap.start > 0
  is_end_cut = gap.end < line.size
  rows = fill_table(query, notes, is_start_cut)
  ending = best_ending(query, rows, is_end_cut)
  prove every other: Fit {
    if is_fit(query, line, other) and lies_in(query, line, other, gap.start, gap.end) {
      ending is some(found) and found.slips <= other.slips
    }
  } by {
    admits_fit_in_gap(query, line, gap, rows, other)
  }

  first = ending else return []
  cells = last_cells(rows, first.tap, is_end_cut)
  var fits = List<Fit>()
  for note in first.note..cells.size {
    invariant note == first.note or fits.size > 0
    invariant every found in fits {
      is_fit(query, line, found)
        and lies_in(query, line, found, gap.start, gap.end)
        and found.slips == first.slips
    }

    if cells[note] != cells[first.note] { continue }
    var found = trace_back(query, notes, is_start_cut, rows, Ending { ..first, note })
    for edit anchor in found.anchors { anchor.note += gap.start }
    fits.push(found)
  }

  fits
}

// The cell of a fit's last anchor, and the slips of the whole fit.
data Ending { tap: Size, note: Size, slips: Slips }

spec fn is_ending(query: Query, rows: [List<Cell>], ending: Ending) -> Bool {
  ending.tap < rows.size
    and ending.note < rows[ending.tap].size
    and ending.slips == rows[ending.tap][ending.note] + (rows.size - 1 - ending.tap)
    and ending.slips <= query.allowance(rows.size - 1)
}

// Returns the cells in which this tap may be a fit's last anchor. If the end of the line has been
// cut off, the later taps can't be missing beyond it, so each of them needs a note.
fn last_cells(rows: [List<Cell>], tap: Size, is_end_cut: Bool) -> [Cell] {
  notes_needed = if is_end_cut { rows.size - 1 - tap } else { 0 }
  rows[tap].first_items(max(rows[tap].size - notes_needed, 0))
}

fn best_ending(query: Query, rows: [List<Cell>], is_end_cut: Bool) -> Ending? {
  claim if result is some(found) {
    is_ending(query, rows, found) and found.note < last_cells(rows, found.tap, is_end_cut).size
  }

  claim every tap in 0..rows.size {
    every cell in last_cells(rows, tap, is_end_cut) {
      slips = cell + (rows.size - 1 - tap)
      if slips <= query.allowance(rows.size - 1) { result is some(found) and found.slips <= slips }
    }
  }

  var found: Ending? = none
  for tap in reverse max(rows.size - 1 - most_slips, 0)..rows.size {
    cells = last_cells(rows, tap, is_end_cut)
    note = cells.find(lowest(cells)) else continue
    ending = ending_at(query, rows, tap, note) else continue
    if found is some(other) and other.slips <= ending.slips { continue }
    found = ending
  }

  found
}

fn ending_at(query: Query, rows: [List<Cell>], tap: Size, note: Size) -> Ending? {
  last_tap = rows.size - 1
  slips = rows[tap][note] + last_tap - tap
  if slips <= query.allowance(last_tap) { Ending { tap, note, slips } } else { none }
}

// Slips before the first anchor are taps that didn't fit. The first of some ups and downs has
// nothing to be compared with, so it always fits.
fn may_start_at(query: Query, tap: Size) -> Bool {
  tap == 0 or (query.melody is :pitches(_) and tap <= query.allowance(tap - 1))
}

// Returns the link to `tap` from an anchor that's so many taps and notes before it.
fn link_to(query: Query, tap: Size, taps: Stride, notes: Stride) -> Link {
  require taps <= tap < query.tap_count()

  slips = max(taps, notes) - 1
  budget = i8(min(query.allowance(tap - 1) - (taps - 1), query.allowance(tap) - slips))
  match query.melody {
    :pitches(tapped) => {
      rise = tapped[tap] - tapped[tap - taps]
      Link { notes, back: notes, low: rise, high: rise, slips, budget }
    }
    :shape(directions) => {
      (low, high) = match directions[tap - 1] {
        :up => (i16(1), i16.max_value())
        :down => (i16.min_value(), i16(-1))
        :same => (i16(0), i16(0))
      }

      // An ornament isn't heard, so a direction leaps over it. A forgiven tap is heard.
      Link { notes, back: if taps == 1 { notes } else { 1 }, low, high, slips, budget }
    }
  }
}

inline fn Link.reaches(self, source: [Cell], line: [Height], note: Size) -> Bool {
  require @notes <= note < line.size, source.size == line.size

  @has_rise(line, note) & (i8(source[note - @notes]) <= @budget)
}

inline fn Link.has_rise(self, line: [Height], note: Size) -> Bool {
  require @notes <= note < line.size

  rise = line[note] - line[note - @back]
  (@low <= rise) & (rise <= @high)
}

// If the start of the line has been cut off, no tap can be missing from before it.
fn fill_table(query: Query, line: [Height], is_start_cut: Bool) -> List<List<Cell>> {
  claim result.size == query.tap_count()
    and has_size(line, result)
    and is_full(query, line, is_start_cut, result)
  claim is_sound(query, line, is_start_cut, result)

  var rows = List<List<Cell>>()
  for tap in 0..query.tap_count() {
    // The rows so far miss no fit.
    invariant rows.size == tap and has_size(line, rows) and is_full(query, line, is_start_cut, rows)

    // Nor do the rows so far hold anything that isn't part of a fit.
    invariant is_sound(query, line, is_start_cut, rows)

    rows.push(next_row(query, line, is_start_cut, rows))
  }

  rows
}

fn next_row(query: Query, line: [Height], is_start_cut: Bool, rows: [List<Cell>]) -> List<Cell> {
  proved require rows.size < query.tap_count() and has_size(line, rows)
  claim result.size == line.size and is_full_row(query, line, is_start_cut, rows, rows.size, result)
  claim is_sound_row(query, line, is_start_cut, rows, rows.size, result)

  tap = rows.size
  var row = List.filled(line.size, if may_start_at(query, tap) { Cell(tap) } else { out_of_reach })
  if is_start_cut { row[..min(tap, line.size)].fill(out_of_reach) }
  for taps in 1..min(tap, most_slips + 1) + 1 {
    invariant every from: Anchor {
      every to: Anchor {
        if to.tap == tap
            and tap - taps < from.tap
            and can_follow(query, line, from, to)
            and admits(rows[from.tap], from) {
          admits(row, to)
        }
      }
    }

    follow_links(query, line, tap, taps, rows[tap - taps], edit row)
  }

  row
}

// Follows every link to `row` from `source`, which is `taps` rows above it.
fn follow_links(
  query: Query,
  line: [Height],
  tap: Size,
  taps: Stride,
  source: [Cell],
  edit row: [Cell],
) {
  require taps <= tap < query.tap_count(), source.size == line.size, row.size == line.size
  claim every note in 0..row.size { row[note] <= (old row)[note] }
  claim every from: Anchor {
    every to: Anchor {
      if to.tap == tap
          and from.tap == tap - taps
          and can_follow(query, line, from, to)
          and admits(source, from) {
        admits(row, to)
      }
    }
  }

  claim every to: Anchor {
    if to.tap == tap and holds(row, to) {
      holds(old row, to) or is_reached_from(query, line, tap - taps, source, to)
    }
  }

  fewest = lowest(source)
  for notes in 1..most_slips + 2 {
    invariant every from: Anchor {
      every to: Anchor {
        if to.tap == tap
            and from.tap == tap - taps
            and to.note - from.note < notes
            and can_follow(query, line, from, to)
            and admits(source, from) {
          admits(row, to)
        }
      }
    }

    invariant every to: Anchor {
      if to.tap == tap and holds(row, to) {
        holds(old row, to) or is_reached_from(query, line, tap - taps, source, to)
      }
    }

    link = link_to(query, tap, taps, notes)
    prove every to: Anchor {
      if to.tap == tap and link.leads_to(source, line, to.note, to.slips) {
        is_reached_from(query, line, tap - taps, source, to)
      }
    } by {
      from = Anchor { tap: tap - taps, note: to.note - notes, slips: source[to.note - notes] }
      prove holds(source, from) and can_follow(query, line, from, to)
    }

    if fewest <= link.budget { follow(link, source, line, edit row) }
  }
}

// Lowers each cell of `row` that this link reaches with fewer slips. Nearly all of a search's time
// is spent here.
simd fn follow(link: Link, source: [Cell], line: [Height], edit row: [Cell]) {
  require source.size == line.size, row.size == line.size
  claim every note in 0..row.size { row[note] <= (old row)[note] }
  claim every note in link.notes..row.size {
    if link.reaches(source, line, note) { row[note] <= source[note - link.notes] + link.slips }
  }

  claim every note in 0..row.size {
    row[note] == (old row)[note] or link.leads_to(source, line, note, row[note])
  }

  for note in link.notes..line.size {
    slips = source[note - link.notes] + u8(link.slips)
    row[note] = min(row[note], if link.reaches(source, line, note) { slips } else { out_of_reach })
  }
}

simd fn lowest(row: [Cell]) -> Cell {
  claim every cell in row { result <= cell }
  claim result == out_of_reach or row.has(result)

  var fewest = out_of_reach
  for cell in row { fewest = min(fewest, cell) }
  fewest
}

fn trace_back(
  query: Query,
  line: [Height],
  is_start_cut: Bool,
  rows: [List<Cell>],
  ending: Ending,
) -> Fit {
  proved require rows.size == query.tap_count()
    and has_size(line, rows)
    and is_sound(query, line, is_start_cut, rows)
    and is_ending(query, rows, ending)
  claim is_fit(query, line, result) and result.slips == ending.slips
  claim can_open(query, is_start_cut, result.anchors[0])
  claim result.anchors.last() is some(last) and last.tap == ending.tap and last.note == ending.note

  var anchor = Anchor { tap: ending.tap, note: ending.note, slips: rows[ending.tap][ending.note] }
  var anchors: List<Anchor> = [anchor]
  spec last = anchor
  while anchor_before(query, line, rows, anchor) is some(earlier) {
    invariant anchors.size > 0 and anchors[0] == anchor and anchors[anchors.size - 1] == last
    invariant anchor.tap < rows.size and holds(rows[anchor.tap], anchor)
    decreases anchor.tap

    anchors.insert(0, earlier)
    anchor = earlier
  }

  // A cell that no link reaches is the start of a fit.
  prove can_open(query, is_start_cut, anchor)

  Fit { anchors, slips: ending.slips }
}

// Of two links that are as good, it takes the one that forgives fewer taps.
fn anchor_before(query: Query, line: [Height], rows: [List<Cell>], anchor: Anchor) -> Anchor? {
  proved require is_inside(query, line, anchor)
    and rows.size == query.tap_count()
    and has_size(line, rows)
  claim if result is some(earlier) {
    can_follow(query, line, earlier, anchor) and holds(rows[earlier.tap], earlier)
  }

  claim every from: Anchor {
    if can_follow(query, line, from, anchor) and holds(rows[from.tap], from) { result is not none }
  }

  for taps in 1..min(anchor.tap, most_slips + 1) + 1 {
    source = rows[anchor.tap - taps]
    for notes in 1..min(anchor.note, most_slips + 1) + 1 {
      invariant every from: Anchor {
        if can_follow(query, line, from, anchor)
            and from.tap == anchor.tap - taps
            and holds(source, from) {
          from.note <= anchor.note - notes
        }
      }

      link = link_to(query, anchor.tap, taps, notes)
      slips = source[anchor.note - notes]
      if link.reaches(source, line, anchor.note) and slips + link.slips == anchor.slips {
        return Anchor { tap: anchor.tap - taps, note: anchor.note - notes, slips }
      }
    }
  }

  none
}
