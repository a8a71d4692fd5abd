// Why the table misses no fit, why each of its cells leads back to the start of one, and why
// searching the gaps between passages finds all the others.
part of fit

spec fn has_size(line: [Height], rows: [List<Cell>]) -> Bool {
  every row in rows { row.size == line.size }
}

// The row has a cell for this anchor, with no more slips than it has.
spec fn admits(row: [Cell], anchor: Anchor) -> Bool {
  anchor.note < row.size and row[anchor.note] <= anchor.slips
}

// A fit can start at this anchor, without running off the start of a line that has been cut.
spec fn can_open(query: Query, is_start_cut: Bool, first: Anchor) -> Bool {
  can_start(query, first) and (not is_start_cut or first.tap <= first.note)
}

// `row` admits each anchor of its tap that could start a fit, or follow one that `rows` admit.
spec fn is_full_row(
  query: Query,
  line: [Height],
  is_start_cut: Bool,
  rows: [List<Cell>],
  tap: Int,
  row: [Cell],
) -> Bool {
  (every first: Anchor {
    if first.tap == tap and first.note < line.size and can_open(query, is_start_cut, first) {
      admits(row, first)
    }
  })
    and every from: Anchor {
      every to: Anchor {
        if to.tap == tap
            and can_follow(query, line, from, to)
            and from.tap < rows.size
            and admits(rows[from.tap], from) {
          admits(row, to)
        }
      }
    }
}

spec fn is_full(query: Query, line: [Height], is_start_cut: Bool, rows: [List<Cell>]) -> Bool {
  every tap in 0..rows.size { is_full_row(query, line, is_start_cut, rows, tap, rows[tap]) }
}

proof fn admits_chain(
  query: Query,
  line: [Height],
  is_start_cut: Bool,
  rows: [List<Cell>],
  anchors: [Anchor],
  at: Int,
) {
  require rows.size == query.tap_count(), is_full(query, line, is_start_cut, rows)
  require is_chain(query, line, anchors), 0 <= at < anchors.size
  require can_open(query, is_start_cut, anchors[0])
  claim admits(rows[anchors[at].tap], anchors[at])

  if at > 0 {
    admits_chain(query, line, is_start_cut, rows, anchors, at - 1)
  }
}

// The row's cell for this anchor has exactly its slips.
spec fn holds(row: [Cell], anchor: Anchor) -> Bool {
  anchor.note < row.size and row[anchor.note] == anchor.slips
}

// `to` can follow an anchor that `source` holds, which is the row for `tap`.
spec fn is_reached_from(
  query: Query,
  line: [Height],
  tap: Int,
  source: [Cell],
  to: Anchor,
) -> Bool {
  any from: Anchor {
    from.tap == tap and holds(source, from) and can_follow(query, line, from, to)
  }
}

// Each anchor that `row` holds could start a fit, or follow one that `rows` hold.
spec fn is_sound_row(
  query: Query,
  line: [Height],
  is_start_cut: Bool,
  rows: [List<Cell>],
  tap: Int,
  row: [Cell],
) -> Bool {
  every to: Anchor {
    if to.tap == tap and holds(row, to) {
      can_open(query, is_start_cut, to)
        or any earlier in 0..rows.size { is_reached_from(query, line, earlier, rows[earlier], to) }
    }
  }
}

spec fn is_sound(query: Query, line: [Height], is_start_cut: Bool, rows: [List<Cell>]) -> Bool {
  every tap in 0..rows.size {
    is_sound_row(query, line, is_start_cut, rows, tap, rows[tap])
  }
}

spec fn Link.leads_to(self, source: [Cell], line: [Height], note: Int, slips: Int) -> Bool {
  @notes <= note < line.size
    and source.size == line.size
    and @low <= line[note] - line[note - @back] <= @high
    and source[note - @notes] <= @budget
    and slips == source[note - @notes] + @slips
}

spec fn lies_in(query: Query, line: [Height], fit: Fit, start: Int, end: Int) -> Bool {
  start <= start_of(fit) and end_of(query, line, fit) <= end
}

// A passage that has been found stands for `other`, or else it's in a gap that's yet to be
// searched.
spec fn is_accounted_for(
  query: Query,
  line: [Height],
  fits: [Fit],
  gaps: [Span],
  other: Fit,
) -> Bool {
  (any found in fits { stands_for(query, line, found, other) })
    or any gap in gaps { lies_in(query, line, other, gap.start, gap.end) }
}

// A passage takes a note at least, which outweighs the one more gap that it leaves.
spec fn work_in(gaps: [Span]) -> Int { gaps.sum(gap => 2 * (gap.end - gap.start) + 1) }

proof fn anchors_lie_between(query: Query, line: [Height], anchors: [Anchor], from: Int, to: Int) {
  require is_chain(query, line, anchors), 0 <= from <= to < anchors.size
  claim every at in from..to + 1 { anchors[from].note <= anchors[at].note <= anchors[to].note }

  if from < to { anchors_lie_between(query, line, anchors, from, to - 1) }
}

// A fit that lies in a gap is a fit of the gap's own notes, so their table has its last anchor.
proof fn admits_fit_in_gap(query: Query, line: [Height], gap: Span, rows: [List<Cell>], fit: Fit) {
  require gap.start <= gap.end <= line.size, rows.size == query.tap_count()
  require is_full(query, line[gap.start..gap.end], gap.start > 0, rows)
  require is_fit(query, line, fit), lies_in(query, line, fit, gap.start, gap.end)
  claim fit.anchors.last() is some(last)
    and 0 <= last.note - gap.start < rows[last.tap].size
    and rows[last.tap][last.note - gap.start] <= last.slips

  last_at = fit.anchors.size - 1
  anchors_lie_between(query, line, fit.anchors, 0, last_at)
  moved = fit.anchors.map(anchor => Anchor { ..anchor, note: anchor.note - gap.start })
  admits_chain(query, line[gap.start..gap.end], gap.start > 0, rows, moved, last_at)
}

// A fit of one phrase is a fit of the whole line, so the line's table has its last anchor.
proof fn admits_fit_in_phrase(
  query: Query,
  line: [Height],
  phrase: Span,
  rows: [List<Cell>],
  fit: Fit,
) {
  require phrase.start <= phrase.end <= line.size, rows.size == query.tap_count()
  require is_full(query, line, false, rows), is_fit(query, line[phrase.start..phrase.end], fit)
  claim fit.anchors.last() is some(last)
    and last.note + phrase.start < rows[last.tap].size
    and rows[last.tap][last.note + phrase.start] <= last.slips

  moved = fit.anchors.map(anchor => Anchor { ..anchor, note: anchor.note + phrase.start })
  admits_chain(query, line, false, rows, moved, moved.size - 1)
}
