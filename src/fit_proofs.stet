// Why the table misses no fit, and why each of its cells leads back to the start of one.
part of fit

spec fn has_size(line: [Height], rows: [List<Cell>]) -> Bool {
  every row in rows { row.size == line.size }
}

// The row has a cell for this anchor, with no more slips than it has.
spec fn admits(row: [Cell], anchor: Anchor) -> Bool {
  anchor.note < row.size and row[anchor.note] <= anchor.slips
}

// `row` admits each anchor of its tap that could start a fit, or follow one that `rows` admit.
spec fn is_full_row(
  query: Query,
  line: [Height],
  rows: [List<Cell>],
  tap: Int,
  row: [Cell],
) -> Bool {
  (every first: Anchor {
    if first.tap == tap and first.note < line.size and can_start(query, first) {
      admits(row, first)
    }
  })
    and every from: Anchor {
      every to: Anchor {
        if to.tap == tap
            and can_follow(query, line, from, to)
            and from.tap < rows.size
            and admits(rows[from.tap], from) {
          admits(row, to)
        }
      }
    }
}

spec fn is_full(query: Query, line: [Height], rows: [List<Cell>]) -> Bool {
  every tap in 0..rows.size { is_full_row(query, line, rows, tap, rows[tap]) }
}

proof fn admits_chain(
  query: Query,
  line: [Height],
  rows: [List<Cell>],
  anchors: [Anchor],
  at: Int,
) {
  require rows.size == query.tap_count(), is_full(query, line, rows)
  require is_chain(query, line, anchors), 0 <= at < anchors.size
  claim admits(rows[anchors[at].tap], anchors[at])

  if at > 0 { admits_chain(query, line, rows, anchors, at - 1) }
}

// The row's cell for this anchor has exactly its slips.
spec fn holds(row: [Cell], anchor: Anchor) -> Bool {
  anchor.note < row.size and row[anchor.note] == anchor.slips
}

// `to` can follow an anchor that `source` holds, which is the row for `tap`.
spec fn is_reached_from(
  query: Query,
  line: [Height],
  tap: Int,
  source: [Cell],
  to: Anchor,
) -> Bool {
  any from: Anchor {
    from.tap == tap and holds(source, from) and can_follow(query, line, from, to)
  }
}

// Each anchor that `row` holds could start a fit, or follow one that `rows` hold.
spec fn is_sound_row(
  query: Query,
  line: [Height],
  rows: [List<Cell>],
  tap: Int,
  row: [Cell],
) -> Bool {
  every to: Anchor {
    if to.tap == tap and holds(row, to) {
      can_start(query, to)
        or any earlier in 0..rows.size { is_reached_from(query, line, earlier, rows[earlier], to) }
    }
  }
}

spec fn is_sound(query: Query, line: [Height], rows: [List<Cell>]) -> Bool {
  every tap in 0..rows.size { is_sound_row(query, line, rows, tap, rows[tap]) }
}

spec fn Link.leads_to(self, source: [Cell], line: [Height], note: Int, slips: Int) -> Bool {
  @notes <= note < line.size
    and source.size == line.size
    and @low <= line[note] - line[note - @back] <= @high
    and source[note - @notes] <= @budget
    and slips == source[note - @notes] + @slips
}

// If a fit can end at this cell, one of `endings` has as many slips.
spec fn has_ending_for(
  query: Query,
  rows: [List<Cell>],
  tap: Int,
  note: Int,
  endings: [Ending],
) -> Bool {
  if not (0 <= tap < rows.size and 0 <= note < rows[tap].size) { return false }
  slips = rows[tap][note] + (rows.size - 1 - tap)
  slips > query.allowance(rows.size - 1) or any ending in endings { ending.slips == slips }
}
