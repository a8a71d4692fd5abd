// What it means for a melody to fit a line of notes. The search is proved against these rules, and
// doesn't call them.
part of fit

pub spec fn is_fit(query: Query, line: [Height], fit: Fit) -> Bool {
  if not is_chain(query, line, fit.anchors) { return false }

  // The taps after the last anchor are slips too.
  last = fit.anchors[fit.anchors.size - 1]
  last_tap = query.tap_count() - 1
  fit.slips == last.slips + (last_tap - last.tap) and fit.slips <= query.allowance(last_tap)
}

pub spec fn is_chain(query: Query, line: [Height], anchors: [Anchor]) -> Bool {
  anchors.size > 0
    and (every anchor in anchors { is_inside(query, line, anchor) })
    and can_start(query, anchors[0])
    and every at in 1..anchors.size { can_follow(query, line, anchors[at - 1], anchors[at]) }
}

pub spec fn is_inside(query: Query, line: [Height], anchor: Anchor) -> Bool {
  anchor.tap < query.tap_count() and anchor.note < line.size
}

// Each tap before the first anchor is a slip.
pub spec fn can_start(query: Query, first: Anchor) -> Bool {
  first.slips == first.tap
    and (first.tap == 0
      or (query.melody is :pitches(_) and first.slips <= query.allowance(first.tap - 1)))
}

// Between two anchors, a tap and a note together are one wrong note, and any left over are missing
// or ornamental. The slips have to be within the allowance at this tap, and at the one before it.
pub spec fn can_follow(query: Query, line: [Height], from: Anchor, to: Anchor) -> Bool {
  taps_between = to.tap - from.tap - 1
  notes_between = to.note - from.note - 1
  is_inside(query, line, to)
    and taps_between >= 0
    and notes_between >= 0
    and to.slips == from.slips + max(taps_between, notes_between)
    and from.slips + taps_between <= query.allowance(to.tap - 1)
    and to.slips <= query.allowance(to.tap)
    and sounds_right(query, line, from, to)
}

pub spec fn sounds_right(query: Query, line: [Height], from: Anchor, to: Anchor) -> Bool {
  if not (from.tap < to.tap and from.note < to.note and is_inside(query, line, to)) { return false }
  match query.melody {
    :pitches(tapped) => line[to.note] - tapped[to.tap] == line[from.note] - tapped[from.tap]
    :shape(directions) => {
      before = if from.tap == to.tap - 1 { line[from.note] } else { line[to.note - 1] }
      match directions[to.tap - 1] {
        :up => line[to.note] > before
        :down => line[to.note] < before
        :same => line[to.note] == before
      }
    }
  }
}

// A passage's notes are those from its start up to its end, with any wrong ones at either end.
pub spec fn start_of(fit: Fit) -> Int {
  first = fit.anchors.first() else return 0
  max(first.note - first.tap, 0)
}

pub spec fn end_of(query: Query, line: [Height], fit: Fit) -> Int {
  last = fit.anchors.last() else return 0
  min(last.note + query.tap_count() - last.tap, line.size)
}

// `shown` is `other`, or else a passage that shares a note with it and fits at least as well.
pub spec fn stands_for(query: Query, line: [Height], shown: Fit, other: Fit) -> Bool {
  shown.slips <= other.slips
    and start_of(shown) < end_of(query, line, other)
    and start_of(other) < end_of(query, line, shown)
}

// No fit in the phrase has fewer slips than were hoped for, and with no hope there's no fit.
pub spec fn rules_out_no_fit(query: Query, line: [Height], phrase: Span, hope: Slips?) -> Bool {
  phrase.start <= phrase.end <= line.size and every other: Fit {
    if is_fit(query, line[phrase.start..phrase.end], other) {
      hope is some(slips) and slips <= other.slips
    }
  }
}
