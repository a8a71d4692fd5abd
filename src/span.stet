// A run of neighboring notes of one instrument.

// The notes from `start` up to `end`.
pub data Span { start: Size, end: Size }

// Each of so many notes is in one of the spans, which are in order. None of them is empty.
pub spec fn divides(spans: [Span], note_count: Int) -> Bool {
  last = spans.last() else return note_count == 0
  spans[0].start == 0
    and last.end == note_count
    and (every each in spans { each.start < each.end <= note_count })
    and every at in 1..spans.size { spans[at].start == spans[at - 1].end }
}
