// Lays a melody along the passage that it fits, and marks every note.
import ./fit { Anchor, Fit }
import ./query { Height, Query }

pub table Mark | taps: Size | notes: Size {
  fits         | 1          | 1
  // The cue has another note where this one was tapped.
  wrong        | 1          | 1
  // The cue has no note for this tap.
  missing      | 1          | 0
  // The cue has a note that wasn't tapped.
  ornament     | 0          | 1
}

// A tap, a note of the cue, or both. If it has only one, the other is the one that comes next.
pub data Column { mark: Mark, tap: Size, note: Size }

pub fn columns(found: Fit, tap_count: Size, note_count: Size) -> List<Column> {
  spec is_sound = is_in_order(found, tap_count, note_count)

  // Only an anchor goes unmarked, and there's a mark for each slip.
  claim if is_sound { only_anchors_fit(found, result) }

  claim if is_sound { slips_in(result) == found.slips }

  // Some tap does fit, and if that's the first, no note comes before it.
  claim if is_sound { result.any(column => column.mark is :fits) }

  claim if is_sound and found.anchors[0].tap == 0 {
    result[0].mark is :fits and result[0].note == found.anchors[0].note
  }

  // No tap is left out, and no note of the passage is skipped or used twice.
  claim if is_sound { is_unbroken(result, tap_count, note_count) }

  anchors = found.anchors
  var laid = List<Column>(), next = 0, tap = 0, note = max(anchors[0].note - anchors[0].tap, 0)
  while tap < tap_count {
    invariant if is_sound and next < anchors.size {
      tap <= anchors[next].tap
        and note <= anchors[next].note
        and slips_in(laid) + max(anchors[next].tap - tap, anchors[next].note - note)
          == anchors[next].slips
    }

    invariant if is_sound and next >= anchors.size {
      slips_in(laid) + tap_count - tap == found.slips
    }

    invariant if laid.last() is some(last) { note == last.note + last.mark.notes }
    invariant if is_sound and next > 0 { laid.any(column => column.mark is :fits) }
    invariant if is_sound and anchors[0].tap == 0 {
      if laid.first() is some(first) {
        first.mark is :fits and first.note == anchors[0].note
      } else {
        next == 0 and tap == 0 and note == anchors[0].note
      }
    }

    mark: Mark = if next < anchors.size {
      mark_before(anchors[next], tap, note)
    } else if note < note_count {
      :wrong
    } else {
      :missing
    }

    laid.push(Column { mark, tap, note })
    tap += mark.taps
    note += mark.notes
    if mark is :fits { next += 1 }
  }

  laid
}

// Uses up the spare taps or notes first, so that wrong notes come just before the anchor.
fn mark_before(anchor: Anchor, tap: Size, note: Size) -> Mark {
  taps_left = anchor.tap - tap
  notes_left = anchor.note - note
  if taps_left > notes_left { return :missing }
  if taps_left < notes_left { return :ornament }
  if taps_left > 0 { :wrong } else { :fits }
}

pub spec fn only_anchors_fit(found: Fit, laid: [Column]) -> Bool {
  every column in laid {
    if column.mark is :fits {
      any anchor in found.anchors { anchor.tap == column.tap and anchor.note == column.note }
    }
  }
}

pub spec fn slips_in(laid: [Column]) -> Int { laid.count(column => column.mark is not :fits) }

// The columns hold so many taps in order, and a run of neighboring notes of one line.
pub spec fn is_unbroken(laid: [Column], tap_count: Int, note_count: Int) -> Bool {
  last = laid.last() else return tap_count == 0
  laid[0].tap == 0
    and last.tap + last.mark.taps == tap_count
    and last.note + last.mark.notes <= note_count
    and every at in 1..laid.size {
      before = laid[at - 1]
      laid[at].tap == before.tap + before.mark.taps
        and laid[at].note == before.note + before.mark.notes
    }
}

// All that `columns` needs to know about a fit.
pub spec fn is_in_order(found: Fit, tap_count: Int, note_count: Int) -> Bool {
  last = found.anchors.last() else return false
  found.anchors[0].slips == found.anchors[0].tap
    and found.slips == last.slips + (tap_count - 1 - last.tap)
    and (every anchor in found.anchors { anchor.tap < tap_count and anchor.note < note_count })
    and every at in 1..found.anchors.size {
      taps = found.anchors[at].tap - found.anchors[at - 1].tap
      notes = found.anchors[at].note - found.anchors[at - 1].note
      min(taps, notes) > 0
        and found.anchors[at].slips == found.anchors[at - 1].slips + max(taps, notes) - 1
    }
}

pub proof fn every_fit_is_in_order(wanted: Query, line: [Height], found: Fit) {
  require fit.is_fit(wanted, line, found)
  claim is_in_order(found, wanted.tap_count(), line.size)
}

pub spec fn never_goes_back(laid: [Column]) -> Bool {
  every later in 0..laid.size {
    every earlier in 0..later { comes_before(laid[earlier], laid[later]) }
  }
}

spec fn comes_before(earlier: Column, later: Column) -> Bool {
  earlier.tap + earlier.mark.taps <= later.tap and earlier.note + earlier.mark.notes <= later.note
}

pub proof fn columns_advance(laid: [Column], tap_count: Int, note_count: Int) {
  require is_unbroken(laid, tap_count, note_count)
  claim never_goes_back(laid)
}
