// Lays a melody along the passage that it fits, and marks every note.
import ./fit { Anchor, Fit }

pub table Mark | taps: Size | notes: Size {
  fits         | 1          | 1
  // The cue has another note where this one was tapped.
  wrong        | 1          | 1
  // The cue has no note for this tap.
  missing      | 1          | 0
  // The cue has a note that wasn't tapped.
  ornament     | 0          | 1
}

// A tap, a note of the cue, or both. If it has only one, the other is the one that comes next.
pub data Column { mark: Mark, tap: Size, note: Size }

pub fn columns(found: Fit, tap_count: Size, note_count: Size) -> List<Column> {
  anchors = found.anchors
  var laid = List<Column>(), next = 0, tap = 0, note = max(anchors[0].note - anchors[0].tap, 0)
  while tap < tap_count {
    mark: Mark = if next < anchors.size {
      mark_before(anchors[next], tap, note)
    } else if note < note_count {
      :wrong
    } else {
      :missing
    }

    laid.push(Column { mark, tap, note })
    tap += mark.taps
    note += mark.notes
    if mark is :fits { next += 1 }
  }

  laid
}

// Uses up the spare taps or notes first, so that wrong notes come just before the anchor.
fn mark_before(anchor: Anchor, tap: Size, note: Size) -> Mark {
  taps_left = anchor.tap - tap
  notes_left = anchor.note - note
  if taps_left > notes_left { return :missing }
  if taps_left < notes_left { return :ornament }
  if taps_left > 0 { :wrong } else { :fits }
}
