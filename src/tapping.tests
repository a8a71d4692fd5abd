// Returns how each of these pitches after the first is reached.
fn contour(pitches: [Pitch]) -> List<Direction> {
  List.filled_by(max(pitches.size - 1, 0), at => {
    (before, after) = (pitches[at].number(), pitches[at + 1].number())
    if after == before { Direction.same } else if after > before { :up } else { :down }
  })
}

// No key makes a tap for the other mode.
fn has_key(mode: Mode, tap: Tap) -> Bool {
  match tap {
    :undo | :clear | :switch_mode => true
    :direction(_) => mode is :shape
    else => mode is :pitches
  }
}

test "ups and downs are the composer's own if any were changed, and else those of the pitches" (
  taps: List<Tap>,
) {
  var tapped = Tapping.new(), own = List<Direction>()
  for tap in taps {
    if not has_key(tapped.mode, tap) { continue }
    is_change = tapped.mode is :shape and tap is not :switch_mode
    tapped.apply(tap)
    if is_change or tap is :clear {
      own = copy tapped.directions
    } else if tapped.mode is :shape {
      expect tapped.directions == if own.is_empty() { contour(tapped.pitches) } else { own }
    }
  }
}
