// What the rules of a fit mean for a composer, stated without them. If those rules were too strict
// or too loose, these would be false.
import ./fit { Anchor, Fit }
import ./query { Height, Query }
import ./search { Lines }

// From `start` on, the line is the melody, note for note.
pub spec fn is_exact_at(wanted: Query, line: [Height], start: Int) -> Bool {
  wanted.tap_count() > 0
    and 0 <= start <= line.size - wanted.tap_count()
    and every tap in 1..wanted.tap_count() {
      is_step(wanted, tap, line[start + tap] - line[start + tap - 1])
    }
}

// The melody reaches this tap by rising so many semitones.
pub spec fn is_step(wanted: Query, tap: Int, rise: Int) -> Bool {
  0 < tap < wanted.tap_count() and match wanted.melody {
    :pitches(tapped) => rise == tapped[tap] - tapped[tap - 1]
    :shape(directions) => directions[tap - 1]
      == if rise > 0 { :up } else if rise < 0 { :down } else { :same }
  }
}

pub proof fn an_exact_quote_is_called_exact(wanted: Query, line: [Height], start: Size) {
  require is_exact_at(wanted, line, start)
  claim if fit.best(wanted, line) returns best { best is some(found) and found.slips == 0 }

  anchors =
    range_list(0, wanted.tap_count()).map(tap => Anchor { tap, note: start + tap, slips: 0 })

  prove fit.is_fit(wanted, line, Fit { anchors, slips: 0 })
}

pub proof fn only_an_exact_quote_is_called_exact(wanted: Query, line: [Height], found: Fit) {
  require fit.is_fit(wanted, line, found), found.slips == 0
  claim is_exact_at(wanted, line, found.anchors[0].note)

  anchors = found.anchors
  prove every at in 0..anchors.size {
    anchors[at].slips == 0 and anchors[at].tap == at and anchors[at].note == anchors[0].note + at
  } by {
    anchors_advance(wanted, line, anchors, at, anchors.size - 1)
  }
}

pub proof fn no_more_is_forgiven_than_was_asked(wanted: Query, line: [Height], found: Fit) {
  require fit.is_fit(wanted, line, found)
  claim found.slips <= match wanted.forgiveness {
    :nothing => 0
    :a_few => 3
    :plenty => 4
  }
}

// The claims on a search would all hold of one that forgave nothing, if that were its allowance.
pub proof fn no_less_is_forgiven_than_was_asked(wanted: Query, tap: Size) {
  claim wanted.allowance(tap) >= match wanted.forgiveness {
    :nothing => 0
    :a_few if wanted.melody is :pitches(_) => if tap < 4 { 1 } else if tap < 8 { 2 } else { 3 }
    :a_few => if tap < 6 { 1 } else if tap < 12 { 2 } else { 3 }
    :plenty => 4
  }
}

// The notes that aren't forgiven are all in one key.
pub proof fn a_fit_has_one_key(wanted: Query, line: [Height], found: Fit, at: Size) {
  require fit.is_fit(wanted, line, found), at < found.anchors.size
  claim if wanted.melody is :pitches(tapped) {
    line[found.anchors[at].note] - tapped[found.anchors[at].tap]
      == line[found.anchors[0].note] - tapped[found.anchors[0].tap]
  }

  if at > 0 { a_fit_has_one_key(wanted, line, found, at - 1) }
}

pub spec fn has_one_more_tap(longer: Query, shorter: Query) -> Bool {
  longer.forgiveness == shorter.forgiveness
    and shorter.tap_count() > 0
    and longer.tap_count() == shorter.tap_count() + 1
    and match longer.melody {
      :pitches(all) => shorter.melody is :pitches(first) and first == all[..first.size]
      :shape(all) => shorter.melody is :shape(first) and first == all[..first.size]
    }
}

// README.md's promise about tapping one more note rests on the claim in `App.tap`, which covers
// only the note that a key adds: a natural, in the nearest octave. This adds that the new note may
// have any pitch. So sharpening it, say, brings back no cue that had dropped out before it was
// tapped.
pub proof fn the_list_only_narrows(longer: Query, shorter: Query, cues: [Lines]) {
  require has_one_more_tap(longer, shorter)
  claim if search.rank(longer, cues) returns after {
    if search.rank(shorter, cues) returns before {
      every found in after {
        any earlier in before { earlier.cue == found.cue }
      }
    }
  }

  prove every lines in cues {
    if search.is_quoted(longer, lines) { search.is_quoted(shorter, lines) }
  } by {
    quoted_without_its_last_tap(longer, shorter, lines)
  }
}

pub proof fn quoted_without_its_last_tap(longer: Query, shorter: Query, lines: Lines) {
  require has_one_more_tap(longer, shorter), search.is_quoted(longer, lines)
  claim search.is_quoted(shorter, lines)

  prove every line in lines {
    every phrase in line.phrases {
      every found: Fit {
        if search.fits_phrase(longer, line, phrase, found) { search.is_quoted(shorter, lines) }
      }
    }
  } by {
    fits_without_its_last_tap(longer, shorter, line.heights[phrase.start..phrase.end], found)
  }
}

proof fn fits_without_its_last_tap(longer: Query, shorter: Query, line: [Height], found: Fit) {
  require has_one_more_tap(longer, shorter), fit.is_fit(longer, line, found)
  claim any other: Fit { fit.is_fit(shorter, line, other) }

  count = found.anchors.size
  last = found.anchors[count - 1]
  last_tap = shorter.tap_count() - 1

  if last.tap <= last_tap {
    prove fit.is_fit(shorter, line, Fit { anchors: found.anchors, slips: found.slips - 1 })
  } else if count > 1 {
    anchors = found.anchors[..count - 1]
    before = anchors[count - 2]
    prove fit.is_fit(shorter, line, Fit { anchors, slips: before.slips + last_tap - before.tap })
  } else {
    // Only the last tap fitted, so let the first one fit in its place.
    first = Anchor { tap: 0, note: last.note, slips: 0 }
    prove fit.is_fit(shorter, line, Fit { anchors: [first], slips: last_tap })
  }
}

proof fn anchors_advance(wanted: Query, line: [Height], anchors: [Anchor], from: Int, to: Int) {
  require fit.is_chain(wanted, line, anchors), 0 <= from <= to < anchors.size
  claim anchors[from].slips <= anchors[to].slips
  claim from == to or anchors[from].tap < anchors[to].tap

  if from < to { anchors_advance(wanted, line, anchors, from, to - 1) }
}
