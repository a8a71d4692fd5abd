// Carries what's proved of a search over to what the composer has tapped and is shown.
part of app

// The two have the same melody and the same cues, each of them in any key.
pub proof fn keys_never_change_the_list(original: App, moved: App, semitones: Int) {
  require moved.forgiveness == original.forgiveness, moved.tapping.mode == original.tapping.mode
  require match moved.tapping.mode {
    :pitches => query.is_transposed(original.tapping.pitches, moved.tapping.pitches, semitones)
    :shape => moved.tapping.directions == original.tapping.directions
  }

  require moved.library.cues.size == original.library.cues.size
  require every at, music in moved.library.cues {
    library.is_same_music(original.library.cues[at], music)
  }

  claim moved.matches.value == original.matches.value
  claim if moved.pins == original.pins { moved.rows.value == original.rows.value } by {
    listing.there_is_one_order(original.rows.value, moved.rows.value, moved.pins, moved.rows.size)
  }

  // Moving the cues changes no other search either, even for a query that can't be tapped.
  claim every wanted: Query {
    moved.library.search(wanted) == original.library.search(wanted)
  }

  // The search is given the same lines and the same query both times.
  prove moved.library.lines == original.library.lines and moved.query() == original.query()
}

// Whatever is pinned, no exact match is listed below an approximate one.
pub proof fn no_pin_passes_an_exact_match(state: App, upper: Size, lower: Size) {
  require upper < lower
  claim if state.match_in(lower) is some(below) and below.fit.slips == 0 {
    state.match_in(upper) is some(above) and above.fit.slips == 0
  }
}

// With nothing pinned, every row is where the ranking puts it.
pub proof fn only_a_pin_moves_a_row(state: App, row: Size) {
  require state.pins.is_empty(), row < state.rows.size
  claim state.rows[row].rank == row

  if row > 0 { only_a_pin_moves_a_row(state, row - 1) }
}

proof fn one_more_note_adds_no_cue(before: App, after: App, tap: Tap) {
  require after.library.lines == before.library.lines, after.forgiveness == before.forgiveness
  require not before.tapping.is_blank(), after.tapping.is_one_note_on(before.tapping, tap)
  claim after.lists_only_cues_of(before)

  if before.query() is some(shorter) and after.query() is some(longer) {
    prove every found in after.matches.value {
      search.is_quoted(shorter, before.library.lines[found.cue])
    } by {
      promises.quoted_without_its_last_tap(longer, shorter, before.library.lines[found.cue])
    }
  }
}

proof fn a_shown_match_is_heard(state: App, found: Match) {
  require state.matches.has(found) or state.places.has(found)
  claim passage.is_heard_in(
    found.fit,
    state.library.cues[found.cue].parts[found.part],
    found.phrase,
    state.tapping,
  )

  if state.query() is some(wanted) {
    line = state.library.lines[found.cue][found.part]
    prove search.fits_phrase(wanted, line, found.phrase, found.fit)
  }
}
