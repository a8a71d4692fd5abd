// The program's state, and what the composer can do to it. It knows nothing about the screen.
part app_proofs

import ./library { Library }
import ./listing { Pins, Row }
import ./passage { Passage }
import ./promises
import ./query { Forgiveness, Query }
import ./search { Match }
import ./tapping { Tap, Tapping }

// The state is copied for every key, so what's large is Frozen.
pub type App {
  pub readonly library: Frozen<Library>,
  // Why some files aren't in the library.
  pub readonly problems: List<Text>,
  pub readonly tapping: Tapping = Tapping.new(),
  pub readonly forgiveness: Forgiveness = :a_few,
  // These are in order of rank, whatever is pinned.
  pub readonly matches: Frozen<List<Match>> = Frozen.of([]),
  pub readonly pins: Pins = Set(),
  // The list has every cue until something has been tapped, and then it has the matches.
  pub readonly rows: Frozen<List<Row>>,
  // A row of the list.
  pub readonly selected: Size = 0,
  // The passages of the opened cue, and which of them is shown. It's empty if no cue is open.
  pub readonly places: Frozen<List<Match>> = Frozen.of([]),
  pub readonly place: Size = 0,
}
  // The matches are the ranking of what's tapped now.
  claim if query_for(@tapping, @forgiveness) is some(wanted) {
    @matches.value == search.rank(wanted, @library.lines)
      and search.has_every_quote(wanted, @library.lines, @matches.value)
  } else {
    @matches.is_empty()
  }
  // Whatever is pinned, there's one row for each match, or for each cue before the first tap.
  claim if query_for(@tapping, @forgiveness) is none {
    listing.has_every_cue(@rows.value, @library.cues.size)
  } else {
    listing.has_every_match(@rows.value, @matches.value)
  }
  claim listing.is_in_order(@rows.value, @pins)
  // A pin lasts until it's taken off, and its position always means the same cue.
  claim every method except [toggle_pin] { identical(@pins, old @pins) }
  claim every method { identical(@library, old @library) }
  // An opened cue is the selected one, and its passages are for the same melody.
  claim if not @places.is_empty() {
    @place < @places.size
      and query_for(@tapping, @forgiveness) is some(wanted)
      and @rows.get(@selected) is some(chosen)
      and @library.lines.get(chosen.cue) is some(lines)
      and @places.value == search.places(wanted, chosen.cue, lines)
  }

pub fn App.new(take library: Library, take problems: List<Text>) -> App {
  claim result.pins.is_empty()

  rows = listing.of_cues(library.cues.size, Set())
  App { library: Frozen.of(library), problems, rows: Frozen.of(rows) }
}

// Returns none until something has been tapped.
pub fn App.query(self) -> Query? { query_for(@tapping, @forgiveness) }

fn query_for(tapped: Tapping, forgiveness: Forgiveness) -> Query? {
  claim if result is some(wanted) {
    tapped.has_melody(wanted.melody) and wanted.forgiveness == forgiveness
  } else {
    tapped.is_blank()
  }

  Query { melody: try tapped.melody(), forgiveness }
}

pub fn App.tap(edit self, tap: Tap) {
  claim if (old @tapping).is_note(tap) { @tapping.is_one_note_on(old @tapping, tap) }

  // One more note never adds a cue. Before the first, they're all listed.
  claim if (old @tapping).is_note(tap) and not (old @tapping).is_blank() {
    @lists_only_cues_of(old self)
  } by {
    one_more_note_adds_no_cue(old self, self, tap)
  }

  var tapped = @tapping
  tapped.apply(tap)
  @search(tapped, @forgiveness)
}

// Goes so many levels toward forgiving more, unless there's no such level.
pub fn App.forgive_more(edit self, levels: Int) {
  forgiveness = Forgiveness.all.get(Int(@forgiveness) + levels) else return
  @search(@tapping, forgiveness)
}

fn App.search(edit self, take tapped: Tapping, forgiveness: Forgiveness) {
  if query_for(tapped, forgiveness) is some(wanted) {
    @matches = Frozen.of(@library.search(wanted))
    @rows = Frozen.of(listing.of_matches(@matches.value, @pins))
  } else {
    @matches = Frozen.of([])
    @rows = Frozen.of(listing.of_cues(@library.cues.size, @pins))
  }

  (@tapping, @forgiveness, @selected, @places) = (tapped, forgiveness, 0, Frozen.of([]))
}

// Returns none if there's no such row, or nothing has been tapped.
pub fn App.match_in(self, row: Size) -> Match? {
  claim (result is not none) == (row < @matches.size)

  @matches.get(try @rows.get(row)?.rank)
}

// Pins the selected cue or takes its pin off, and selects the one that was below it, if any.
pub fn App.toggle_pin(edit self) {
  claim never panics

  // It changes nothing that's found, and nothing that a match is described from.
  claim identical(self, App { ..old self, pins: @pins, rows: @rows, selected: @selected })

  claim if (old @places).is_empty() and (old @rows).get(old @selected) is some(chosen) {
    (every cue: Size {
      (@pins.has(cue) != (old @pins).has(cue)) == (cue == chosen.cue)
    }) and @rows.get(@selected) == ((old @rows).get(old @selected + 1) else chosen)
  } else {
    identical(self, old self)
  }

  if @opened() is not none { return }
  chosen = @rows.get(@selected) else return
  next = @rows.get(@selected + 1) else chosen
  if @pins.has(chosen.cue) { @pins.swap_remove(chosen.cue) } else { @pins.add(chosen.cue) }
  @rows = Frozen.of(listing.pinned_first(@rows.value, @pins))
  @selected = @rows.find(next) else panic("a pin only moves rows")
}

// Closes any cue that's open, since that's always the selected one.
pub fn App.select(edit self, row: Size) {
  if row >= @rows.size { return }
  @close()
  @selected = row
}

// Does nothing if that row has no match.
pub fn App.open(edit self, row: Size) {
  // Every row opens, at a passage of its cue that fits as well as the row says.
  claim if (old self).match_in(row) is some(listed) {
    @opened() is some(shown)
      and shown.cue == listed.cue == (old @rows)[row].cue
      and shown.fit.slips == listed.fit.slips
  }

  wanted = @query() else return
  found = @match_in(row) else return
  @places = Frozen.of(@library.places(wanted, found.cue))
  (@selected, @place) = (row, 0)
}

pub fn App.opened(self) -> Match? { @places.get(@place) }

// Goes so many passages on in the opened cue, and round to the first after the last.
pub fn App.move_place(edit self, steps: Int) {
  if @places.is_empty() { return }
  @place = (@place + steps).floor_mod(@places.size)
}

pub fn App.close(edit self) { @places = Frozen.of([]) }

pub fn App.passage(self, found: Match) -> Passage {
  // Whatever is listed or opened is described truly, and has a mark for each of its slips.
  claim if @matches.has(found) or @places.has(found) {
    result.is_true_to(@library.cues[found.cue].parts[found.part], @tapping)
      and result.marks_every_slip(found.fit)
  }

  proof if @matches.has(found) or @places.has(found) { a_shown_match_is_heard(self, found) }
  passage.describe(found.fit, @library.cues[found.cue].parts[found.part], found.phrase, @tapping)
}

pub spec fn App.lists_only_cues_of(self, before: App) -> Bool {
  every found in @matches.value {
    any earlier in before.matches.value { earlier.cue == found.cue }
  }
}
