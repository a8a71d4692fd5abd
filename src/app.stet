// The program's state, and what the composer can do to it. It knows nothing about the screen.
import ./library { Library }
import ./passage { Passage }
import ./query { Forgiveness, Query }
import ./search { Match }
import ./tapping { Tap, Tapping }

// The state is copied for every key, so what's large is Frozen.
pub type App {
  pub readonly library: Frozen<Library>,
  // Why some note lists aren't in the library.
  pub readonly problems: List<Text>,
  pub readonly tapping: Tapping = Tapping.new(),
  pub readonly forgiveness: Forgiveness = :a_few,
  pub readonly matches: Frozen<List<Match>> = Frozen.of([]),
  // A row of the list.
  pub readonly selected: Size = 0,
  // The passages of the opened cue, and which of them is shown. It's empty if no cue is open.
  pub readonly places: Frozen<List<Match>> = Frozen.of([]),
  pub readonly place: Size = 0,
  // How many of the opened match's notes have been scrolled off to the left.
  pub scroll: Size = 0,
}

pub fn App.new(take library: Library, take problems: List<Text>) -> App {
  App { library: Frozen.of(library), problems }
}

// Returns none until something has been tapped.
pub fn App.query(self) -> Query? {
  Query { melody: try @tapping.melody(), forgiveness: @forgiveness }
}

pub fn App.tap(edit self, tap: Tap) {
  @tapping.apply(tap)
  @search()
}

// Goes so many levels toward forgiving more, unless there's no such level.
pub fn App.forgive_more(edit self, levels: Int) {
  @forgiveness = Forgiveness.all.get(Int(@forgiveness) + levels) else return
  @search()
}

fn App.search(edit self) {
  @matches = Frozen.of(if @query() is some(wanted) { @library.search(wanted) } else { [] })
  @selected = 0
  @close()
}

// The list has every cue until something has been tapped, and then it has the matches.
pub fn App.row_count(self) -> Size {
  if @query() is none { @library.cues.size } else { @matches.size }
}

pub fn App.select(edit self, row: Size) {
  if row < @row_count() { @selected = row }
}

// Does nothing if that row has no match.
pub fn App.open(edit self, row: Size) {
  wanted = @query() else return
  found = @matches.get(row) else return
  @places = Frozen.of(@library.places(wanted, found.cue))
  (@selected, @place, @scroll) = (row, 0, 0)
}

pub fn App.opened(self) -> Match? { @places.get(@place) }

// Goes so many passages on in the opened cue, and round to the first after the last.
pub fn App.move_place(edit self, steps: Int) {
  if @places.is_empty() { return }
  (@place, @scroll) = ((@place + steps).floor_mod(@places.size), 0)
}

pub fn App.close(edit self) { @places = Frozen.of([]) }

pub fn App.passage(self, found: Match) -> Passage {
  passage.describe(found.fit, @library.cues[found.cue].parts[found.part], @tapping)
}
