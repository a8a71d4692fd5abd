// The program's state, and what the composer can do to it. It knows nothing about the screen.
import ./library { Library }
import ./tapping { Tap, Tapping }

// The state is copied for every key, so what's large is Frozen.
pub type App {
  pub readonly library: Frozen<Library>,
  // Why some note lists aren't in the library.
  pub readonly problems: List<Text>,
  pub readonly tapping: Tapping,
}

pub fn App.new(take library: Library, take problems: List<Text>) -> App {
  App { library: Frozen.of(library), problems, tapping: Tapping.new() }
}

pub fn App.tap(edit self, tap: Tap) { @tapping.apply(tap) }
