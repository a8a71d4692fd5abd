// The program's state, and what the composer can do to it. It knows nothing about the screen.
import ./tapping { Tap, Tapping }

pub type App { pub readonly tapping: Tapping }

pub fn App.new() -> App { App { tapping: Tapping.new() } }

pub fn App.tap(edit self, tap: Tap) { @tapping.apply(tap) }
