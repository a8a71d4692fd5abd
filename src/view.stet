// Chooses which screen to show. Each screen takes its own keys, apart from those that quit.
import extra/term_ui as ui
import extra/tui { Style }
import ./app { App }
import ./bookmark { Bookmark }
import ./list_view
import ./match_view { Scroll }

// On a smaller terminal, there's no room for the titles and the marks.
const fewest_columns = 50
const fewest_rows = 12

// The App, and what the screens have to remember from one key to the next.
pub type State { pub readonly app: App, bookmark: Bookmark = Bookmark.new(), scroll: Scroll = none }

pub fn State.new(take app: App) -> State { State { app } }

// This runs again after every key, so act on the state only inside a handler.
pub fn show(edit state: State) {
  ui.with_size((columns, rows) => {
    is_too_small = columns < fewest_columns or rows < fewest_rows
    if is_too_small {
      ask_for_room()
    } else if state.app.opened() is some(found) {
      match_view.show(edit state.app, edit state.scroll, found)
    } else {
      list_view.show(edit state.app, edit state.bookmark, columns)
    }

    state.bookmark.end_pass(is_too_small)
  })

  if ui.is_pressed(:char('q')) { ui.quit() }
}

// Takes every key, except those that quit.
fn ask_for_room() {
  ui.canvas((edit frame) => frame.put(0, 0, "Needs {fewest_columns} by {fewest_rows}", Style {}))
  ui.intercept_keys(event => event is not :key(:char('q'), :plain) | :key(:char('c'), :ctrl))
}
