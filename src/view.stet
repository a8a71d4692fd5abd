// Chooses which screen to show. Each screen takes its own keys, apart from those that quit.
import extra/term_ui as ui
import extra/tui { Style }
import ./app { App }
import ./list_view
import ./match_view

// On a smaller terminal, there's no room for the titles and the marks.
const fewest_columns = 50
const fewest_rows = 12

// This runs again after every key, so act on the state only inside a handler.
pub fn show(edit state: App) {
  ui.with_size((columns, rows) => {
    is_too_small = columns < fewest_columns or rows < fewest_rows
    if is_too_small {
      ask_for_room()
    } else if state.opened() is some(found) {
      match_view.show(edit state, found)
    } else {
      list_view.show(edit state, columns)
    }

    state.was_hidden = is_too_small
  })

  if ui.is_pressed(:char('q')) { ui.quit() }
}

// Takes every key, except those that quit.
fn ask_for_room() {
  ui.canvas((edit frame) => frame.put(0, 0, "Needs {fewest_columns} by {fewest_rows}", Style {}))
  ui.intercept_keys(event => event is not :key(:char('q'), :plain) | :key(:char('c'), :ctrl))
}
