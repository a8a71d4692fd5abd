// Runs the view with no terminal, and reads back what it drew.
import extra/term_ui as ui
import extra/tui { Frame }
import ./app { App }
import ./apps
import ./view

// Sizes for generated tests. Every Width is wide enough for the screen.
pub type Width = Int where 50 <= it <= 140
pub type Rows = Int where 1 <= it <= 40

// A terminal that can be resized between keys.
pub data Window { session: ui.Session = ui.Session.new((80, 24)), state: view.State }

pub fn Window.new(take state: App) -> Window { Window { state: view.State.new(state) } }

pub fn Window.after(edit self, keys: Str, size: (Int, Int)) -> Frame {
  @session.resize(size)
  @session.send_keys(keys)
  @session.render((edit provider) => with ui.View = edit provider { view.show(edit @state) })
}

pub fn frame_after(
  keys: Str,
  size: (Int, Int) = (80, 24),
  take state: App = apps.three_cues(),
) -> Frame {
  var window = Window.new(state)
  window.after(keys, size)
}

// Returns the text on the screen after these keys are typed, with each run of spaces as one.
pub fn screen_after(
  keys: Str,
  size: (Int, Int) = (80, 24),
  take state: App = apps.three_cues(),
) -> Text {
  frame_after(keys, size, state)
    .text()
    .lines()
    .map(line => line.words().list().join(" "))
    .join("\n")
}

// Returns the rows between the list's headings and its legend, blank or not, without their borders.
pub fn list_rows(frame: Frame) -> List<Text> {
  screen = frame.text()
  lines = screen.lines()
  headings = lines.find_where(line => line.starts_with("│ Cue ")) else panic("there's no list")
  legend = lines.find_where(line => line.contains("● fits")) else panic("there's no legend")
  lines[headings + 1..legend].map(row => copy row.trim_prefix("│").trim_suffix("│").trim())
}

// Returns the first cell of a row. Two spaces end it, as does the Fit column.
fn title_in(row: Str) -> Text { row.trim().cut_text("  ").0.cut_text(" exact").0 }

// Returns the titles that are in view, each with its star if it has one.
pub fn titles(frame: Frame) -> List<Text> {
  list_rows(frame).filter(row => not row.is_empty()).map(row => title_in(row))
}

pub fn chosen_title(frame: Frame) -> Text { title_in(ui.highlighted_text(frame)) }
