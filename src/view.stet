// The main screen, and what each key does there.
import extra/term_ui as ui
import extra/tui { Style }
import ./app { App }
import ./ellipsis
import ./marks
import ./match_view
import ./melody_view
import ./query { Forgiveness }
import ./search { Match }
import ./styles { bold, dim }

// On a smaller terminal, there's no room for the titles and the marks.
const fewest_columns = 50
const fewest_rows = 12

// This runs again after every key, so act on the state only inside a handler.
pub fn show(edit state: App) {
  ui.with_size((columns, rows) => {
    is_too_small = columns < fewest_columns or rows < fewest_rows
    if is_too_small {
      ask_for_room()
    } else if state.opened() is some(found) {
      match_view.show(edit state, found)
    } else {
      search_screen(edit state, columns)
    }

    state.was_hidden = is_too_small
  })

  if ui.is_pressed(:char('q')) { ui.quit() }
}

// Takes every key, except those that quit.
fn ask_for_room() {
  ui.canvas((edit frame) => frame.put(0, 0, "Needs {fewest_columns} by {fewest_rows}", Style {}))
  ui.intercept_keys(event => event is not :key(:char('q'), :plain) | :key(:char('c'), :ctrl))
}

const list_keys = "↑↓ choose  Enter open  Space pin  ←→ forgive  Backspace undo  Esc clear  q quit"

fn search_screen(edit state: App, width: Size) {
  melody_view.show(state.tapping)
  ui.panel(list_title(state), height: :fill, padding: (1, 0), () => {
    if state.query() is none { cue_list(edit state) } else { match_list(edit state, width) }
    ui.row(() => {
      ui.with_size(height: :fixed(1), (room, _) => forgiveness_label(state.forgiveness, room))
      ui.styled_text(marks.legend(), wraps: false)
    })
  })

  // A row may have room for only the start of its title.
  chosen = state.rows.get(state.selected)
  title = if chosen is some(row) { state.library.cues[row.cue].title[..] } else { "" }
  ui.label(ellipsis.in_middle(title, width), style: bold)

  if state.problems.first() is some(problem) {
    count = state.problems.size.with_noun("file wasn't", "files weren't")
    ui.label("{count} loaded: {problem}", style: Style { color: :red })
  }

  melody_view.take_taps(edit state)
  if ui.is_pressed(:left) { state.forgive_more(-1) }
  if ui.is_pressed(:right) { state.forgive_more(1) }
  if ui.is_pressed(:enter) { state.open(state.selected) }
  if ui.is_pressed(:char(' ')) { state.toggle_pin() }
  ui.label(list_keys, style: dim)
}

// The last of each fits beside the legend on the narrowest screen.
table forgiveness_texts(forgiveness: Forgiveness) -> [Str; 3] {
  :nothing => ["Forgiving nothing", "Forgiving none", "None"]
  :a_few   => ["Forgiving a few slips", "Forgiving a few", "A few"]
  :plenty  => ["Forgiving four slips anywhere", "Forgiving four", "Four"]
}

// Shows the longest text that leaves a space after it.
fn forgiveness_label(forgiveness: Forgiveness, room: Size) {
  [long, short, shortest] = forgiveness_texts(forgiveness)
  ui.label(if long.size < room { long } else if short.size < room { short } else { shortest })
}

fn list_title(state: App) -> Text {
  cues = state.library.cues.size.with_noun("cue", "cues")
  if state.query() is none { return cues }
  exact = state.matches.count(found => found.fit.slips == 0)
  "{state.matches.size} of {cues}: {exact} exact, {state.matches.size - exact} approximate"
}

fn cue_list(edit state: App) {
  columns = [ui.TableColumn { title: "Cue" }, ui.TableColumn { title: "Instruments" }]
  state.select(ui.table_list("cues", columns, state.rows.size, state.selected, (row, column) => {
    cue = state.rows[row].cue
    if column == 0 { return title_cell(state, cue, Style {}) }
    ui.label(state.library.cues[cue].parts.map(each => each.instrument).join(", "))
  }))

  keep_place(edit state, "cues")
}

fn title_cell(state: App, cue: Size, style: Style) {
  title = state.library.cues[cue].title
  if not state.pins.has(cue) { return ui.label(title, style) }

  // In the narrowest cells, a title's ellipsis would be drawn over the star or its space.
  ui.component("pinned title", () => ui.with_size(height: :fixed(1), (room, _) => {
    ui.label(if room > "* ".size { "* {title}" } else { "*" }, style)
  }))
}

// A list forgets how far it was scrolled while the terminal is too small to draw it.
fn keep_place(edit state: App, list: Str) {
  if state.was_hidden {
    ui.scroll_to(list, state.top_row)
  } else {
    state.top_row = ui.visible_items(list).0
  }
}

table Field  | title: Str   | width: ui.Length {
  cue        | "Cue"        | :weighted(5)
  fit        | "Fit"        | :fixed(7)
  notes      | "Notes"      | :weighted(4)
  instrument | "Instrument" | :weighted(3)
  bar        | "Bar"        | :fit
  key        | "Key"        | :fixed(16)
}

// The marks have a share of what the other columns leave. Beside a bar number, it takes a screen
// that's this much wider for that share to hold every slip.
const width_beside_bar = 44

// With less than this beside a bar number, the title's usual share would hold only an ellipsis.
const width_for_title = 41

fn width_of(field: Field, room_beside_bar: Int) -> ui.Length {
  match field {
    :notes if room_beside_bar < width_beside_bar => :fixed(query.most_slips)
    :cue if room_beside_bar < width_for_title => :weighted(6)
    else => field.width
  }
}

fn match_list(edit state: App, width: Size) {
  if state.matches.is_empty() {
    advice = if state.forgiveness is :plenty { "" } else { ", or press → to forgive more" }
    ui.text("No cue fits. Take a note back{advice}.")
    return ui.spacer()
  }

  room_beside_bar = width - "{state.library.last_bar()}".size
  columns = Field.all.map(field => ui.TableColumn {
    title: field.title,
    width: width_of(field, room_beside_bar),
  })

  state.select(ui.table_list("matches", columns, state.rows.size, state.selected, (row, column) => {
    match_cell(state, state.matches[state.rows[row].rank], Field.all[column])
  }))

  keep_place(edit state, "matches")
}

fn match_cell(state: App, found: Match, field: Field) {
  place = state.passage(found)
  is_exact = found.fit.slips == 0
  match field {
    :cue => title_cell(state, found.cue, Style { bold: is_exact })
    :fit => ui.label(if is_exact { "exact" } else { found.fit.slips.with_noun("slip", "slips") })
    :notes => ui.with_size(height: :fixed(1), (room, _) => {
      ui.styled_text(marks.strip(place.columns, room), wraps: false)
    })
    :instrument => ui.label(place.instrument)
    :bar => ui.label("{place.first_bar}", align: :right)
    :key => ui.label(place.key.short_text())
  }
}
