// The list itself, which has a row for each cue until something is tapped, and then for each match.
import extra/term_ui as ui
import extra/tui { Style }
import ./app { App }
import ./marks
import ./query
import ./search { Match }

// `width` is that of the whole screen.
pub fn show(edit state: App, width: Size) {
  if state.query() is none { cue_list(edit state) } else { match_list(edit state, width) }
}

fn cue_list(edit state: App) {
  columns = [ui.TableColumn { title: "Cue" }, ui.TableColumn { title: "Instruments" }]
  state.select(ui.table_list("cues", columns, state.rows.size, state.selected, (row, column) => {
    cue = state.rows[row].cue
    if column == 0 { return title_cell(state, cue, Style {}) }
    ui.label(state.library.cues[cue].parts.map(each => each.instrument).join(", "))
  }))

  keep_place(edit state, "cues")
}

fn match_list(edit state: App, width: Size) {
  if state.matches.is_empty() {
    advice = if state.forgiveness is :plenty { "" } else { ", or press → to forgive more" }
    ui.text("No cue fits. Take a note back{advice}.")
    return ui.spacer()
  }

  room_beside_bar = width - "{state.library.last_bar()}".size
  columns = Field.all.map(field => ui.TableColumn {
    title: field.title,
    width: width_of(field, room_beside_bar),
  })

  state.select(ui.table_list("matches", columns, state.rows.size, state.selected, (row, column) => {
    match_cell(state, state.matches[state.rows[row].rank], Field.all[column])
  }))

  keep_place(edit state, "matches")
}

fn match_cell(state: App, found: Match, field: Field) {
  place = state.passage(found)
  is_exact = found.fit.slips == 0
  match field {
    :cue => title_cell(state, found.cue, Style { bold: is_exact })
    :fit => ui.label(if is_exact { "exact" } else { found.fit.slips.with_noun("slip", "slips") })
    :notes => ui.with_size(height: :fixed(1), (room, _) => {
      ui.styled_text(marks.strip(place.columns, room), wraps: false)
    })
    :instrument => ui.label(place.instrument)
    :bar => ui.label("{place.first_bar}", align: :right)
    :key => ui.label(place.key.short_text())
  }
}

fn title_cell(state: App, cue: Size, style: Style) {
  title = state.library.cues[cue].title
  if not state.pins.has(cue) { return ui.label(title, style) }

  // In the narrowest cells, a title's ellipsis would be drawn over the star or its space.
  ui.component("pinned title", () => ui.with_size(height: :fixed(1), (room, _) => {
    ui.label(if room > "* ".size { "* {title}" } else { "*" }, style)
  }))
}

// A list forgets how far it was scrolled while the terminal is too small to draw it.
fn keep_place(edit state: App, list: Str) {
  if state.was_hidden {
    ui.scroll_to(list, state.top_row)
  } else {
    state.top_row = ui.visible_items(list).0
  }
}

table Field  | title: Str   | width: ui.Length {
  cue        | "Cue"        | :weighted(5)
  fit        | "Fit"        | :fixed(7)
  notes      | "Notes"      | :weighted(4)
  instrument | "Instrument" | :weighted(3)
  bar        | "Bar"        | :fit
  key        | "Key"        | :fixed(16)
}

// The marks have a share of what the other columns leave. Beside a bar number, it takes a screen
// that's this much wider for that share to hold every slip.
const width_beside_bar = 44

// With less than this beside a bar number, the title's usual share would hold only an ellipsis.
const width_for_title = 41

fn width_of(field: Field, room_beside_bar: Int) -> ui.Length {
  match field {
    :notes if room_beside_bar < width_beside_bar => :fixed(query.most_slips)
    :cue if room_beside_bar < width_for_title => :weighted(6)
    else => field.width
  }
}
