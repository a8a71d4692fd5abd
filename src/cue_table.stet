// The list itself, which has a row for each cue until something is tapped, and then for each match.
import extra/term_ui as ui
import extra/tui { Style }
import ./app { App }
import ./bookmark { Bookmark }
import ./marks
import ./query
import ./search { Match }

// `width` is that of the whole screen.
pub fn show(edit state: App, edit bookmark: Bookmark, width: Size) {
  if state.query() is none {
    cue_list(edit state, edit bookmark)
  } else {
    match_list(edit state, edit bookmark, width)
  }
}

fn cue_list(edit state: App, edit bookmark: Bookmark) {
  columns = [ui.TableColumn { title: "Cue" }, ui.TableColumn { title: "Instruments" }]
  state.select(ui.table_list("cues", columns, state.rows.size, state.selected, (row, column) => {
    cue = state.rows[row].cue
    if column == 0 { return title_cell(state, cue, Style {}) }
    ui.label(state.library.cues[cue].parts.map(each => each.instrument).join(", "))
  }))

  bookmark.keep_place("cues")
}

fn match_list(edit state: App, edit bookmark: Bookmark, width: Size) {
  if state.matches.is_empty() {
    advice = if state.forgiveness is :plenty { "" } else { ", or press → to forgive more" }
    ui.text("No cue fits. Take a note back{advice}.")
    return ui.spacer()
  }

  layout = layout_for(width, state.library.last_bar())
  columns =
    Field.all.map(field => ui.TableColumn { title: field.title, width: width_of(field, layout) })

  state.select(ui.table_list("matches", columns, state.rows.size, state.selected, (row, column) => {
    match_cell(state, state.matches[state.rows[row].rank], Field.all[column])
  }))

  bookmark.keep_place("matches")
}

fn match_cell(state: App, found: Match, field: Field) {
  place = state.passage(found)
  is_exact = found.fit.slips == 0
  match field {
    :cue => title_cell(state, found.cue, Style { bold: is_exact })
    :fit => ui.label(if is_exact { "exact" } else { found.fit.slips.with_noun("slip", "slips") })
    :notes => ui.with_size(height: :fixed(1), (room, _) => {
      ui.styled_text(marks.strip(place.columns, room), wraps: false)
    })
    :instrument => ui.label(place.instrument)
    :bar => ui.label("{place.first_bar}", align: :right)
    :key => ui.label(place.key.short_text())
  }
}

fn title_cell(state: App, cue: Size, style: Style) {
  title = state.library.cues[cue].title
  if not state.pins.has(cue) { return ui.label(title, style) }

  // In the narrowest cells, a title's ellipsis would be drawn over the star or its space.
  ui.component("pinned title", () => ui.with_size(height: :fixed(1), (room, _) => {
    ui.label(if room > "* ".size { "* {title}" } else { "*" }, style)
  }))
}

table Field  | title: Str {
  cue        | "Cue"
  fit        | "Fit"
  notes      | "Notes"
  instrument | "Instrument"
  bar        | "Bar"
  key        | "Key"
}

// These hold "4 slips" and "down a minor 3rd".
const fit_width = 7
const key_width = 16

// The title, the marks and the instrument share the room that the other columns leave.
const title_share = 5
const marks_share = 4
const instrument_share = 3

// The panel's border and padding on each side, a space between columns, and one for the scroll bar.
const spacing = 2 * 2 + (Field.all.size - 1) + 1

type Layout =
  | usual
  // The marks' share wouldn't hold every slip, so they get a cell for each.
  | narrow
  // The title's share of what's left would hold only an ellipsis, so it gets a larger one.
  | narrowest

table width_of(field: Field, layout: Layout) -> ui.Length {
  :cue        | :usual or :narrow     => :weighted(title_share)
  :cue        | :narrowest            => :weighted(title_share + 1)
  :fit        | _                     => :fixed(fit_width)
  :notes      | :usual                => :weighted(marks_share)
  :notes      | :narrow or :narrowest => :fixed(query.most_slips)
  :instrument | _                     => :weighted(instrument_share)
  :bar        | _                     => :fit
  :key        | _                     => :fixed(key_width)
}

// Works out the shares as `ui.table_list` will, which rounds each column's right edge down.
fn layout_for(screen_width: Size, last_bar: Int) -> Layout {
  room = screen_width - spacing - fit_width - key_width - "{last_bar}".size
  shares = title_share + marks_share + instrument_share
  marks_width = room * (title_share + marks_share) / shares - room * title_share / shares
  if marks_width >= query.most_slips { return :usual }

  title_width = (room - query.most_slips) * title_share / (title_share + instrument_share)
  if title_width > 1 { :narrow } else { :narrowest }
}
