// The main screen, which has the melody above the list.
import extra/term_ui as ui
import extra/tui { Style }
import ./app { App }
import ./bookmark { Bookmark }
import ./cue_table
import ./ellipsis
import ./marks
import ./melody_view
import ./query { Forgiveness }
import ./styles { bold, dim }

const list_keys = "↑↓ choose  Enter open  Space pin  ←→ forgive  Backspace undo  Esc clear  q quit"

pub fn show(edit state: App, edit bookmark: Bookmark, width: Size) {
  melody_view.show(state.tapping)
  ui.panel(list_title(state), height: :fill, padding: (1, 0), () => {
    cue_table.show(edit state, edit bookmark, width)
    ui.row(() => {
      ui.with_size(height: :fixed(1), (room, _) => forgiveness_label(state.forgiveness, room))
      ui.styled_text(marks.legend(), wraps: false)
    })
  })

  // A row may have room for only the start of its title.
  chosen = state.rows.get(state.selected)
  title = if chosen is some(row) { state.library.cues[row.cue].title[..] } else { "" }
  ui.label(ellipsis.in_middle(title, width), style: bold)

  if state.problems.first() is some(problem) {
    count = state.problems.size.with_noun("file wasn't", "files weren't")
    ui.label("{count} loaded: {problem}", style: Style { color: :red })
  }

  melody_view.take_taps(edit state)
  if ui.is_pressed(:left) { state.forgive_more(-1) }
  if ui.is_pressed(:right) { state.forgive_more(1) }
  if ui.is_pressed(:enter) { state.open(state.selected) }
  if ui.is_pressed(:char(' ')) { state.toggle_pin() }
  ui.label(list_keys, style: dim)
}

fn list_title(state: App) -> Text {
  cues = state.library.cues.size.with_noun("cue", "cues")
  if state.query() is none { return cues }
  exact = state.matches.count(found => found.fit.slips == 0)
  "{state.matches.size} of {cues}: {exact} exact, {state.matches.size - exact} approximate"
}

// The last of each fits beside the legend on the narrowest screen.
table forgiveness_texts(forgiveness: Forgiveness) -> [Str; 3] {
  :nothing => ["Forgiving nothing", "Forgiving none", "None"]
  :a_few   => ["Forgiving a few slips", "Forgiving a few", "A few"]
  :plenty  => ["Forgiving four slips anywhere", "Forgiving four", "Four"]
}

// Shows the longest text that leaves a space after it.
fn forgiveness_label(forgiveness: Forgiveness, room: Size) {
  [long, short, shortest] = forgiveness_texts(forgiveness)
  ui.label(if long.size < room { long } else if short.size < room { short } else { shortest })
}
