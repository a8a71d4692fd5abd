// The screen of an opened match, which draws both melodies together.
import unicode
import extra/term_ui as ui
import extra/tui { Frame, Run, Style }
import ./app { App }
import ./chart { Slot, Window }
import ./ellipsis
import ./marks
import ./passage { Passage }
import ./search { Match }
import ./styles { bold, dim }

const cue_style = Style { color: :cyan }

// The columns at the left for the names of the rows, and those that a note such as F##4 needs.
const margin = 5
const narrowest_slot = 5
const widest_slot = 8
const context_notes = 2

// How many columns an instrument's name keeps, before the key is shortened for it.
const shortest_name = 12

// The bar numbers are above the pitches. Below are a blank, each melody's names and the marks.
const rows_above = 1
const rows_below = 4

// How many of the opened match's notes have been scrolled off to the left. It's none until the
// composer scrolls, and again once they leave that passage.
pub type Scroll = Size?

pub fn show(edit state: App, edit scroll: Scroll, found: Match) {
  library = copy state.library
  music = library.cues[found.cue]
  place = state.passage(found)
  title = "{music.title} (match {state.selected + 1} of {state.matches.size})"
  ui.panel(title, height: :fill, padding: (1, 0), () => {
    ui.with_size(height: :fixed(1), (width, _) => heading(place, width))
    ui.row(gap: 2, () => {
      ui.label("Passage {state.place + 1} of {state.places.size}: {place.slips_text()}")
      ui.with_size(height: :fixed(1), (room, _) => {
        ui.label(ellipsis.at_start(music.file, room), style: dim, align: :right)
      })
    })

    ui.with_size((width, _) => scrolling_chart(state, edit scroll, found, width))
    ui.row(() => {
      ui.label("━━ the cue  ", style: cue_style)
      ui.styled_text(marks.legend(), wraps: false)
    })
  })

  if ui.is_pressed(:up) { open_row(edit state, edit scroll, state.selected - 1) }
  if ui.is_pressed(:down) { open_row(edit state, edit scroll, state.selected + 1) }
  if ui.is_pressed(:char('n')) { move_place(edit state, edit scroll, 1) }
  if ui.is_pressed(:char('p')) { move_place(edit state, edit scroll, -1) }
  if ui.is_pressed(:escape) or ui.is_pressed(:enter) {
    state.close()
    scroll = none
  }

  ui.label("Esc back  ↑↓ other cues  n p other passages  ←→ scroll  q quit", style: dim)
}

// Beyond either end of the list, the match stays as it is.
fn open_row(edit state: App, edit scroll: Scroll, row: Int) {
  if row < 0 or row >= state.rows.size { return }
  state.open(row)
  scroll = none
}

fn move_place(edit state: App, edit scroll: Scroll, steps: Int) {
  state.move_place(steps)
  scroll = none
}

// The bars and the key are never cut off. The instrument's name gives way first, down to a few
// letters, and then the key is named as it is in the list.
fn heading(place: Passage, width: Size) {
  bars = ", {place.bars_text()}: "
  name_width = min(unicode.display_width(place.instrument), shortest_name)
  has_room = name_width + bars.size + place.key.text().size <= width
  rest = bars + if has_room { place.key.text() } else { place.key.short_text() }
  ui.row(() => {
    ui.label(place.instrument, style: bold, width: :at_most(max(width - rest.size, 0)))
    ui.label(rest, style: bold)
  })
}

fn scrolling_chart(state: App, edit scroll: Scroll, found: Match, width: Size) {
  place = state.passage(found)
  played = state.library.cues[found.cue].parts[found.part]
  needed = width_needed(chart.slots(place, played, state.tapping, context_notes))
  room = max((width - margin) / needed, 1)
  context = ((room - place.columns.size) / 2).clamp(0, context_notes)
  slots = chart.slots(place, played, state.tapping, context)

  window = chart.window(slots, room, scroll)
  if window.first > 0 and ui.is_pressed(:left) { scroll = window.first - 1 }
  if window.end < slots.size and ui.is_pressed(:right) { scroll = window.first + 1 }
  ui.canvas((edit frame) => draw_chart(edit frame, slots, window))
}

// A slot needs room for a note's name, and for a bar line with its number.
fn width_needed(slots: [Slot]) -> Int {
  last = slots.filter_map(slot => slot.note).last() else panic("a passage has a note")
  max(narrowest_slot, 1 + "{last.bar}".size)
}

// Draws the slots that are in the window. All of them decide the rows, so scrolling moves none.
fn draw_chart(edit frame: Frame, slots: [Slot], window: Window) {
  shown = slots[window.first..window.end]
  rows = chart.rows(slots, max(frame.rows - rows_above - rows_below, 1))
  height = (rows.values().max() else panic("a passage has a note")) + 1
  width = max(min((frame.columns - margin) / shown.size, widest_slot), width_needed(slots))
  top = max((frame.rows - rows_above - height - rows_below) / 2, 0)
  grid = Grid { rows, top, names_row: top + rows_above + height + 1, width }

  grid.draw_guides(edit frame, slots, width * shown.size)
  var bar: Int? = none
  for at, slot in shown {
    column = margin + at * width
    if slot.note is some(note) and bar != note.bar {
      grid.draw_bar(edit frame, column, note.bar, has_line: bar is not none)
      bar = note.bar
    }

    grid.draw_slot(edit frame, column + 1, slot)
  }

  draw_more(edit frame, grid.names_row - 1, window, slots.size)
}

// Says how many slots are out of view on each side, with the marks of any slips among them.
fn draw_more(edit frame: Frame, row: Int, window: Window, slot_count: Size) {
  if window.first > 0 {
    more = Run { text: "◀ {window.first} more ", style: bold }
    frame.put_row(0, row, [more] + window.slips_before.map(marks.run_of))
  }

  if window.end < slot_count {
    more = Run { text: " {slot_count - window.end} more ▶", style: bold }
    runs = window.slips_after.map(marks.run_of) + [more]
    frame.put_row(frame.columns - tui.row_width(runs), row, runs)
  }
}

// `top` is the row of the bar numbers, and `width` is that of a slot.
data Grid { rows: Map<chart.Level, Int>, top: Int, names_row: Int, width: Int }

fn Grid.row_of(self, level: chart.Level) -> Int {
  @top + rows_above + (@rows.get(level) else panic("every level in use has a row"))
}

fn Grid.draw_guides(self, edit frame: Frame, slots: [Slot], length: Int) {
  frame.put(0, @top, "Bar", dim)
  frame.put(0, @names_row, "Cue", cue_style)
  frame.put(0, @names_row + 1, "You", Style {})
  for note in slots.filter_map(slot => slot.note) {
    level = chart.level_of(note)
    is_shared = @rows.any((other, _) => other != level and @row_of(other) == @row_of(level))
    name = if is_shared { "" } else { "{note.pitch}" }
    frame.put(0, @row_of(level), name.pad_end(margin) + "┈".repeat(length), dim)
  }
}

fn Grid.draw_bar(self, edit frame: Frame, column: Int, bar: Int, has_line: Bool) {
  frame.put(column + 1, @top, "{bar}", bold)
  if has_line {
    for row in @top..@names_row - 1 { frame.put(column, row, "│", dim) }
  }
}

fn Grid.draw_slot(self, edit frame: Frame, column: Int, slot: Slot) {
  middle = column + (@width - 2) / 2
  if slot.note is some(note) {
    style = if slot.mark is none { dim } else { cue_style }
    frame.put(column, @row_of(chart.level_of(note)), "━".repeat(@width - 1), style)
    put_centered(edit frame, middle, @names_row, "{note.pitch}", style)
  }

  mark = slot.mark else return
  level = slot.tap?.level else chart.level_of(slot.note else panic("an ornament is a note"))
  frame.put(middle, @row_of(level), marks.symbol(mark), marks.style(mark))
  frame.put(middle, @names_row + 2, marks.symbol(mark), marks.style(mark))
  if slot.tap is some(tap) {
    put_centered(edit frame, middle, @names_row + 1, tap.label, marks.style(mark))
  }
}

fn put_centered(edit frame: Frame, middle: Int, row: Int, text: Str, style: Style) {
  frame.put(middle - (text.char_count() - 1) / 2, row, text, style)
}
