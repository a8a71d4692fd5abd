// What both screens keep of a title or a path that's too long for its place.
import extra/term_ui as ui
import extra/tui
import ./apps
import ./helpers { dawn }
import ./key_codes { down, keys_of }
import ./screens { Rows, Width, Window, screen_after }

test "the list's screen has the chosen cue's whole title" {
  (intro, repeat) = ("MUS_Ch03_Forest_Battle_Intro", "MUS_Ch03_Forest_Battle_Loop")
  files = [intro, repeat].map(title => "{title}.notes")
  problems: List<Text> = List.filled(each(0, 1), "a.mid: it's damaged")
  var window = Window.new(apps.of_files(files.map(file => (file[..], dawn)), problems))
  size = each((80, 24), (50, 12))
  first = window.after("cdefg", size)
  expect first.text().contains(intro) and not first.text().contains(repeat)
  expect ui.highlighted_text(first).contains("exact")
  second = window.after(down, size)
  expect second.text().contains(repeat) and not second.text().contains(intro)
  expect ui.highlighted_text(second).contains("exact")
}

test "an opened match keeps the end of a long path" {
  exports = "Projects/Lantern/Audio/Music/Chapter_03/Forest/Exports"
  files = ["approved", "rejected"].map(folder => "{exports}/{folder}/Chase.mid")
  notes = "title: Chase\n{dawn}"
  state = apps.of_files(files.map(file => (file[..], notes[..])))
  (keys, folder) = each(("", "approved"), (down, "rejected"))
  row = screen_after("cdefg\r{keys}", each((80, 24), (50, 12)), state).lines()[2]
  expect row.starts_with("│ Passage 1 of 1: exact …") and row.ends_with("/{folder}/Chase.mid │")
}

// Each of these takes another number of columns than of bytes, or of characters.
table Piece | text: Str  | drawn: Str | columns: Int {
  word      | "Battle_"  | "Battle_"  | 7
  accented  | "é"        | "é"        | 1
  combining | "e\u{301}" | "e\u{301}" | 1
  wide      | "森の戦い" | "森の戦い" | 8
  control   | "\x07"     | "?"        | 1
}

data Name { pieces: List<Piece> }

fn Name.text(self) -> Text { "<{@pieces.map(piece => piece.text).join("")}>" }

// A name that fits is whole. Otherwise it fills the room, give or take half of a wide letter, and
// all that it loses is at one ellipsis. Returns what's before that.
fn Name.expect_shown(self, shown: Str, room: Int) -> Text? {
  whole = "<{@pieces.map(piece => piece.drawn).join("")}>"
  if 2 + @pieces.sum(piece => piece.columns) <= room {
    expect shown == whole
    return none
  }

  (start, some(rest)) = shown.cut_text("…") else panic("{shown} has no ellipsis")
  expect whole.starts_with(start) and whole.ends_with(rest) and not rest.starts_with("\u{301}")
  expect room - 1 <= tui.display_width(shown) <= room and tui.display_width(rest) >= room / 3
  start
}

test "any chosen title is shown whole, or else loses only its middle" (
  first: Name,
  others: List<Name>,
  keys: List<u8>,
  width: Width,
  rows: Rows,
) {
  titles = [first] + others.first_items(5)
  var window = Window.new(apps.of_titles(titles.map(title => title.text())))
  frame = window.after("{each("", "cd")}{keys_of(keys)}", (width, 11 + rows))
  if window.state.app.opened() is not none { return }
  chosen = window.state.app.rows.get(window.state.app.selected) else return
  title = titles.first_where(each => each.text() == window.state.app.library.cues[chosen.cue].title)
    else panic("it's one of the titles")

  shown = frame.text().lines()[frame.rows - 3].trim_end()
  if title.expect_shown(shown, width) is some(start) {
    expect tui.display_width(start) >= width / 3
  }

  expect not ui.highlighted_text(frame).is_blank()
}

test "any path in an opened match is shown whole, or else loses only its beginning" (
  path: Name,
  width: Width,
) {
  row = screen_after("cdefg\r", (width, 12), apps.of_titles([path.text()], path.text())).lines()[2]
  shown = row.trim_prefix("│ Passage 1 of 1: exact ").trim_suffix(" │")
  start = path.expect_shown(shown, width - "| Passage 1 of 1: exact   |".size)
  expect start is none or start == ""
}
