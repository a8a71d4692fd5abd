// Fits a name into so many columns without losing its end, which is often what tells it from
// others.
import unicode
import extra/tui

pub fn at_start(name: Str, room: Size) -> Text {
  if tui.display_width(name) <= room { name } else { "…{end_of(name, room - 1)}" }
}

pub fn in_middle(name: Str, room: Size) -> Text {
  if tui.display_width(name) <= room { return name }
  start = tui.truncate(name, room.ceil_div(2))
  start + end_of(name, room - tui.display_width(start))
}

// Returns as much of the end as fits. It's measured as the screen draws it, since
// `unicode.truncate_start` gives control characters no width. A tab counts at its widest.
fn end_of(name: Str, room: Int) -> Str {
  var from = name.size, width = 0
  while from > 0 {
    before = unicode.grapheme_start(name, from - 1)
    width += tui.display_width(name[before..from])
    if width > room { break }
    from = before
  }

  name[from..]
}
