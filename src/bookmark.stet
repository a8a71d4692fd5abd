// A list forgets how far it was scrolled while the terminal is too small to draw it. A Bookmark
// puts it back.
import extra/term_ui as ui

// `top_row` is the list's first row in view, from when it was last drawn.
pub type Bookmark { top_row: Size = 0, was_hidden: Bool = false }

pub fn Bookmark.new() -> Bookmark { Bookmark {} }

// Call this just after the list with this name is drawn.
pub fn Bookmark.keep_place(edit self, list: Str) {
  if @was_hidden { ui.scroll_to(list, @top_row) } else { @top_row = ui.visible_items(list).0 }
}

// Call this at the end of every pass, whichever screen it drew.
pub fn Bookmark.end_pass(edit self, is_too_small: Bool) { @was_hidden = is_too_small }
