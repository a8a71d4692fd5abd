// A Session runs the view with no terminal.
import ./library { Library }

const backspace = "\x7f"
const escape = "\x1b"

// Returns the text on the screen after these keys are typed.
fn screen_after(keys: Str) -> Text {
  var state = App.new(Library.new([]), []), session = ui.Session.new((80, 24))
  session.send_keys(keys)
  frame = session.render((edit provider) => with ui.View = edit provider { show(edit state) })
  frame.text()
}

test "letters are notes, and other keys change the last one" {
  expect screen_after("cg'f#b-,A").contains("C4 G4 F#4 Bb3 A3 ")
}

test "Backspace takes a note back, and Escape starts again" {
  expect screen_after("cde{backspace}f").contains("C4 D4 F4 ")
  expect screen_after("cde{escape}") == screen_after("")
}

test "keys that change the last note do nothing before the first" {
  expect screen_after("#-',{backspace}") == screen_after("")
}
