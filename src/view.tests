// A Session runs the view with no terminal.
import ./helpers

const backspace = "\x7f"
const escape = "\x1b"
const down = "\x1b[B"
const right = "\x1b[C"
const left = "\x1b[D"

// These keys tap the theme, D4 G4 A4 Bb4 A4 F4 G4 D4 C4 D4.
const theme = "dgab-afgdcd"

fn new_app() -> App {
  library = helpers.library_of([
    "title: Vow\nCello: G2 | D3\nHorn @17: G3 | C4 D4 Eb4~ | Eb4 D4 Bb3 | C4 G3 F3 | G3",
    "title: Ambush\nOboe: F5 E5 | C4 F4 G4 A4 | G4 F4 | C4 Db4 Bb3 C4 | G4 A4",
    "title: Shop\nFlute: C5 F5 E5 C5 | B5 B5 C4",
  ])
  App.new(library, [])
}

fn frame_after(keys: Str, size: (Int, Int) = (80, 24)) -> tui.Frame {
  var state = new_app(), session = ui.Session.new(size)
  session.send_keys(keys)
  session.render((edit provider) => with ui.View = edit provider { show(edit state) })
}

// Returns the text on the screen after these keys are typed, with each run of spaces as one.
fn screen_after(keys: Str) -> Text {
  frame_after(keys).text().lines().map(line => line.words().list().join(" ")).join("\n")
}

test "letters are notes, and other keys change the last one" {
  expect screen_after("cg'f#b-,A").contains("C4 G4 F#4 Bb3 A3 ")
}

test "Backspace takes a note back, and Escape starts again" {
  expect screen_after("cde{backspace}f").contains("C4 D4 F4 ")
  expect screen_after("cde{escape}") == screen_after("")
}

test "keys that change the last note do nothing before the first" {
  expect screen_after("#-',{backspace}") == screen_after("")
}

test "the newest note of a long melody is in view" {
  expect screen_after("c".repeat(40) + "e").contains("C4 E4 _")
}

test "the list starts with every cue, and narrows as notes are tapped" {
  expect screen_after("").contains("3 cues") and screen_after("").contains("Vow Cello, Horn")
  expect screen_after("dg").contains("3 of 3 cues: 3 exact, 0 approximate")
  expect screen_after("dga").contains("3 of 3 cues: 2 exact, 1 approximate")
  expect screen_after(theme).contains("2 of 3 cues: 1 exact, 1 approximate")
  expect screen_after("{theme}cccc").contains("No cue fits")
}

test "a row has the match's marks, instrument, bar and key" {
  expect screen_after(theme).contains("""
    │ Vow exact ●●●●●●●●●● Horn 17 down a 5th │
    │ Ambush 3 slips ●●●×●?●●+●● Oboe 2 down a tone │
    """)
}

test "a new note selects the best match again" {
  expect ui.highlighted_text(frame_after("{theme}{down}")).contains("Ambush")
  expect ui.highlighted_text(frame_after("{theme}{down}{backspace}")).contains("Vow")
}

test "after Tab, u, d and s tap ups and downs" {
  expect screen_after("\tuSdca{backspace}d").contains("* ↑ = ↓ _")
  expect screen_after("\tuuudduddu").contains("│ Vow exact ●●●●●●●●●● Horn 17 starts on G3 │")
}

test "ups and downs start from the pitches, and switching back loses neither" {
  expect screen_after("ceed\t").contains("* ↑ = ↓ _")
  expect screen_after("ceed\tu\t").contains("C4 E4 E4 D4 _")
  expect screen_after("ceed\tu\t\t").contains("* ↑ = ↓ ↑ _")
  expect screen_after("ceed\tu{escape}") == screen_after("\t")
}

test "Left and Right forgive less and more" {
  expect screen_after("{theme}{left}{left}").contains("1 of 3 cues")
  expect screen_after("{theme}{left}{left}").contains("Forgiving nothing")
  expect screen_after("{theme}{left}{left}{right}") == screen_after(theme)
  expect screen_after("{theme}cccc{right}{right}").contains("Vow 4 slips")
}
