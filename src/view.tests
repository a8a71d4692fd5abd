import ./apps { long_keys, theme }
import ./key_codes {
  backspace, ctrl_c, down, end, escape, home, keys_of, left, page_down, right, up, wheel_down,
}
import ./screens { Rows, Width, Window, chosen_title, frame_after, screen_after, titles }

test "no keys make it panic, on a screen of any size" (choices: List<u8>, columns: u8, rows: u8) {
  all_keys =
    "abcdefg#-',udsnp \t\r\r".chars.map(char => "{char}") + [up, down, left, right, backspace]
  keys = choices.first_items(30).map(choice => all_keys[choice % all_keys.size]).join("")
  (width, height) = each((Int(columns), rows % 40), (Int(columns) + 50, rows % 40 + 12))
  expect frame_after("{keys}\r", (width, height)).columns == width
}

test "a terminal that's too small says so, and takes no notes until it's enlarged" {
  var window = Window.new(apps.demo())
  _ = window.after("cdefg", (80, 24))
  small = each((49, 24), (80, 11))
  expect window.after("", small).text().trim() == "Needs 50 by 12"
  expect window.after("a", small).text().trim() == "Needs 50 by 12"
  screen = window.after("", (50, 12)).text()
  expect screen.contains("│ C4 D4 E4 F4 G4 _ ") and screen.contains("of 12 cues")
}

test "q and Ctrl-C still quit on a terminal that's too small" {
  var window = Window.new(apps.three_cues())
  _ = window.after(each("", "{theme}\r"), (80, 24))
  _ = window.after(each("q", ctrl_c), (each(1, 49), each(1, 24)))
  expect window.session.has_quit()
}

type Columns = Int where 1 <= it <= 100

test "a terminal of any size shows a row's title, bar and every slip, or else just what it needs" (
  columns: Columns,
  rows: Rows,
  bar: u32,
) {
  frame = frame_after("{right}{long_keys}", (columns, rows), apps.of_long_tune(each(1, 40), bar))
  if columns < 50 or rows < 12 {
    expect frame.text().trim() == "Needs 50 by 12".first_bytes(columns).trim()
  } else {
    row = ui.highlighted_text(frame)
    expect row.contains("Z0") and row.count("×") == 4 and row.contains(" {bar} ")
  }
}

test "enlarging the terminal brings the screen back as it was, whatever was pressed meanwhile" (
  before: List<u8>,
  meanwhile: List<u8>,
  columns: Columns,
  rows: Rows,
) {
  var window = Window.new(apps.of_long_tune(cues: 60))
  frame = window.after("{each("", "cd")}{keys_of(before)}", (80, 24))
  small = if columns < 50 { (columns, rows) } else { (columns, 1 + rows % 11) }
  _ = window.after("", small)
  _ = window.after("{keys_of(meanwhile)}{escape}", small)
  enlarged = window.after("", (80, 24))
  expect enlarged.text() == frame.text()
  expect ui.highlighted_text(enlarged) == ui.highlighted_text(frame)
}

test "a list that was scrolled is in the same place when the terminal is enlarged" {
  var window = Window.new(apps.of_long_tune(cues: 60))
  keys = each("{down}{page_down}{up}", "{down.repeat(40)}{up.repeat(5)}", wheel_down.repeat(9))
  frame = window.after("{each("", "cd")}{keys}", (80, 24))
  _ = window.after("", each((1, 1), (49, 40), (80, 11)))
  expect window.after("", (80, 24)).text() == frame.text()
}

test "the chosen cue is in view when the terminal is enlarged to less than it was" {
  var window = Window.new(apps.of_long_tune(cues: 60))
  _ = window.after("cd{down.repeat(40)}", (80, 24))
  _ = window.after("", (80, 11))
  expect ui.highlighted_text(window.after("", (80, 12))).contains("Z40 ")
}
