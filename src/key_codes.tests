// What a terminal sends for the keys that aren't characters, and for the mouse.
pub const backspace = "\x7f"
pub const escape = "\x1b"
pub const ctrl_c = "\x03"
pub const up = "\x1b[A"
pub const down = "\x1b[B"
pub const right = "\x1b[C"
pub const left = "\x1b[D"
pub const home = "\x1b[H"
pub const end = "\x1b[F"
pub const page_down = "\x1b[6~"
pub const wheel_down = "\x1b[<65;5;8M"
pub const click = "\x1b[<0;5;9M\x1b[<0;5;9m"

// Turns generated numbers into a few keys, for either screen.
pub fn keys_of(choices: [u8]) -> Text {
  all_keys = "a#nu \t\r".chars.map(char => "{char}")
    + [backspace, left, right, up, up, down, page_down, wheel_down, click]
  choices.first_items(12).map(choice => all_keys[choice % all_keys.size]).join("")
}
