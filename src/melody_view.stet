// The panel that shows the melody, and the keys that tap it in.
import extra/term_ui as ui
import extra/tui
import ./app { App }
import ./pitch
import ./styles { bold, dim }
import ./tapping { Mode, Tap, Tapping }

table title(mode: Mode) -> Str {
  :pitches => "Your melody, as pitches (Tab for ups and downs)"
  :shape   => "Your melody, as ups and downs (Tab for pitches)"
}

table help(mode: Mode) -> Str {
  :pitches => "a-g note, then: # sharp   - flat   ' octave up   , octave down"
  :shape   => "The star is the first note. For each after it: u up   d down   s same"
}

pub fn show(tapped: Tapping) {
  ui.panel(title(tapped.mode), padding: (1, 0), () => {
    // A long melody scrolls, so that its newest note is in view.
    text = tapped.labels().map(label => "{label} ").join("") + "_"
    ui.with_size(height: :fixed(1), (columns, _) => {
      ui.label(text, style: bold, first_column: max(text.char_count() - columns, 0))
    })

    ui.label(help(tapped.mode), style: dim)
  })
}

pub fn take_taps(edit state: App) {
  ui.on_event(event => {
    :key(key, :plain) = event else return false
    state.tap(tap_for(state.tapping.mode, key) else return false)
    true
  })
}

fn tap_for(mode: Mode, key: tui.Key) -> Tap? {
  match key {
    :char(char) => if mode is :pitches { pitch_tap(char) } else { shape_tap(char) }
    :tab => :switch_mode
    :backspace => :undo
    :escape => :clear
    else => none
  }
}

fn pitch_tap(char: Char) -> Tap? {
  match char {
    '#' | '+' => :sharpen
    '-' => :flatten
    '\'' => :octave_up
    ',' => :octave_down
    else => :letter(try pitch.parse_letter(char))
  }
}

fn shape_tap(char: Char) -> Tap? {
  match char.lower_ascii() {
    'u' => :direction(:up)
    'd' => :direction(:down)
    's' => :direction(:same)
    else => none
  }
}
