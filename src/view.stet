// The main screen, and what each key does there.
import extra/term_ui as ui
import extra/tui { Style }
import ./app { App }
import ./pitch
import ./tapping { Tap }

// This runs again after every key, so change the state only inside a handler.
pub fn show(edit state: App) {
  ui.panel("Your melody", padding: (1, 0), () => {
    ui.label(state.tapping.labels().join(" "), style: Style { bold: true })
    ui.label("a-g note   # sharp   - flat   ' octave up   , octave down", style: Style {
      dim: true,
    })
  })

  ui.label(state.library.cues.size.with_noun("cue", "cues"))
  ui.spacer()
  if state.problems.first() is some(problem) {
    count = state.problems.size.with_noun("file wasn't", "files weren't")
    ui.label("{count} loaded: {problem}", style: Style { color: :red })
  }

  ui.on_event(event => {
    :key(key, :plain) = event else return false
    state.tap(tap_for(key) else return false)
    true
  })

  if ui.is_pressed(:char('q'), help: "quit") { ui.quit() }
  ui.key_help()
}

fn tap_for(key: tui.Key) -> Tap? {
  match key {
    :char('#' | '+') => :sharpen
    :char('-') => :flatten
    :char('\'') => :octave_up
    :char(',') => :octave_down
    :char(char) => :letter(try pitch.parse_letter(char))
    :backspace => :undo
    :escape => :clear
    else => none
  }
}
