// find-that-tune PATH...
//
// Narrows a library of cues from a few remembered notes.
import cli
import io
import screen_io { ScreenIo }
import system
import terminal
import extra/term_ui as ui
import ./app { App }
import ./library { Library }
import ./loading
import ./view

// Finds the cues that quote a melody.
data Options {
  paths: Paths,  // a note list, a MIDI file, or a folder of .notes, .mid and .midi files
}

type Paths = List<cli.File> where it.size > 0

Options is cli.Cli { paths as "PATH" }

// How long the program has to finish after a signal such as SIGTERM.
const time_to_stop = 5s

// Takes over the terminal, runs the view until it ends, and then puts the terminal back.
fn run_on_screen(take app: App) -> ui.Ending {
  var state = view.State.new(app)
  (ending, received) = terminal.full_screen(time_to_stop, screen => with ScreenIo = screen.io() {
    ui.run(edit state, (edit draft, edit provider) => with ui.View = edit provider {
      view.show(edit draft)
    })
  })

  // If a signal stopped the program, it exits by that signal once main has returned.
  if received is some(signal) { Signals.exit_with_signal(signal) }
  ending
}

fn main() -> u8 {
  options = cli.read<Options>("find-that-tune") catch e { return cli.report(e) }
  loaded = loading.load(options.paths)

  // These are still on the terminal when the screen closes.
  for problem in loaded.problems { Log.line("find-that-tune: {system.unquoted_line(problem)}") }
  if loaded.cues.is_empty() { return io.report(1, "find-that-tune: no cue was loaded") }

  app = App.new(Library.new(loaded.cues), loaded.problems)
  ending = run_on_screen(app) catch e {
    return io.report(1, "find-that-tune: can't use the terminal: {e}")
  }

  match ending {
    :quit => if loaded.problems.is_empty() { 0 } else { 1 }
    :interrupted => 130  // as a shell reports Ctrl-C
  }
}
