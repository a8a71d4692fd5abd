// Types into the built program, PROGRAM, on a terminal of its own, and checks what it draws.
// The library is a large one: 500 cues, with two million notes in all.
import exec
import io
import net
import random
import settings
import tasks
import extra/tui

// Plays the program's output on `screen`, which is a terminal emulator, until that shows `text`.
fn wait_for(terminal: net.Conn, edit screen: tui.Pane, text: Str) {
  while not screen.frame(0).text().contains(text) {
    output = tasks.limit_waits(10s, () => terminal.next()) catch _ { none }
    _ = screen.push(output else panic("it didn't show {text}, but {screen.frame(0).text()}"))
  }
}

// Every part wanders over the white keys, and one of them then quotes the theme. Half of the cues
// are in short phrases.
fn write_library() {
  var rng = random.new(1)
  io.make_folders("cues")
  for cue in 0..500 {
    var text = ""
    for part in 0..8 {
      text.add("Part {part}:")
      for bar in 0..125 {
        if cue % 2 == 0 and bar % 2 == 0 { text.add(" r | r | r |") }
        for _ in 0..4 {
          text.add(" {Char("CDEFGAB"[rng.below(7)])}{4 + rng.below(2)}")
        }

        text.add(" |")
      }

      text.add("\n")
    }

    if cue == 321 {
      text.add("Part 5: C#3 | F#3~ F#3 G#3 A3 | G#3 E3 F#3 | C#3 B2 C#3\n")
    }

    io.save("cues/cue {cue}.notes", text, durable: false)
  }
}

fn main() {
  write_library()
  program = settings.program("PROGRAM") else panic("PROGRAM isn't set")
  options = exec.Start {
    input: :terminal,
    output: :terminal,
    rows: 24,
    columns: 80,
    input_permit: exec.any_input(),
  }

  :started(child) = exec.start("{program} cues", options) else panic("it didn't start")
  terminal = Exec.stream(child, :input) else panic("it has no terminal")
  var screen = tui.Pane.new(80, 24, 0)
  wait_for(terminal, edit screen, "500 cues")
  terminal.add("dgab-afgdcd".bytes)
  wait_for(terminal, edit screen, "G4 D4 C4 D4 _")
  wait_for(terminal, edit screen, "of 500 cues: 1 exact")
  terminal.add("\r".bytes)
  wait_for(terminal, edit screen, "cue 321 (match 1 of")
  wait_for(terminal, edit screen, "Part 5, bars 126-129: down a semitone and an octave")
  terminal.add("q".bytes)

  // Read to the end, since it can't end while the terminal's buffer is full.
  while tasks.limit_waits(10s, () => terminal.next()) is not none {}
  if not exec.wait_for_end(child) is :exited(0) { panic("it didn't end cleanly") }
}
