// Types into the built program, PROGRAM, on a terminal of its own, and checks what it draws.
// The library is a large one: 500 cues, with two million notes in all. It's searched as note lists,
// and then as MIDI files.
import exec
import io
import net
import random
import settings
import tasks
import extra/tui

// Plays the program's output on `screen`, which is a terminal emulator, until that shows `text`.
fn wait_for(terminal: net.Conn, edit screen: tui.Pane, text: Str) {
  while not screen.frame(0).text().contains(text) {
    output = tasks.limit_waits(10s, () => terminal.next()) catch _ { none }
    _ = screen.push(output else panic("it didn't show {text}, but {screen.frame(0).text()}"))
  }
}

fn chunk(kind: Str, body: [u8]) -> List<u8> { concat([kind, u32(body.size).be_bytes(), body]) }

// There's one tick to a quarter note, so every wait below takes one byte.
fn midi_file(track_count: u16, tracks: [u8]) -> List<u8> {
  chunk("MThd", concat([[0, 1], track_count.be_bytes(), [0, 1]])) + tracks
}

fn track(events: [u8]) -> List<u8> { chunk("MTrk", concat([events, [0, 0xff, 0x2f, 0]])) }

fn midi_note(number: u8, wait: u8, length: u8) -> [u8; 8] {
  [wait, 0x90, number, 90, length, 0x80, number, 64]
}

const white_keys: [u8; 7] = [0, 2, 4, 5, 7, 9, 11]
const theme = "C#3 | F#3~ F#3 G#3 A3 | G#3 E3 F#3 | C#3 B2 C#3"

// The same notes' numbers and lengths.
const midi_theme: [(u8, u8); 10] = [
  (49, 4),
  (54, 2),
  (56, 1),
  (57, 1),
  (56, 2),
  (52, 1),
  (54, 1),
  (49, 2),
  (47, 1),
  (49, 1),
]

// Every part wanders over the white keys, and one of them then quotes the theme. Half of the cues
// are in short phrases.
fn write_library() {
  var rng = random.new(1)
  io.make_folders("cues")
  io.make_folders("midi")
  for cue in 0..500 {
    var text = "", tracks = List<u8>()
    for part in 0..8 {
      text.add("Part {part}:")
      var events = concat([[0, 0xff, 0x03, 6], "Part {part}"])
      for bar in 0..125 {
        has_rest = cue % 2 == 0 and bar % 2 == 0
        if has_rest { text.add(" r | r | r |") }
        for beat in 0..4 {
          (step, octave) = (rng.below(7), 4 + rng.below(2))
          text.add(" {Char("CDEFGAB"[step])}{octave}")
          wait: u8 = if has_rest and beat == 0 { 12 } else { 0 }
          events.extend(midi_note(u8(12 * (octave + 1)) + white_keys[step], wait, 1))
        }

        text.add(" |")
      }

      if cue == 321 and part == 5 {
        text.add(" {theme}")
        for (number, length) in midi_theme { events.extend(midi_note(number, 0, length)) }
      }

      text.add("\n")
      tracks.append(track(events))
    }

    io.save("cues/cue {cue}.notes", text, durable: false)
    io.save("midi/cue {cue}.mid", midi_file(8, tracks), durable: false)
  }
}

fn repeated(bytes: [u8], count: Size) -> List<u8> {
  var all = List<u8>()
  for _ in 0..count { all.extend(bytes) }
  all
}

// Each of these would take minutes, if its work grew with the square of its size or with its bars.
fn write_odd_files() {
  io.make_folders("odd")
  strike: [u8; 4] = [1, 0x90, 60, 90]
  longest_waits = repeated([0xff, 0xff, 0xff, 0x7f, 0, 0], 100_000)
  tracks = [
    ("never released", repeated(concat([strike, [1, 0x90, 61, 90]]), 200_000)),
    ("released late", repeated(strike, 400_000) + repeated([1, 0x80, 60, 0], 400_000)),
    ("one chord", repeated([0, 0x90, 60, 90], 400_000)),
    ("signatures", repeated(concat([strike, [1, 0xff, 0x58, 4, 3, 10, 24, 8]]), 200_000)),
    ("held for ever", concat([strike, longest_waits, [0, 0x80, 60, 0]])),
    ("all notes off", repeated([0, 0x90, 60, 90, 0, 0xb0, 123, 0], 400_000)),
  ]

  for (name, events) in tracks {
    io.save("odd/{name}.mid", midi_file(1, track(events)), durable: false)
  }

  namesake = track(concat([[0, 0xff, 0x03, 4], "Horn", strike]))
  io.save("odd/namesakes.mid", midi_file(65_535, repeated(namesake, 65_535)), durable: false)
}

// Takes the keys to type at each step, and what the screen should then show.
fn play(folder: Str, steps: [(Str, Str)]) {
  program = settings.program("PROGRAM") else panic("PROGRAM isn't set")
  options = exec.Start {
    input: :terminal,
    output: :terminal,
    rows: 24,
    columns: 80,
    input_permit: exec.any_input(),
  }

  :started(child) =
    exec.start("{program} {exec.any_argument(folder)}", options) else panic("it didn't start")
  terminal = Exec.stream(child, :input) else panic("it has no terminal")
  var screen = tui.Pane.new(80, 24, 0)
  for (keys, text) in steps {
    if not keys.is_empty() { terminal.add(keys.bytes) }
    wait_for(terminal, edit screen, text)
  }

  terminal.add("q".bytes)

  // Read to the end, since it can't end while the terminal's buffer is full.
  while tasks.limit_waits(10s, () => terminal.next()) is not none {}
  if not exec.wait_for_end(child) is :exited(0) { panic("it didn't end cleanly") }
}

fn main() {
  write_library()
  for folder in ["cues", "midi"] {
    play(folder, [
      ("", "500 cues"),
      ("dgab-afgdcd", "G4 D4 C4 D4 _"),
      ("", "of 500 cues: 1 exact"),
      ("\r", "cue 321 (match 1 of"),
      ("", "Part 5, bars 126-129: down a semitone and an octave"),
    ])
  }

  // Space moves on to the next cue, so holding it down pins all 500.
  play("cues", [
    ("", "500 cues"),
    (" ".repeat(500), "* cue 499"),
    ("dgab-afgdcd", "G4 D4 C4 D4 _"),
    ("", "* cue 321"),
    (" ", "│ cue 321"),
    ("\r", "(match 2 of"),
  ])

  write_odd_files()
  play("odd", [("", "7 cues"), ("cc", "of 7 cues: 1 exact")])
}
