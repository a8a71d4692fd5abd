// These tests run the real main on a fake terminal. Time is simulated, so waiting takes no time.
import file_details
import sockets { FakeSignals }
import system { FakeDisk, FakeEnv, FakeLog, FakeStdin, FakeStdout }
import unix { FakeTerminal }
import extra/tui
import ./helpers { dawn, scale }
import ./key_codes { ctrl_c }
import ./midi_files
import ./screens

fn disk_with_cues() -> FakeDisk {
  var disk = FakeDisk.new()
  disk.files["cues/dawn.notes"] = copy "Flute: C4 D4 E4".bytes
  disk.files["cues/act 2/dusk.notes"] = copy "Cello: E3 D3 C3".bytes
  for other in ["readme.txt", "._dawn.notes", ".git/old.notes"] {
    disk.files["cues/{other}"] = [0xff]
  }

  disk
}

with Env = FakeEnv { vars: Map(), arguments: ["cues"] },
  Fs, Disk, FileInfo, FileControl = disk_with_cues(),
  Log = FakeLog.new(),
  Signals = FakeSignals.new(),
  Stdin = FakeStdin { input: [], stays_open: true },
  Stdout, Console = FakeStdout.new(),
  Terminal = FakeTerminal.new()

// Returns what the terminal showed just before the program left the full screen.
fn last_frame() -> tui.Frame {
  var pane = tui.Pane.new(80, 24, 0)
  _ = pane.push(Stdout.out.cut_bytes("\x1b[?1049l").0)
  pane.frame(0)
}

fn last_screen() -> Text { last_frame().text() }

// Returns the words of each of the list's first rows.
fn rows(count: Size) -> List<Text> {
  screens.list_rows(last_frame())[..count].map(row => row.words().list().join(" "))
}

test "q quits, and the terminal is put back" {
  // If the q were lost, the program would rightly keep running.
  run_as_written()
  Stdin.after(1s, "c")
  Stdin.after(2s, "q")
  expect main() == 0 and Terminal.mode is :normal
  expect Stdout.out.contains("C4")
}

test "Ctrl-C isn't a success" {
  run_as_written()
  Stdin.after(1s, ctrl_c)
  expect main() == 130
}

test "the terminal is put back after SIGTERM" {
  run_as_written()  // If the signal were lost, the program would rightly keep running.
  Signals.after(1s, :term)
  _ = main()
  expect Terminal.mode is :normal and Signals.exit_signal == :term
}

test "it says so if there's no terminal" {
  Terminal.attached = false
  expect main() == 1 and Log.lines.any(line => line.contains("can't use the terminal"))
}

test "it loads the note lists below a folder, each of them once" {
  run_as_written()
  Env.arguments = ["cues/dawn.notes", "cues"]
  Stdin.after(1s, "q")
  expect main() == 0 and last_screen().contains("2 cues") and Log.lines.is_empty()
}

test "a note list is one cue, however its name is spelled" {
  run_as_written()
  other_name = each("./cues", "/here/cues", "cues/act 2/..", "cues/./dawn.notes", "shortcut")
  file_details.make_symlink("cues", "shortcut")
  Env.arguments = ["cues", other_name]
  Stdin.after(1s, "q")
  expect main() == 0 and last_screen().contains("2 cues")
}

test "a link to a note list isn't another cue, but a copy of one is" {
  run_as_written()
  file_details.make_symlink("dawn.notes", "cues/latest.notes")
  Env.arguments = ["cues", "cues/latest.notes"]
  Fs.files["cues/reprise.notes"] = copy Fs.files["cues/dawn.notes"]
  Stdin.after(1s, "q")
  expect main() == 0 and last_screen().contains("3 cues") and last_screen().contains("reprise")
}

test "in a folder, a hard link isn't another cue, and a pipe is passed over" {
  run_as_written()
  Fs.files["reel/Dawn.notes"] = copy dawn.bytes
  file_details.make_hard_link("reel/Dawn.notes", "reel/Echo.notes")
  file_details.make_pipe("reel/p.notes", 0o644)
  Env.arguments = ["reel"]
  Stdin.after(1s, "q")
  expect main() == 0 and last_screen().contains("╭ 1 cue ") and Log.lines.is_empty()
}

test "a bad file is reported, and the others are still searched" {
  run_as_written()
  Fs.files["cues/typo.notes"] = copy "Flute: C4\nFlute: D".bytes
  Fs.files["cues/wave.notes"] = [0xff]
  Stdin.after(1s, "q")
  expect main() == 1 and last_screen().contains("2 cues")
  expect last_screen().contains("2 files weren't loaded: cues/typo.notes:2: expected a note")
  expect Log.lines.size == 2 and Log.lines[1].contains("cues/wave.notes")
}

test "a mistake is reported once for its file, and a failure to read once for each name" {
  run_as_written()
  Fs.files["cues/typo.notes"] = copy "Flute: D".bytes
  Fs.files["cues/wave.notes"] = [0xff]
  file_details.make_hard_link("cues/typo.notes", "cues/typo 2.notes")
  file_details.make_hard_link("cues/wave.notes", "cues/wave 2.notes")
  Env.arguments = List.filled(each(1, 2), "cues")
  Stdin.after(1s, "q")
  expect main() == 1 and Log.lines.size == 3
  expect ["/typo", "/wave.notes", "/wave 2.notes"].all(
    name => Log.lines.any(line => line.contains(name))
  )
}

test "a file with no notes is a mistake" {
  run_as_written()
  text = each("", "title: Sketch\n# To do", "Flute:", "Flute: r | r\nOboe @9: | |")
  Fs.files["cues/sketch.notes"] = copy text.bytes
  Stdin.after(1s, "q")
  expect main() == 1 and last_screen().contains("2 cues")
  expect last_screen().contains("1 file wasn't loaded: cues/sketch.notes: it has no notes")
  expect Log.lines == ["find-that-tune: cues/sketch.notes: it has no notes"]
}

test "titles are in order of their numbers, and files with no notes aren't among them" {
  run_as_written()
  for title in ["Cue 10", "Cue 2", "1M10", "1M2"] {
    Fs.files["reel/{title}.notes"] = copy "title: {title}\nFlute: C4 D4 E4 F4 G4".bytes
  }

  Fs.files["reel/empty.notes"] = []
  Fs.files["reel/tacet.notes"] = copy "Flute: r | r".bytes
  Env.arguments = ["reel"]
  Stdin.after(1s, each("", "cdefg"))
  Stdin.after(2s, "q")
  expect main() == 1 and last_screen().contains("2 files weren't loaded")
  expect screens.titles(last_frame()) == ["1M2", "1M10", "Cue 2", "Cue 10"]
  expect Log.lines == [
    "find-that-tune: reel/empty.notes: it has no notes",
    "find-that-tune: reel/tacet.notes: it has no notes",
  ]
}

test "an accented letter sorts after z, unless its accent is a separate character" {
  run_as_written()
  in_order: List<Text> = ["E\u{301}le\u{301}gie", "Fable", "Zenith", "\u{c9}tude"]
  for title in in_order { Fs.files["reel/{title}.notes"] = copy dawn.bytes }
  Env.arguments = ["reel"]
  Stdin.after(1s, "q")
  expect main() == 0 and screens.titles(last_frame()) == in_order
}

test "one silent instrument among others isn't a mistake" {
  run_as_written()
  Fs.files["cues/solo.notes"] = copy "Flute: r | r\nOboe: C4\nTuba:".bytes
  Stdin.after(1s, "q")
  expect main() == 0 and last_screen().contains("3 cues") and Log.lines.is_empty()
}

test "it doesn't start without a cue" {
  Env.arguments = List.filled(each(1, 2), "nowhere")
  expect main() == 1 and Stdout.out.is_empty()
  expect Log.lines
    == ["find-that-tune: nowhere: no such file or folder", "find-that-tune: no cue was loaded"]
}

test "an empty folder has no cue" {
  io.make_folders("empty")
  Env.arguments = ["empty"]
  expect main() == 1 and Stdout.out.is_empty()
  expect Log.lines == ["find-that-tune: no cue was loaded"]
}

fn add_chase_and_dawn(division: Int) {
  Fs.files["reel/Chase.MID"] = midi_files.chase(division)
  Fs.files["reel/Dawn.notes"] = copy "Oboe: C4 D4 E4 F4 G4".bytes
  Env.arguments =
    each(["reel"], ["reel/Dawn.notes", "reel/Chase.MID"], ["reel/Chase.MID", "./reel"])
}

test "MIDI files and note lists are in one list" {
  run_as_written()
  add_chase_and_dawn(each(480, 96))
  Stdin.after(1s, "cdefg")
  Stdin.after(2s, "q")
  expect main() == 0 and last_screen().contains("2 of 2 cues")
  expect rows(2) == ["Chase exact ●●●●● Flute 2 up a tone", "Dawn exact ●●●●● Oboe 1 same key"]
}

test "a MIDI cue opens at its passage" {
  run_as_written()
  add_chase_and_dawn(each(480, 96))
  Stdin.after(1s, "cdefg\r")
  Stdin.after(2s, "q")
  expect main() == 0 and last_screen().contains("Flute, bars 2-3: up a tone")
  expect last_screen().contains("F#4") and last_screen().contains("reel/Chase.MID")
}

test "each MIDI file that can't be used is reported, and the others are still searched" {
  run_as_written()
  chase = midi_files.chase()
  Fs.files["reel/Chase.MID"] = chase
  Fs.files["reel/cut.mid"] = copy chase[..chase.size - 1]
  Fs.files["reel/drums.mid"] =
    midi_files.file([midi_files.track(midi_files.run(scale, channel: 10))])
  Fs.files["reel/frames.mid"] = midi_files.header(1, 2, 0xe728) + chase[14..]
  Fs.files["reel/hello.mid"] = copy "hello".bytes
  Fs.files["reel/songs.mid"] = midi_files.header(2, 2, 480) + chase[14..]
  Env.arguments = ["reel"]
  Stdin.after(1s, "q")
  expect main() == 1 and rows(2) == ["Chase Flute", ""]
  expect last_screen().contains("5 files weren't loaded: reel/cut.mid: it's cut short")
  expect Log.lines == [
    "find-that-tune: reel/cut.mid: it's cut short, so copy or export it again",
    "find-that-tune: reel/drums.mid: it has no notes, apart from any drums or notes below A0",
    "find-that-tune: reel/frames.mid: it's timed in frames, so export it in bars and beats",
    "find-that-tune: reel/hello.mid: it isn't a MIDI file",
    "find-that-tune: reel/songs.mid: it's a format 2 MIDI file, so export it as format 0 or 1",
  ]
}

test "it loads the MIDI files below a folder, each of them once, apart from hidden ones" {
  run_as_written()
  for name in ["act 2/chase.midi", "._chase.mid", ".git/chase.mid", "chase.mid.bak"] {
    Fs.files["cues/{name}"] = midi_files.chase()
  }

  file_details.make_symlink("act 2/chase.midi", "cues/latest.mid")
  Env.arguments = ["cues", "cues/latest.mid"]
  Stdin.after(1s, "q")
  expect main() == 0 and last_screen().contains("3 cues") and rows(1) == ["chase Flute"]
}

test "a link with the wrong ending doesn't keep a cue from loading" {
  run_as_written()
  file_details.make_symlink("dawn.notes", "cues/a.mid")
  Env.arguments = ["cues/a.mid", "cues"]
  Stdin.after(1s, "q")
  expect main() == 1 and last_screen().contains("2 cues")
  expect Log.lines == ["find-that-tune: cues/a.mid: it isn't a MIDI file"]
}

test "a note list's ending counts in any case, and is left off its title" {
  run_as_written()
  for name in ["Dawn.notes", "UP.NOTES", "Mixed.Notes"] {
    Fs.files["reel/{name}"] = copy dawn.bytes
  }

  Env.arguments = each(["reel"], ["reel/UP.NOTES", "reel/Mixed.Notes", "reel/Dawn.notes"])
  Stdin.after(1s, "q")
  expect main() == 0 and rows(4) == ["Dawn Horn", "Mixed Horn", "UP Horn", ""]
}

test "a file with another ending is a note list only if it's named, and keeps that in its title" {
  run_as_written()
  for name in ["Dawn.notes", "sketch.txt"] { Fs.files["reel/{name}"] = copy dawn.bytes }
  (arguments, titles): (List<Text>, List<Text>) =
    each((["reel"], ["Dawn"]), (["reel", "reel/sketch.txt"], ["Dawn", "sketch.txt"]))
  Env.arguments = arguments
  Stdin.after(1s, "q")
  expect main() == 0 and screens.titles(last_frame()) == titles
}

fn add_dawn_and_links() {
  for name in ["reel/Dawn.notes", "other/Far.notes", "other/shared/Dusk.notes"] {
    Fs.files[name] = copy dawn.bytes
  }

  file_details.make_symlink("Dawn.notes", "reel/Alias.notes")
  file_details.make_symlink("/here/other/Far.notes", "reel/Far.notes")
  file_details.make_symlink("/here/other/shared", "reel/Shared")
  file_details.make_symlink("/here/other/shared", "reel/.old")
}

fn link_report(link: Str) -> Text {
  "find-that-tune: {link}: it's a link, so name it on the command line to load it"
}

test "each link in a folder is reported once and not followed, unless it's hidden" {
  run_as_written()
  add_dawn_and_links()
  Env.arguments = each(["reel"], ["reel", "./reel"], ["reel", "reel/Dawn.notes"])
  Stdin.after(1s, "q")
  expect main() == 1 and rows(2) == ["Dawn Horn", ""]
  expect last_screen().contains("3 files weren't loaded")
  expect Log.lines == ["reel/Alias.notes", "reel/Far.notes", "reel/Shared"].map(link_report)
}

test "a link that's named is followed, and isn't reported with its folder" {
  run_as_written()
  add_dawn_and_links()
  link = each("reel/Shared", "./reel/Shared", "/here/reel/Shared", "reel/Shared/")
  Env.arguments = each(["reel", link], [link, "reel"])
  Stdin.after(1s, "q")
  expect main() == 1 and rows(3) == ["Dawn Horn", "Dusk Horn", ""]
  expect Log.lines == ["reel/Alias.notes", "reel/Far.notes"].map(link_report)
}

test "naming a path through a link loads that cue, but the link is still reported" {
  run_as_written()
  for name in ["reel/Dawn.notes", "other/Dusk.notes"] { Fs.files[name] = copy dawn.bytes }
  file_details.make_symlink("/here/other", "reel/Shared")
  Env.arguments = ["reel", "reel/Shared/Dusk.notes"]
  Stdin.after(1s, "q")
  expect main() == 1 and screens.titles(last_frame()) == ["Dawn", "Dusk"]
  expect Log.lines == [link_report("reel/Shared")]
}

table Ending | text: Str {
  notes      | ".notes"
  loud_notes | ".NOTES"
  odd_notes  | ".nOtEs"
  mid        | ".mid"
  loud_midi  | ".MIDI"
  other      | ".txt"
  absent     | ""
}

type Place = top | below | hidden | in_hidden_folder
type Target = neighbor | far_file | far_folder | own_folder | nowhere
type Content = music | rubbish | link(Target)
data Item { place: Place, ending: Ending, content: Content, is_named: Bool }

// The file or the link is called "z{at}", and so is any cue that it holds or leads to.
fn Item.make(self, at: Size) -> Text {
  folder = match @place {
    :top => "reel/"
    :below => "reel/act/"
    :hidden => "reel/."
    :in_hidden_folder => "reel/.old/"
  }

  name = "{folder}z{at}{@ending.text}"
  music = if @ending is :mid | :loud_midi { midi_files.chase() } else { copy dawn.bytes }
  match @content {
    :music => Fs.files[name] = music
    :rubbish => Fs.files[name] = copy "rubbish".bytes
    :link(target) => {
      Fs.files["far/{at}/z{at}.notes"] = copy dawn.bytes
      Fs.files["far/{at}.bin"] = music
      file_details.make_symlink(
        match target {
          :neighbor => "Dawn.notes"
          :far_file => system.any_path("/here/far/{at}.bin")
          :far_folder => system.any_path("/here/far/{at}")
          :own_folder => "."
          :nowhere => "nowhere"
        },
        system.any_path(name),
      )
    }
  }

  name
}

test "every link, note list and MIDI file that isn't hidden is loaded or else reported, once" (
  drawn: List<Item>,
  is_folder_first: Bool,
) {
  run_as_written()
  Fs.files["reel/Dawn.notes"] = copy dawn.bytes
  io.make_folders("reel/act")
  io.make_folders("reel/.old")
  items = drawn.first_items(10)
  var named = List<Text>(), expected = List<(Int, Int)>()
  for at, item in items {
    name = item.make(at)
    is_seen = item.place is :top | :below
    if item.is_named and is_seen and item.content is :link(:far_file | :far_folder) {
      named.push(name)
      expected.push((1, 0))
    } else if not is_seen or (item.content is not :link(_) and item.ending is :other | :absent) {
      expected.push((0, 0))
    } else {
      expected.push(if item.content is :music { (1, 0) } else { (0, 1) })
    }
  }

  Env.arguments = if is_folder_first { ["reel"] + named } else { named + ["reel"] }
  Env.arguments.push("./reel/act")
  Stdin.after(1s, "q")
  expect main() == if expected.any(each => each.1 > 0) { 1 } else { 0 }
  expect Log.lines.size == expected.sum(each => each.1)
  expect expected == List.filled_by(
    items.size,
    at => (
      Int(rows(12).count(row => row.starts_with("z{at}"))),
      Int(Log.lines.count(line => line.contains("/z{at}"))),
    ),
  )
}

// The zeros that pad the file take no room on the disk.
fn add_padded(name: Str, start: Str, size: Int) {
  Fs.max_file_size = size
  Fs.files[name] = copy start.bytes
  io.open_to_write(system.any_path(name)).resize(size)
}

test "a file of more than 16 MiB is reported once, and the others are still searched" {
  run_as_written()
  (film, arguments): (Str, List<Text>) = each(
    ("reel/film.mov", ["reel/Dawn.notes", "reel/film.mov"]),
    ("reel/film.mid", ["reel"]),
    ("reel/film.notes", ["reel"]),
    ("reel/film.notes", ["reel", "./reel"]),
  )
  Fs.files["reel/Dawn.notes"] = copy dawn.bytes
  add_padded(film, "{dawn}\n#", 16_777_217)
  Env.arguments = arguments
  Stdin.after(1s, "q")
  expect main() == 1 and rows(2) == ["Dawn Horn", ""]
  expect last_screen().contains("1 file wasn't loaded")
  expect Log.lines == ["find-that-tune: {film}: it's over the limit of 16 MiB (16,777,216 bytes)"]
}
