// Reads the note lists and the MIDI files that the command line names.
import cli
import file_details
import io
import ./cue { Cue }
import ./file_names { Format, is_hidden }
import ./midi_cue

const max_mebibytes = 16
const max_bytes = max_mebibytes << 20

// One bad file shouldn't hide hundreds of good ones, so it's left out and listed in `problems`.
pub type Loading {
  pub readonly cues: List<Cue> = [],
  pub readonly problems: List<Text> = [],
  // The device and the inode of each file so far, since one file can have many names. A name
  // with the wrong ending mustn't keep a file from being read in its real format.
  seen: Set<(Int, Int, Format)> = Set(),
  // The device and the inode of each link that's been named or reported, and not of its target.
  known_links: Set<(Int, Int)> = Set(),
}
  // Every cue has something to search.
  claim every music in @cues {
    any played in music.parts { played.notes.size > 0 }
  }

pub fn load(named: [cli.File]) -> Loading {
  // No more than 16 MiB of any file is taken into memory, and there's no other way to read one.
  claim before io.read(_, limit) { limit == 16_777_216 }
  claim before io.read_text(_, limit) { limit == 16_777_216 }
  claim never uses files except [io.read, io.read_text, io.stat, io.walk, file_details.metadata]

  var loading = Loading {}

  // These come first, since a link may be named after its folder. `add` reports any failure.
  for file in named {
    found = file_details.metadata(file.path(), follow: false) catch _ { continue }
    if found is some(link) and link.kind is :link {
      loading.known_links.add((link.device, link.inode))
    }
  }

  for file in named { loading.add(file.path()) }
  loading
}

// Adds a file, or the cues in a folder and below it, apart from hidden ones.
fn Loading.add(edit self, path: Path) {
  stat = io.stat(path) catch e { return @report(e) }
  if stat?.kind != :folder { return @add_file(path) }

  entries = io.walk(path, below => not is_hidden(below), on_failure: (_, e) => @report(e)) catch e {
    return @report(e)
  }

  for entry in entries {
    if is_hidden(entry.name) { continue }
    match entry.stat.kind {
      :link => @report_link(entry)
      :file if file_names.format_of(entry.name) is not none => @add_file(entry.path)
      else => {}
    }
  }
}

// Whatever it's called, a link may lead to cues, so it's never passed over in silence.
fn Loading.report_link(edit self, link: io.WalkEntry) {
  if not @known_links.add((link.stat.device, link.stat.inode)) { return }
  @problems.push("{link.path.display()}: it's a link, so name it on the command line to load it")
}

fn Loading.add_file(edit self, path: Path) {
  file = path.display()
  title = file_names.title_of(file)
  match file_names.format_of(file) else :note_list {
    :note_list => @add_note_list(path, file, title) catch e { @report(e) }
    :midi => @add_midi(path, file, title) catch e { @report(e) }
  }
}

fn Loading.add_note_list(edit self, path: Path, file: Str, title: Str) {
  text = io.read_text(path, max_bytes) catch io.Error { reason: :too_large, .. } {
    return @report_too_large(path, :note_list)
  }

  if not @is_first_reading(path, :note_list) { return }
  music = cue.parse(text, title, file) catch e {
    return @problems.push("{file}:{e.line_number}: {e.problem.message()}")
  }

  @add_cue(music, if_silent: "it has no notes")
}

fn Loading.add_midi(edit self, path: Path, file: Str, title: Str) {
  bytes = io.read(path, max_bytes) catch io.Error { reason: :too_large, .. } {
    return @report_too_large(path, :midi)
  }

  if not @is_first_reading(path, :midi) { return }
  music = midi_cue.parse(bytes, title, file) catch e {
    return @problems.push("{file}: {e.message}")
  }

  @add_cue(music, if_silent: "it has no notes, apart from any drums or notes below A0")
}

fn Loading.report_too_large(edit self, path: Path, format: Format) {
  if not @is_first_reading(path, format) { return }
  limit = "{max_mebibytes} MiB ({max_bytes.with_commas()} bytes)"
  @problems.push("{path.display()}: it's over the limit of {limit}")
}

// A file counts as seen only once it's been read, since another of its names may be allowed.
fn Loading.is_first_reading(edit self, path: Path, format: Format) -> Bool {
  stat = io.stat(path) else return true
  @seen.add((stat.device, stat.inode, format))
}

fn Loading.add_cue(edit self, take music: Cue, if_silent: Str) {
  if music.parts.all(played => played.notes.is_empty()) {
    return @problems.push("{music.file}: {if_silent}")
  }

  @cues.push(music)
}

// A name that's given twice is still just one problem.
fn Loading.report(edit self, error: io.Error) { _ = @problems.push_unique("{error.unquoted()}") }
