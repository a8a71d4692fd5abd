// Reads the note lists and the MIDI files that the command line names.
import cli
import file_details
import io
import ./cue { Cue }
import ./file_names { Format, is_hidden }
import ./midi_cue
import ./note_list

const max_mebibytes = 16
const max_bytes = max_mebibytes << 20

// Where a cue or a problem comes from. Each source gives just one of those, however many times
// it's named or found.
type Source =
  // A name with the wrong ending mustn't keep a file from being read in its real format.
  | file(device: Int, inode: Int, Format)
  // This is the link itself, and not its target.
  | link(device: Int, inode: Int)
  // What couldn't be read is known only by the words of its report, since another of its names may
  // be allowed. A file that was removed just after it was read is known only by its name.
  | words(Text)

// One bad file shouldn't hide hundreds of good ones, so it's left out and listed in `problems`.
pub type Loading {
  pub readonly cues: List<Cue> = [],
  pub readonly problems: List<Text> = [],
  done: Set<Source> = Set(),
}
  // Every cue has something to search.
  claim every music in @cues {
    any played in music.parts { played.notes.size > 0 }
  }

pub fn load(named: [cli.File]) -> Loading {
  // No more than 16 MiB of any file is taken into memory, and there's no other way to read one.
  claim before io.read(_, limit) { limit == 16_777_216 }
  claim before io.read_text(_, limit) { limit == 16_777_216 }
  claim never uses files except [io.read, io.read_text, io.stat, io.walk, file_details.metadata]

  var loading = Loading {}

  // A link that's named is followed, so its folder mustn't report it, even if that's named first.
  // `add` reports any failure.
  for file in named {
    found = file_details.metadata(file.path(), follow: false) catch _ { continue }
    if found is some(link) and link.kind is :link {
      loading.done.add(:link(link.device, link.inode))
    }
  }

  for file in named { loading.add(file.path()) }
  loading
}

// Adds a file, or the cues in a folder and below it, apart from hidden ones.
fn Loading.add(edit self, path: Path) {
  stat = io.stat(path) catch e { return @report_error(e) }
  if stat?.kind != :folder {
    return @add_file(path, file_names.format_of(path.display()) else :note_list)
  }

  entries = io.walk(
    path,
    below => not is_hidden(below),
    on_failure: (_, e) => @report_error(e),
  ) catch e {
    return @report_error(e)
  }

  for entry in entries {
    if is_hidden(entry.name) { continue }
    match entry.stat.kind {
      :link => @report_link(entry)
      :file if file_names.format_of(entry.name) is some(format) => @add_file(entry.path, format)
      else => {}
    }
  }
}

fn Loading.add_file(edit self, path: Path, format: Format) {
  contents = read_contents(path, format) catch e { return @report_error(e) }
  source = source_of(path, format) catch e { return @report_error(e) }
  if @done.has(source) { return }

  music = cue_of(contents, path.display()) catch e { return @report(source, e.message) }
  @done.add(source)
  @cues.push(music)
}

// Every problem is reported here, so no source has two.
fn Loading.report(edit self, source: Source, take problem: Text) {
  if @done.add(source) { @problems.push(problem) }
}

fn Loading.report_error(edit self, error: io.Error) {
  problem = error.unquoted()
  @report(:words(problem), problem)
}

// Whatever it's called, a link may lead to cues, so it's never passed over in silence.
fn Loading.report_link(edit self, link: io.WalkEntry) {
  problem = "{link.path.display()}: it's a link, so name it on the command line to load it"
  @report(:link(link.stat.device, link.stat.inode), problem)
}

fn source_of(path: Path, format: Format) -> Source {
  stat = io.stat(path) else return :words(path.display())
  :file(stat.device, stat.inode, format)
}

type Contents = note_list(Text) | midi(List<u8>) | too_large

fn read_contents(path: Path, format: Format) -> Contents {
  {
    match format {
      :note_list => Contents.note_list(io.read_text(path, max_bytes))
      :midi => Contents.midi(io.read(path, max_bytes))
    }
  } catch io.Error { reason: :too_large, .. } {
    Contents.too_large
  }
}

// Why a file's contents make no cue. The message begins with the file's name.
type Refusal { message: Text }

fn cue_of(contents: Contents, file: Str) -> Cue {
  claim if succeeds {
    any played in result.parts { played.notes.size > 0 }
  }

  title = file_names.title_of(file)
  music = match contents {
    :note_list(text) => note_list.parse(text, title, file) catch e {
      fail Refusal { message: "{file}:{e.line_number}: {e.problem.message()}" }
    }
    :midi(bytes) => midi_cue.parse(bytes, title, file) catch e {
      fail Refusal { message: "{file}: {e.message}" }
    }
    :too_large => {
      limit = "{max_mebibytes} MiB ({max_bytes.with_commas()} bytes)"
      fail Refusal { message: "{file}: it's over the limit of {limit}" }
    }
  }

  if music.parts.all(played => played.notes.is_empty()) {
    ignored = if contents is :midi(_) { ", apart from any drums or notes below A0" } else { "" }
    fail Refusal { message: "{file}: it has no notes{ignored}" }
  }

  music
}
