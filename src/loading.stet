// Reads the note lists that the command line names.
import io
import ./cue { Cue }

// One bad file shouldn't hide hundreds of good ones, so it's left out and listed in `problems`.
pub type Loading {
  pub readonly cues: List<Cue> = [],
  pub readonly problems: List<Text> = [],
  // The device and the inode of each file so far, since one file can have many names.
  seen: Set<(Int, Int)> = Set(),
}
  // Every cue has something to search.
  claim every music in @cues {
    any played in music.parts { played.notes.size > 0 }
  }

pub fn Loading.new() -> Loading { Loading {} }

// Adds a file, or the note lists in a folder and below it, apart from hidden ones.
pub fn Loading.add(edit self, path: Path) {
  stat = io.stat(path) catch e { return @report(e) }
  if stat?.kind != :folder { return @add_file(path) }

  entries = io.walk(path, below => not is_hidden(below), on_failure: (_, e) => @report(e)) catch e {
    return @report(e)
  }

  for entry in entries {
    is_note_list = entry.name.ends_with(cue.extension) and entry.stat.kind is :file | :link
    if is_note_list and not is_hidden(entry.name) { @add_file(entry.path) }
  }
}

fn Loading.add_file(edit self, path: Path) {
  // A file counts as seen only once it's been read, since another of its names may be allowed.
  text = io.read_text(path) catch e { return @report(e) }
  stat = io.stat(path) catch e { return @report(e) }
  if stat is some(found) {
    if @seen.has((found.device, found.inode)) { return }
    @seen.add((found.device, found.inode))
  }

  file = path.display()
  music = cue.parse(text, file) catch e {
    return @problems.push("{file}:{e.line_number}: {e.problem.message()}")
  }

  if music.parts.all(played => played.notes.is_empty()) {
    return @problems.push("{file}: it has no notes")
  }

  @cues.push(music)
}

// A name that's given twice is still just one problem.
fn Loading.report(edit self, error: io.Error) { _ = @problems.push_unique("{error.unquoted()}") }

fn is_hidden(path: Str) -> Bool { cue.file_name(path).starts_with(".") }
