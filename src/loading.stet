// Reads the note lists that the command line names.
import io
import ./cue { Cue }

// One bad file shouldn't hide hundreds of good ones, so it's left out and listed in `problems`.
pub type Loading {
  pub readonly cues: List<Cue> = [],
  pub readonly problems: List<Text> = [],
  seen: Set<Text> = Set(),
}

pub fn Loading.new() -> Loading { Loading {} }

// Adds a file, or the note lists in a folder and below it, apart from hidden ones.
pub fn Loading.add(edit self, path: Path) {
  stat = io.stat(path) catch e { return @problems.push("{e.unquoted()}") }
  if stat?.kind != :folder { return @add_file(path) }

  entries = io.walk(
    path,
    below => not is_hidden(below),
    on_failure: (_, e) => @problems.push("{e.unquoted()}"),
  ) catch e {
    return @problems.push("{e.unquoted()}")
  }

  for entry in entries {
    is_note_list = entry.name.ends_with(cue.extension) and entry.stat.kind is :file | :link
    if is_note_list and not is_hidden(entry.name) { @add_file(entry.path) }
  }
}

fn Loading.add_file(edit self, path: Path) {
  file = path.display()
  if @seen.has(file) { return }
  @seen.add(file)

  text = io.read_text(path) catch e { return @problems.push("{e.unquoted()}") }
  music = cue.parse(text, file) catch e {
    return @problems.push("{file}:{e.line_number}: {e.problem.message()}")
  }

  @cues.push(music)
}

fn is_hidden(path: Str) -> Bool { cue.file_name(path).starts_with(".") }
