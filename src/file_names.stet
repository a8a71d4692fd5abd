// What a file's name says about it: its format, its cue's title, and whether it's hidden.

pub type Format = note_list | midi

const endings: [(Str, Format)] = [("notes", :note_list), ("mid", :midi), ("midi", :midi)]

// Returns none unless the name has a format's ending, which may be in any case.
pub fn format_of(path: Str) -> Format? {
  ending = try name_of(path).cut_last('.').1
  endings.first_where(((known, _)) => ending.equals_no_case_ascii(known))?.1
}

// Only a format's ending is left off, so sketch.txt keeps its whole name.
pub fn title_of(path: Str) -> Str {
  name = name_of(path)
  if format_of(name) is none { name } else { name.cut_last('.').0 }
}

pub fn is_hidden(path: Str) -> Bool { name_of(path).starts_with(".") }

fn name_of(path: Str) -> Str { path.cut_last('/').1 else path }
