// Makes Apps for the tests of the screens.
import ./app { App }
import ./cue { Cue }
import ./file_names
import ./helpers
import ./library { Library }
import ./note_list

pub fn of_cues(take cues: List<Cue>, take problems: List<Text> = []) -> App {
  App.new(Library.new(cues), problems)
}

// Takes each file's name and its note list.
pub fn of_files(files: [(Str, Str)], take problems: List<Text> = []) -> App {
  of_cues(
    files.map(((name, notes)) => note_list.parse(notes, file_names.title_of(name), name)),
    problems,
  )
}

pub fn of_texts(note_lists: [Str]) -> App { App.new(helpers.library_of(note_lists), []) }

// Its one cue is called Saga.
pub fn of_notes(notes: Str) -> App { of_texts(["title: Saga\n{notes}"]) }

// Every cue is the scale, and a title can be any text. One more file wasn't loaded.
pub fn of_titles(titles: [Text], file: Str = "") -> App {
  of_cues(titles.map(title => Cue { ..note_list.parse(helpers.dawn, "", file), title }), [
    "a.mid: it's damaged",
  ])
}

pub fn dawn() -> App { of_files([("Dawn.notes", helpers.dawn)]) }

pub fn demo() -> App { App.new(helpers.demo_library(), []) }

// These keys tap the theme, D4 G4 A4 Bb4 A4 F4 G4 D4 C4 D4.
pub const theme = "dgab-afgdcd"

// Vow quotes the theme exactly, Ambush with a slip of each kind, and Shop not at all.
pub fn three_cues() -> App {
  of_texts([
    "title: Vow\nCello: G2 | D3\nHorn @17: G3 | C4 D4 Eb4~ | Eb4 D4 Bb3 | C4 G3 F3 | G3",
    "title: Ambush\nOboe: F5 E5 | C4 F4 G4 A4 | G4 F4 | C4 Db4 Bb3 C4 | G4 A4",
    "title: Shop\nFlute: C5 F5 E5 C5 | B5 B5 C4",
  ])
}

// Each of these keys taps a note, and `long_tune` has the same notes.
pub const long_keys = "cdefgagfedcegbagecdfacbgfdefgedcdfegfabc"

const long_tune = "C4 D4 E4 F4 G4 A4 G4 F4 E4 D4 C4 E4 G4 B4 A4 G4 E4 C4 D4 F4 "
  + "A4 C5 B4 G4 F4 D4 E4 F4 G4 E4 D4 C4 D4 F4 E4 G4 F4 A4 B4 C5"

// The cues are called Z0, Z1 and so on. Each has `long_tune` in this bar, with wrong notes at these
// positions. Unless a test chooses others, there are four, far apart.
pub fn of_long_tune(cues: Size = 1, bar: u32 = 1, wrong_at: [Int] = [3, 14, 27, 39]) -> App {
  var notes = long_tune.words().list()
  for at in wrong_at { notes[at] = "F#5" }
  texts = List.filled_by(cues, at => "title: Z{at}\nHarp @{bar}: {notes.join(" ")}")
  of_texts(texts.map(text => text[..]))
}
