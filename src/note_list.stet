// Reads a cue from its note list. README.md describes the format.
import unicode
import ./cue { Cue }
import ./notation { Chord, Written }
import ./part { Part }
import ./pitch { Pitch }

pub type Problem =
  | no_instrument
  | not_a_note(Text)
  | not_a_bar(Text)
  | bar_already_passed(Int)
  | loose_tie(Pitch)
  | second_title

pub data Error { line_number: Int, problem: Problem }

pub fn Problem.message(self) -> Text {
  match self {
    :no_instrument => "expected an instrument and a colon, as in \"Flute: C4 D4\""
    :not_a_note(word) => "expected a note such as F#4, or r for a rest, but found \"{word}\""
    :not_a_bar(word) => "expected a bar number after @, but found \"{word}\""
    :bar_already_passed(bar) => "this instrument has already passed bar {bar}"
    :loose_tie(tied) => "{tied} is tied, but the same pitch doesn't come next"
    :second_title => "the cue already has a title"
  }
}

// What has been read for one instrument. `line_number` is where its last chord was.
type Staff { instrument: Text, chords: List<Chord> = [], next_bar: Int = 1, line_number: Int = 0 }

// The cue is called `default_title`, unless the text has a title of its own.
pub fn parse(text: Str, default_title: Str, file: Str) -> Cue {
  var title: Text? = none, staves = Map<Text, Staff>()

  // A line may end with CR alone, which `lines` doesn't know.
  with_lf = text.trim_prefix("\u{feff}").replace("\r\n", "\n").replace("\r", "\n")
  for index, raw_line in with_lf.lines() {
    line_number = index + 1
    line = unicode.trim(raw_line)
    if line.is_empty() or line.starts_with("#") { continue }

    (head, some(body)) = line.cut(':') else fail Error { line_number, problem: :no_instrument }
    (name, first_bar) = head.cut('@')
    instrument = unicode.trim(name)
    if instrument.is_empty() { fail Error { line_number, problem: :no_instrument } }

    if head.trim().equals_no_case_ascii("title") {
      if title is not none { fail Error { line_number, problem: :second_title } }
      if not body.is_blank() { title = unicode.trim(body) }
    } else {
      edit staff = staves.get_or_insert(unicode.name_key(instrument), Staff { instrument })
      if first_bar is some(digits) { staff.skip_to(digits.trim(), line_number) }
      staff.add_bars(body.trim(), line_number)
    }
  }

  var parts = List<Part>()
  for _, staff in staves {
    staff.check_ties([])
    parts.push(notation.part_of(staff.instrument, staff.chords))
  }

  Cue { title: title else default_title, file, parts }
}

// A part may begin at bar 0, for a pickup.
fn Staff.skip_to(edit self, digits: Str, line_number: Int) {
  number = digits.parse_digits(10) else fail Error { line_number, problem: :not_a_bar(digits) }
  bar = Int(u32.of(number) else fail Error { line_number, problem: :not_a_bar(digits) })
  if not @chords.is_empty() {
    if bar < @next_bar {
      fail Error { line_number, problem: :bar_already_passed(bar) }
    }

    if bar > @next_bar { @add_chord([], line_number) }
  }

  @next_bar = bar
}

// Bar lines with nothing between them are one, and each end of the line counts as a bar line.
fn Staff.add_bars(edit self, text: Str, line_number: Int) {
  for bar in text.split('|') {
    if bar.is_empty() { continue }
    if bar.is_blank() { @add_chord([], line_number) }
    for word in bar.words() {
      notes = parse_chord(word) else fail Error { line_number, problem: :not_a_note(word) }
      @add_chord(notes, line_number)
    }

    @next_bar += 1
  }
}

fn Staff.add_chord(edit self, take notes: List<Written>, line_number: Int) {
  @check_ties(notes)
  @chords.push(Chord { bar: @next_bar, notes })
  @line_number = line_number
}

fn Staff.check_ties(self, next: [Written]) {
  if @chords.last() is some(last) and last.loose_tie(next) is some(tied) {
    fail Error { line_number: @line_number, problem: :loose_tie(tied) }
  }
}

// Reads a word such as r, C4, C4~ or C4+E4~+G4.
fn parse_chord(word: Str) -> List<Written>? {
  var notes = List<Written>()
  if word == "r" { return notes }
  for note in word.split('+') {
    notes.push(Written {
      pitch: try pitch.parse(note.trim_suffix("~")),
      is_tied: note.ends_with("~"),
    })
  }

  notes
}
