// The cues that can be searched.
import unicode
import ./cue { Cue }
import ./part { Part }
import ./query { Query }
import ./search { Line, Lines, Match }

// The cues are in order of their titles, and `lines` has each one's notes without their key.
pub type Library { pub readonly cues: List<Cue>, pub readonly lines: List<Lines> }
  claim @lines.size == @cues.size
  claim every at in 0..@cues.size { are_lines_of(@cues[at], @lines[at]) }

// Each line is the notes of one instrument, and no others.
spec fn are_lines_of(music: Cue, lines: Lines) -> Bool {
  lines.size == music.parts.size
    and every at in 0..lines.size { is_line_of(music.parts[at], lines[at]) }
}

spec fn is_line_of(played: Part, line: Line) -> Bool {
  line.phrases == played.phrases
    and line.heights.size == played.notes.size
    and every at in 0..line.heights.size {
      line.heights[at] == played.notes[at].pitch.number() - played.notes[0].pitch.number()
    }
}

pub fn Library.new(take cues: List<Cue>) -> Library {
  // No cue is lost or repeated.
  claim is_permutation(result.cues, old cues)

  cues.sort_by(each => title_order(each.title))
  lines = cues.map(each => lines_of(each))
  Library { cues, lines }
}

// A run of digits sorts where any digit does, and then by its value. That may be too large for an
// Int, so it's compared by its length and its digits. The title itself puts "02" before "2".
fn title_order(title: Str) -> (List<Int>, Text) {
  lower = unicode.lower(title)
  var key = List<Int>()
  for run in lower.bytes.chunks_by(byte => byte.is_digit()) {
    significant = run[run.skip(0, "0")..]
    if run[0].is_digit() { key.extend([Int(u8('0')), significant.size]) }
    key.extend(significant.map(byte => Int(byte)))
  }

  (key, lower)
}

fn lines_of(music: Cue) -> Lines {
  claim are_lines_of(music, result)

  music.parts.map(each => Line.new(query.heights(each.notes.map(note => note.pitch)), each.phrases))
}

// Returns the highest bar number that any note has.
pub fn Library.last_bar(self) -> Int {
  @cues.flat_map(music => music.parts.filter_map(each => each.notes.last()?.bar)).max() else 0
}

pub fn Library.search(self, wanted: Query) -> List<Match> { search.rank(wanted, @lines) }

pub fn Library.places(self, wanted: Query, cue: Size) -> List<Match> {
  search.places(wanted, cue, @lines[cue])
}

// The two cues are the same, except that each instrument may be in another key.
pub spec fn is_same_music(original: Cue, moved: Cue) -> Bool {
  moved.parts.size == original.parts.size
    and every at in 0..moved.parts.size { has_same_intervals(original.parts[at], moved.parts[at]) }
}

spec fn has_same_intervals(original: Part, moved: Part) -> Bool {
  moved.phrases == original.phrases
    and moved.notes.size == original.notes.size
    and every at in 0..moved.notes.size {
      moved.notes[at].pitch.number() - original.notes[at].pitch.number()
        == moved.notes[0].pitch.number() - original.notes[0].pitch.number()
    }
}
