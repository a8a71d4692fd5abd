// The cues that can be searched.
import unicode
import ./cue { Cue }
import ./query { Query }
import ./search { Lines, Match }

// The cues are in order of their titles, and `lines` has each one's notes without their key.
pub type Library { pub readonly cues: List<Cue>, pub readonly lines: List<Lines> }

pub fn Library.new(take cues: List<Cue>) -> Library {
  cues.sort_by(each => unicode.lower(each.title))
  lines = cues.map(each => lines_of(each))
  Library { cues, lines }
}

fn lines_of(music: Cue) -> Lines {
  music.parts.map(each => query.heights(each.notes.map(note => note.pitch)))
}

pub fn Library.search(self, wanted: Query) -> List<Match> { search.rank(wanted, @lines) }

pub fn Library.places(self, wanted: Query, cue: Size) -> List<Match> {
  search.places(wanted, cue, @lines[cue])
}
