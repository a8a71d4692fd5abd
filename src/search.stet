// Ranks the cues that a melody fits. It sees only heights, so no key can affect the order.
import ./fit { Fit }
import ./query { Height, Query }

// A line of notes for each of a cue's instruments.
pub type Lines = List<List<Height>>

// `cue` and `part` are positions, in the library and in that cue.
pub data Match { cue: Size, part: Size, fit: Fit }

// Returns the best match in each cue that has one, with the fewest slips first. Cues with as many
// slips stay in the library's order.
pub fn rank(query: Query, cues: [Lines]) -> List<Match> {
  var matches = List<Match>()
  for cue, lines in cues {
    if best_in_cue(query, cue, lines) is some(found) { matches.push(found) }
  }

  matches.sort_by(each => each.fit.slips)
  matches
}

fn best_in_cue(query: Query, cue: Size, lines: Lines) -> Match? {
  var best: Match? = none
  for part, line in lines {
    found = fit.best(query, line) else continue
    if best is some(other) and other.fit.slips <= found.slips { continue }
    best = Match { cue, part, fit: found }
  }

  best
}

// Returns every passage of one cue that fits, with the fewest slips first.
pub fn places(query: Query, cue: Size, lines: Lines) -> List<Match> {
  var matches = List<Match>()
  for part, line in lines {
    for found in fit.all(query, line) { matches.push(Match { cue, part, fit: found }) }
  }

  matches.sort_by(each => each.fit.slips)
  matches
}
