// Ranks the cues that a melody fits. It sees only heights, so no key can affect the order.
import ./fit { Fit }
import ./query { Height, Query }

// A line of notes for each of a cue's instruments.
pub type Lines = List<List<Height>>

// `cue` and `part` are positions, in the library and in that cue.
pub data Match { cue: Size, part: Size, fit: Fit }

// The match is a real fit, and lies within the line of one instrument.
pub spec fn is_match(query: Query, lines: Lines, found: Match) -> Bool {
  found.part < lines.size and fit.is_fit(query, lines[found.part], found.fit)
}

pub spec fn is_best_first(matches: [Match]) -> Bool {
  every later in 0..matches.size {
    every earlier in 0..later { matches[earlier].fit.slips <= matches[later].fit.slips }
  }
}

// No passage of any of these lines fits with fewer slips.
pub spec fn is_unbeaten(query: Query, lines: Lines, found: Match) -> Bool {
  every line in lines {
    every other: Fit {
      if fit.is_fit(query, line, other) { found.fit.slips <= other.slips }
    }
  }
}

pub spec fn is_quoted(query: Query, lines: Lines) -> Bool {
  any line in lines {
    any other: Fit { fit.is_fit(query, line, other) }
  }
}

pub spec fn has_every_quote(query: Query, cues: [Lines], matches: [Match]) -> Bool {
  every cue in 0..cues.size {
    if is_quoted(query, cues[cue]) {
      any found in matches { found.cue == cue }
    }
  }
}

// Returns the best match in each cue that has one, with the fewest slips first. Cues with as many
// slips stay in the library's order.
pub fn rank(query: Query, cues: [Lines]) -> List<Match> {
  claim never panics
  claim terminates
  claim is_best_first(result)
  claim every found in result {
    found.cue < cues.size
      and is_match(query, cues[found.cue], found)
      and is_unbeaten(query, cues[found.cue], found)
  }

  claim has_every_quote(query, cues, result)

  // No cue is listed twice, and cues with as many slips keep their order.
  claim every later in 0..result.size {
    every earlier in 0..later {
      if result[earlier].fit.slips == result[later].fit.slips {
        result[earlier].cue < result[later].cue
      } else {
        result[earlier].cue != result[later].cue
      }
    }
  }

  var matches = List<Match>()
  for cue, lines in cues {
    // The matches are found in the library's order, which the sort keeps among ties.
    invariant every later in 0..matches.size {
      matches[later].cue < cue
        and every earlier in 0..later { matches[earlier].cue < matches[later].cue }
    }

    if best_in_cue(query, cue, lines) is some(found) { matches.push(found) }
  }

  matches.sort_by(each => each.fit.slips)
  matches
}

fn best_in_cue(query: Query, cue: Size, lines: Lines) -> Match? {
  claim if result is some(found) {
    found.cue == cue and is_match(query, lines, found) and is_unbeaten(query, lines, found)
  } else {
    not is_quoted(query, lines)
  }

  var best: Match? = none
  for part, line in lines {
    found = fit.best(query, line) else continue
    if best is some(other) and other.fit.slips <= found.slips { continue }
    best = Match { cue, part, fit: found }
  }

  best
}

// Returns every passage of one cue that fits, with the fewest slips first.
pub fn places(query: Query, cue: Size, lines: Lines) -> List<Match> {
  claim never panics
  claim terminates
  claim is_best_first(result)
  claim every found in result { found.cue == cue and is_match(query, lines, found) }
  claim if is_quoted(query, lines) {
    result.first() is some(found) and is_unbeaten(query, lines, found)
  }

  // A passage is left out only for one of the same instrument that overlaps it and is no worse.
  claim every part, line in lines {
    every other: Fit {
      if fit.is_fit(query, line, other) {
        any found in result {
          found.part == part and fit.stands_for(query, line, found.fit, other)
        }
      }
    }
  }

  var matches = List<Match>()
  for part, line in lines {
    invariant every earlier in 0..part {
      every other: Fit {
        if fit.is_fit(query, lines[earlier], other) {
          any found in matches {
            found.part == earlier and fit.stands_for(query, lines[earlier], found.fit, other)
          }
        }
      }
    }

    matches.extend(fit.all(query, line).map(found => Match { cue, part, fit: found }))
  }

  matches.sort_by(each => each.fit.slips)
  matches
}
