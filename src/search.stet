// Ranks the cues that a melody fits. It sees only heights, so no key can affect the order.
import ./fit { Fit }
import ./query { Height, Query }
import ./span { Span }

// One instrument's notes, without their key.
pub type Line { pub readonly heights: List<Height>, pub readonly phrases: List<Span> }
  claim span.divides(@phrases, @heights.size)

pub fn Line.new(take heights: List<Height>, take phrases: List<Span>) -> Line {
  proved require span.divides(phrases, heights.size)

  Line { heights, phrases }
}

pub fn Line.heights_in(self, phrase: Span) -> [Height] { @heights[phrase.start..phrase.end] }

// A line of notes for each of a cue's instruments.
pub type Lines = List<Line>

// `cue` and `part` are positions, in the library and in that cue. The fit counts its notes from the
// start of the phrase.
pub data Match { cue: Size, part: Size, phrase: Span, fit: Fit }

// Among one instrument's passages that have as many slips, those with the fewest after their last
// anchor come first, as they do within a phrase.
fn Match.order(self) -> (Int, Int, Int) {
  (@fit.slips, @part, @fit.slips - @fit.last_anchor().slips)
}

pub spec fn fits_phrase(query: Query, line: Line, phrase: Span, found: Fit) -> Bool {
  phrase.start <= phrase.end <= line.heights.size
    and fit.is_fit(query, line.heights[phrase.start..phrase.end], found)
}

// The match is a real fit, and lies within one phrase of one instrument.
pub spec fn is_match(query: Query, lines: Lines, found: Match) -> Bool {
  found.part < lines.size
    and lines[found.part].phrases.has(found.phrase)
    and fits_phrase(query, lines[found.part], found.phrase, found.fit)
}

pub spec fn is_best_first(matches: [Match]) -> Bool {
  every later in 0..matches.size {
    every earlier in 0..later { matches[earlier].fit.slips <= matches[later].fit.slips }
  }
}

// No passage of any of these lines fits with fewer slips.
pub spec fn is_unbeaten(query: Query, lines: Lines, found: Match) -> Bool {
  every line in lines {
    every phrase in line.phrases {
      every other: Fit {
        if fits_phrase(query, line, phrase, other) { found.fit.slips <= other.slips }
      }
    }
  }
}

pub spec fn is_quoted(query: Query, lines: Lines) -> Bool {
  any line in lines {
    any phrase in line.phrases {
      any other: Fit { fits_phrase(query, line, phrase, other) }
    }
  }
}

pub spec fn has_every_quote(query: Query, cues: [Lines], matches: [Match]) -> Bool {
  every cue in 0..cues.size {
    if is_quoted(query, cues[cue]) {
      any found in matches { found.cue == cue }
    }
  }
}

// Returns the best match in each cue that has one, with the fewest slips first. Cues with as many
// slips stay in the library's order.
pub fn rank(query: Query, cues: [Lines]) -> List<Match> {
  claim never panics
  claim terminates
  claim is_best_first(result)
  claim every found in result {
    found.cue < cues.size
      and is_match(query, cues[found.cue], found)
      and is_unbeaten(query, cues[found.cue], found)
  }

  claim has_every_quote(query, cues, result)

  // No cue is listed twice, and cues with as many slips keep their order.
  claim every later in 0..result.size {
    every earlier in 0..later {
      if result[earlier].fit.slips == result[later].fit.slips {
        result[earlier].cue < result[later].cue
      } else {
        result[earlier].cue != result[later].cue
      }
    }
  }

  var matches = List<Match>()
  for cue, lines in cues {
    // The matches are found in the library's order, which the sort keeps among ties.
    invariant every later in 0..matches.size {
      matches[later].cue < cue
        and every earlier in 0..later { matches[earlier].cue < matches[later].cue }
    }

    if best_in_cue(query, cue, lines) is some(found) { matches.push(found) }
  }

  matches.sort_by(each => each.fit.slips)
  matches
}

fn best_in_cue(query: Query, cue: Size, lines: Lines) -> Match? {
  claim if result is some(found) {
    found.cue == cue and is_match(query, lines, found) and is_unbeaten(query, lines, found)
  } else {
    not is_quoted(query, lines)
  }

  var best: Match? = none
  for part, line in lines {
    invariant if best is some(found) { found.cue == cue and is_match(query, lines, found) }

    hopes = fit.hopes(query, line.heights, line.phrases)
    for at, phrase in line.phrases {
      invariant every earlier in 0..part {
        every each in lines[earlier].phrases { is_no_worse(query, lines[earlier], each, best) }
      }

      invariant every earlier in 0..at { is_no_worse(query, line, line.phrases[earlier], best) }

      hope = hopes[at] else continue
      if best is some(other) and other.order() <= (hope, part, 0) { continue }
      fitted = fit.best(query, line.heights_in(phrase)) else continue
      found = Match { cue, part, phrase, fit: fitted }
      if best is some(other) and other.order() <= found.order() { continue }
      best = found
    }
  }

  best
}

// If the phrase has a fit, `best` has no more slips.
spec fn is_no_worse(query: Query, line: Line, phrase: Span, best: Match?) -> Bool {
  every other: Fit {
    if fits_phrase(query, line, phrase, other) {
      best is some(found) and found.fit.slips <= other.slips
    }
  }
}

// Returns every passage of one cue that fits, with the fewest slips first.
pub fn places(query: Query, cue: Size, lines: Lines) -> List<Match> {
  claim never panics
  claim terminates
  claim is_best_first(result)
  claim every found in result { found.cue == cue and is_match(query, lines, found) }
  claim if is_quoted(query, lines) {
    result.first() is some(found) and is_unbeaten(query, lines, found)
  }

  claim every part, line in lines {
    every phrase in line.phrases { has_every_passage(query, line, part, phrase, result) }
  }

  var matches = List<Match>()
  for part, line in lines {
    invariant every found in matches { found.cue == cue and is_match(query, lines, found) }
    invariant every earlier in 0..part {
      every phrase in lines[earlier].phrases {
        has_every_passage(query, lines[earlier], earlier, phrase, matches)
      }
    }

    for phrase in line.phrases {
      fits = fit.all(query, line.heights_in(phrase))
      matches.extend(fits.map(found => Match { cue, part, phrase, fit: found }))
    }
  }

  matches.sort_by(each => each.order())
  matches
}

// A passage is left out only for one of the same phrase that overlaps it and is no worse.
spec fn has_every_passage(
  query: Query,
  line: Line,
  part: Int,
  phrase: Span,
  matches: [Match],
) -> Bool {
  every other: Fit {
    if fits_phrase(query, line, phrase, other) {
      any found in matches {
        found.part == part
          and found.phrase == phrase
          and fit.stands_for(query, line.heights[phrase.start..phrase.end], found.fit, other)
      }
    }
  }
}
