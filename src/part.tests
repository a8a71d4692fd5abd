// Returns how many notes each phrase has.
fn phrase_sizes(melody_bars: [Int], sounds: [(Int, Int)]) -> List<Int> {
  notes = List.filled_by(melody_bars.size, at => Note {
    pitch: Pitch { letter: :c, octave: 4 },
    bar: melody_bars[at],
    chord: at,
  })

  Part.new("Harp", notes, sounds.map(((first_bar, last_bar)) => Sound {
    first_bar,
    last_bar,
  })).phrases.map(phrase => phrase.end - phrase.start)
}

test "a rest is counted from the last bar of a long note" {
  expect phrase_sizes([1, 13], [(1, 10), (13, 13)]) == [2]
  expect phrase_sizes([1, 14], [(1, 10), (14, 14)]) == [1, 1]
}

test "a long note keeps the bars from being silent, even after shorter ones have ended" {
  expect phrase_sizes([1, 2, 9, 20], [(1, 20), (2, 2), (9, 9), (20, 20)]) == [4]
}

test "a sound that isn't melody can bridge a rest, but doesn't undo one" {
  expect phrase_sizes([1, 7], [(1, 1), (4, 4), (7, 7)]) == [2]
  expect phrase_sizes([1, 7], [(1, 1), (5, 6), (7, 7)]) == [1, 1]
}
