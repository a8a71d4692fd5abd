import random
import ./helpers
import ./pitch { Letter }

// With so few notes, a drawn melody often comes close to a drawn cue.
table Degree | letter: Letter | note: Str {
  c          | :c             | "C4"
  d          | :d             | "D4"
  e          | :e             | "E4"
}

type Bar =
  | notes(Degree, List<Degree>)
  // These take two bars each. In the second, the melody has no new note, but something sounds.
  | tied(Degree)
  | inner_voice(Degree)
  // These are silent.
  | rest
  | empty
  | skipped

// Writes the bars for one instrument. If `hands_over`, a new one takes over after each long rest.
fn note_list(bars: [Bar], hands_over: Bool) -> Text {
  var text = "", number = 1, silent_bars = 0, player = 0
  for bar in bars {
    is_silent = bar is :rest | :empty | :skipped
    if hands_over and silent_bars >= 3 and not is_silent { player += 1 }
    silent_bars = if is_silent { silent_bars + 1 } else { 0 }
    written = match bar {
      :notes(first, others) => ([first] + others).map(degree => degree.note).join(" ")
      :tied(held) => "{held.note}~ | {held.note}"
      :inner_voice(held) => "C3+{held.note}~ | G3+{held.note}"
      :rest => "r"
      :empty => "| |"
      :skipped => ""
    }

    if bar is not :skipped { text.add("Harp {player} @{number}: {written}\n") }
    number += if bar is :tied(_) | :inner_voice(_) { 2 } else { 1 }
  }

  text
}

data Search { taps: List<Degree>, is_shape: Bool, forgiveness: Forgiveness }

// Returns the slips in the cue's row, if it has one, and all that's said of each of its passages.
fn findings(notes: Str, search: Search) -> (List<Int>, List<Text>) {
  var state = App.new(helpers.library_of([notes]), [])
  state.forgive_more(Int(search.forgiveness) - Int(state.forgiveness))
  for degree in search.taps.first_items(8) { state.tap(:letter(degree.letter)) }
  if search.is_shape { state.tap(:switch_mode) }
  state.open(0)
  expect state.opened() == state.matches.first()
  passages = state.places.map(found => {
    place = state.passage(found)
    "{place.bars_text()}, {place.key.text()}, {place.columns.map(column => column.mark)}"
  })

  (state.matches.map(found => Int(found.fit.slips)), passages.sorted())
}

fn expect_as_if_handed_over(bars: [Bar], search: Search) {
  expect findings(note_list(bars, false), search) == findings(note_list(bars, true), search)
}

test "each phrase has the passages that it would have as an instrument of its own" (
  bars: List<Bar>,
  search: Search,
) {
  expect_as_if_handed_over(bars, search)
}

// Generated cues seldom have more than two phrases.
test "so does each of many short phrases" {
  var rng = random.new(1)
  for _ in 0..1000 {
    bars = List.filled_by(40, _ => {
      degrees = List.filled_by(1 + rng.below(4), _ => Degree.all[rng.below(3)])
      match rng.below(8) {
        0 | 1 | 2 => Bar.notes(degrees[0], degrees[1..])
        3 => [Bar.tied(degrees[0]), Bar.inner_voice(degrees[0])][rng.below(2)]
        else => [Bar.rest, Bar.empty, Bar.skipped][rng.below(3)]
      }
    })

    expect_as_if_handed_over(bars, Search {
      taps: List.filled_by(2 + rng.below(7), _ => Degree.all[rng.below(3)]),
      is_shape: rng.below(2) == 0,
      forgiveness: Forgiveness.all[rng.below(3)],
    })
  }
}
