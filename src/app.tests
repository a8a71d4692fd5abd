import random
import ./helpers
import ./pitch { Letter }

// With so few notes, a drawn melody often comes close to a drawn cue.
table Degree | letter: Letter | note: Str {
  c          | :c             | "C4"
  d          | :d             | "D4"
  e          | :e             | "E4"
}

type Bar =
  | notes(Degree, List<Degree>)
  // These take two bars each. In the second, the melody has no new note, but something sounds.
  | tied(Degree)
  | inner_voice(Degree)
  // These are silent.
  | rest
  | empty
  | skipped

// Writes the bars for one instrument. If `hands_over`, a new one takes over after each long rest.
fn note_list(bars: [Bar], hands_over: Bool) -> Text {
  var text = "", number = 1, silent_bars = 0, player = 0
  for bar in bars {
    is_silent = bar is :rest | :empty | :skipped
    if hands_over and silent_bars >= 3 and not is_silent { player += 1 }
    silent_bars = if is_silent { silent_bars + 1 } else { 0 }
    written = match bar {
      :notes(first, others) => ([first] + others).map(degree => degree.note).join(" ")
      :tied(held) => "{held.note}~ | {held.note}"
      :inner_voice(held) => "C3+{held.note}~ | G3+{held.note}"
      :rest => "r"
      :empty => "| |"
      :skipped => ""
    }

    if bar is not :skipped { text.add("Harp {player} @{number}: {written}\n") }
    number += if bar is :tied(_) | :inner_voice(_) { 2 } else { 1 }
  }

  text
}

data Search { taps: List<Degree>, is_shape: Bool, forgiveness: Forgiveness }

// Returns the slips in the cue's row, if it has one, and all that's said of each of its passages.
fn findings(notes: Str, search: Search) -> (List<Int>, List<Text>) {
  var state = App.new(helpers.library_of([notes]), [])
  state.forgive_more(Int(search.forgiveness) - Int(state.forgiveness))
  for degree in search.taps.first_items(8) { state.tap(:letter(degree.letter)) }
  if search.is_shape { state.tap(:switch_mode) }
  state.open(0)
  expect state.opened() == state.matches.first()
  passages = state.places.map(found => {
    place = state.passage(found)
    "{place.bars_text()}, {place.key.text()}, {place.columns.map(column => column.mark)}"
  })

  (state.matches.map(found => Int(found.fit.slips)), passages.sorted())
}

fn expect_as_if_handed_over(bars: [Bar], search: Search) {
  expect findings(note_list(bars, false), search) == findings(note_list(bars, true), search)
}

test "each phrase has the passages that it would have as an instrument of its own" (
  bars: List<Bar>,
  search: Search,
) {
  expect_as_if_handed_over(bars, search)
}

// Generated cues seldom have more than two phrases.
test "so does each of many short phrases" {
  var rng = random.new(1)
  for _ in 0..1000 {
    bars = List.filled_by(40, _ => {
      degrees = List.filled_by(1 + rng.below(4), _ => Degree.all[rng.below(3)])
      match rng.below(8) {
        0 | 1 | 2 => Bar.notes(degrees[0], degrees[1..])
        3 => [Bar.tied(degrees[0]), Bar.inner_voice(degrees[0])][rng.below(2)]
        else => [Bar.rest, Bar.empty, Bar.skipped][rng.below(3)]
      }
    })

    expect_as_if_handed_over(bars, Search {
      taps: List.filled_by(2 + rng.below(7), _ => Degree.all[rng.below(3)]),
      is_shape: rng.below(2) == 0,
      forgiveness: Forgiveness.all[rng.below(3)],
    })
  }
}

type Step = tap(Tap) | forgive(is_more: Bool) | choose(u8) | pin | open

// Returns the cues as they're ranked, each with its match if something has been tapped.
fn ranking(state: App) -> List<(Size, Match?)> {
  if state.query() is none {
    return List.filled_by(state.library.cues.size, cue => (cue, none))
  }

  state.matches.map(found => (found.cue, some(found)))
}

// A slow model of the list, made from the ranking of an App in which nothing is ever pinned.
fn model_list(plain: App, pinned: [Size]) -> List<(Size, Match?)> {
  on_top = ranking(plain).filter(row => pinned.has(row.0))
    + ranking(plain).filter(row => not pinned.has(row.0))
  on_top.filter(row => (row.1?.fit.slips else 0) == 0)
    + on_top.filter(row => (row.1?.fit.slips else 0) > 0)
}

fn expect_as_modeled(take state: App, steps: [Step]) {
  var plain = copy state, pinned = List<Size>(), chosen = 0, is_open = false
  for step in steps {
    before = model_list(plain, pinned)
    match step {
      :tap(tap) => {
        state.tap(tap)
        plain.tap(tap)
        (chosen, is_open) = (0, false)
      }
      :forgive(is_more) => {
        level = plain.forgiveness
        state.forgive_more(if is_more { 1 } else { -1 })
        plain.forgive_more(if is_more { 1 } else { -1 })
        if plain.forgiveness != level { (chosen, is_open) = (0, false) }
      }
      :choose(row) if before.size > 0 => {
        (chosen, is_open) = (row % before.size, false)
        state.select(chosen)
      }
      :choose(_) => {}
      :pin => {
        state.toggle_pin()
        if not is_open and before.get(chosen) is some((cue, _)) {
          if pinned.find(cue) is some(at) { _ = pinned.remove(at) } else { pinned.push(cue) }
          below = before[min(chosen + 1, before.size - 1)]
          chosen = model_list(plain, pinned).find(below) else panic("it's still listed")
        }
      }
      :open => {
        state.open(state.selected)
        is_open = not plain.matches.is_empty()
      }
    }

    list = model_list(plain, pinned)
    expect List.filled_by(state.rows.size, row => (state.rows[row].cue, state.match_in(row)))
      == list
    expect state.pins.keys().sorted() == pinned.sorted() and state.selected == chosen
    expect state.opened() == if is_open { list[chosen].1 } else { none }
  }
}

test "pins, the list and the choice are as in a slow model" (steps: List<Step>) {
  expect_as_modeled(App.new(helpers.demo_library(), []), steps.first_items(40))
}

// Generated steps seldom pin many cues. These cues all have one title, and there may be none.
test "so they are with many pins, among exact and approximate matches" {
  var rng = random.new(1)
  for _ in 0..200 {
    texts = List.filled_by(rng.below(30), _ => {
      "title: Dawn\nHarp: {List.filled_by(6, _ => Degree.all[rng.below(3)].note).join(" ")}"
    })

    steps = List.filled_by(50, _ => match rng.below(10) {
      0 | 1 => Step.tap(:letter(Degree.all[rng.below(3)].letter))
      2 => Step.tap([Tap.undo, Tap.clear, Tap.switch_mode, Tap.direction(:up)][rng.below(4)])
      3 => Step.forgive(rng.below(2) == 0)
      4 | 5 => Step.choose(u8(rng.below(256)))
      6 => Step.open
      else => Step.pin
    })

    expect_as_modeled(App.new(helpers.library_of(texts.map(text => text[..])), []), steps)
  }
}
