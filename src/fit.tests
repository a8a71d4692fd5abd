import random
import ./helpers { Case, Low, by_pitch, by_shape, line_of }
import ./query { Forgiveness }

const theme = "D4 A4 G4 F4 E4 F4 G4 C5 A4 D4"

fn slips(query: Query, names: Str) -> Int? { Int((try best(query, line_of(names))).slips) }

test "a quote in another key is exact, and is found where it first comes" {
  found = best(by_pitch("C4 G4 F4"), line_of("A3 A3 E4 D4 B3 F#4 E4")) else panic("no fit")
  expect found.slips == 0 and found.anchors.map(anchor => anchor.note) == [1, 2, 3]
}

test "one wrong, missing or ornamental note is one slip, wherever it is" {
  at = each(0..10)
  notes = theme.words().list()
  before = notes[..at].join(" ")
  after = notes[at + 1..].join(" ")
  expect slips(by_pitch(theme), "{before} B5 {after}") == 1
  expect slips(by_pitch(theme), "{before} {after}") == 1
  expect slips(by_pitch(theme), "{before} B5 {notes[at]} {after}") == if at == 0 { 0 } else { 1 }
}

test "a few slips are three, of which one may be in the first four notes" {
  expect slips(by_pitch(theme), "D4 B4 G4 F4 E4 G4 C5 B4 A4 D4") == 3
  expect slips(by_pitch(theme), "D4 B4 G4 F4 E4 G4 C5 B4 A4 C6") is none
  expect slips(by_pitch(theme), "D4 B4 B4 F4 E4 F4 G4 C5 A4 D4") is none
  expect slips(by_pitch(theme, :plenty), "D4 B4 B4 F4 E4 F4 G4 C5 A4 D4") == 2
  expect slips(by_pitch(theme, :nothing), "D4 B4 G4 F4 E4 F4 G4 C5 A4 D4") is none
}

test "ups and downs fit steps of any size, and leap over an ornament" {
  expect slips(by_shape("susd"), "C4 C4 C6 C6 B5") == 0
  expect slips(by_shape("susd"), "C4 D4 C4 G4 G4 E4") == 1
  expect slips(by_shape("susd"), "C4 D4 E4 F4 G4 A4") is none
}

test "nothing fits an empty line, and an empty melody fits nothing" {
  expect slips(by_pitch("C4", :plenty), "") is none and slips(by_shape("u", :plenty), "") is none
  expect slips(by_pitch(""), "C4") is none
}

test "a long melody on one note doesn't take long to refuse" {
  expect slips(by_pitch("C4 ".repeat(60) + "D4 E4 F4 G4 A4", :plenty), "C4 ".repeat(2000)) is none
}

// The model tries every way to lay the taps along the notes, in every key.
data Walk { tap: Int = 0, note: Int, slips: Int = 0, shift: Int, last_fit: Int? = none }

fn model_allowance(case: Case, taps_heard: Int) -> Int {
  (first, second) = if case.is_shape { (6, 12) } else { (4, 8) }
  match case.forgiveness {
    :nothing => 0
    :a_few => if taps_heard <= first { 1 } else if taps_heard <= second { 2 } else { 3 }
    :plenty => 4
  }
}

fn model_finishes(case: Case, walk: Walk, limit: Int) -> Bool {
  if walk.tap == case.taps.size { return true }
  has_note = walk.note < case.notes.size
  next = Walk { ..walk, tap: walk.tap + 1, note: walk.note + 1 }
  if has_note
      and case.is_right(walk.tap, walk.note, walk.shift, walk.last_fit)
      and model_finishes(case, Walk { ..next, last_fit: walk.note }, limit) {
    return true
  }

  slips = walk.slips + 1
  if slips > min(limit, model_allowance(case, walk.tap + 1)) or (case.is_shape and walk.tap == 0) {
    return false
  }

  wrong = Walk { ..next, slips, last_fit: none }
  missing = Walk { ..wrong, note: walk.note }
  ornament = Walk { ..walk, slips, note: walk.note + 1 }
  model_finishes(case, missing, limit)
    or (has_note and (model_finishes(case, wrong, limit) or model_finishes(case, ornament, limit)))
}

fn model_slips(case: Case) -> Int? {
  for limit in 0..=4 {
    for note in 0..case.notes.size {
      for shift in -4..=4 {
        if model_finishes(case, Walk { note, shift }, limit) { return limit }
      }
    }
  }

  none
}

fn expect_as_model(case: Case) {
  expect best(case.query(), case.line()).map(found => Int(found.slips)) == model_slips(case)
}

test "it finds as few slips as trying every way does" (case: Case) { expect_as_model(case) }

test "it agrees with the model on long melodies that are slightly damaged" {
  var rng = random.new(1)
  for _ in 0..400 {
    notes = List.filled_by(15, _ => Low(rng.below(5)))
    is_shape = rng.below(2) == 0
    var taps = copy notes[1..11]
    for _ in 0..rng.below(4) {
      at = rng.below(taps.size)
      if rng.below(3) > 0 { _ = taps.remove(at) }
      if rng.below(3) > 0 { taps.insert(at, Low(rng.below(5))) }
    }

    directions = List.filled_by(taps.size, at => {
      before = taps[max(at - 1, 0)]
      Low(if taps[at] > before { 0 } else if taps[at] < before { 1 } else { 2 })
    })

    forgiveness = Forgiveness.all[rng.below(3)]
    expect_as_model(Case {
      is_shape,
      taps: if is_shape { directions } else { taps },
      notes,
      forgiveness,
    })
  }
}
