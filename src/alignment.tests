import random
import ./helpers { Case, Low, by_pitch, by_shape, line_of }
import ./query { Query }

// Returns the first letter of each mark, or a dot for a note that fits.
fn marks(query: Query, names: Str) -> Text {
  line = line_of(names)
  found = fit.best(query, line) else panic("no fit")
  columns(found, query.tap_count(), line.size)
    .map(column => if column.mark is :fits { "." } else { column.mark.name[..1] })
    .join("")
}

const theme = "D4 A4 G4 F4 E4 F4 G4 C5 A4 D4"

test "each kind of slip gets its own mark" {
  expect marks(by_pitch(theme), "C3 {theme} C3") == ".........."
  expect marks(by_pitch(theme), "D4 B4 G4 F4 E4 G4 C5 B4 A4 D4") == ".w...m..o.."
  expect marks(by_shape("susd"), "C4 D4 C4 G4 G4 E4") == ".o...."
}

test "a tap beyond either end of the cue is missing, and not wrong" {
  expect marks(by_pitch(theme), "A4 G4 F4 E4 F4 G4 C5 C3") == "m.......wm"
  expect marks(by_pitch(theme, :plenty), "C3 G4 F4 E4 F4 G4 C5 A4 D4") == "mw........"
}

test "the marks cover every tap and a run of notes, and there's one for each slip" (case: Case) {
  found = fit.best(case.query(), case.line()) else return
  laid = columns(found, case.taps.size, case.notes.size)
  taps = laid.filter(column => column.mark is not :ornament).map(column => column.tap)
  notes = laid.filter(column => column.mark is not :missing).map(column => column.note)
  expect taps == List.filled_by(case.taps.size, at => Size(at))
  expect notes == List.filled_by(notes.size, at => Size(notes[0] + at))
  expect notes[0] + notes.size <= case.notes.size
  expect laid.count(column => column.mark is not :fits) == found.slips
}

// Listens to every passage note by note, by the rules in NOTES.md.
fn expect_true_marks(case: Case) {
  for found in fit.all(case.query(), case.line()) {
    shift = case.notes[found.anchors[0].note] - case.taps[found.anchors[0].tap]
    var last_fit: Int? = none
    for column in columns(found, case.taps.size, case.notes.size) {
      if column.mark is :fits | :wrong {
        expect case.is_right(column.tap, column.note, shift, last_fit) == (column.mark is :fits)
      }

      if column.mark is :fits { last_fit = column.note }
      if column.mark is :wrong | :missing { last_fit = none }
    }
  }
}

test "a note is marked wrong only if it is" (case: Case) { expect_true_marks(case) }

test "a right note near the end of a later passage isn't marked wrong" {
  expect_true_marks(Case {
    is_shape: false,
    taps: [0, 1, 1, 1, 0, 0, 1],
    notes: [0, 1, 0, 0, 1, 1, 0, 0, 1, 0, 1, 1, 0, 0, 1, 1],
    forgiveness: :plenty,
  })

  expect_true_marks(Case {
    is_shape: true,
    taps: [1, 0, 1],
    notes: [1, 0, 2, 2, 0],
    forgiveness: :plenty,
  })
}

fn expect_no_shared_note(case: Case) {
  notes = fit.all(case.query(), case.line())
    .flat_map(found => columns(found, case.taps.size, case.notes.size))
    .filter(column => column.mark is not :missing)
    .map(column => column.note)
  expect Set.of(notes).size == notes.size
}

test "no note is in two passages" (case: Case) { expect_no_shared_note(case) }

// With so few heights, passages crowd each other far more often than in generated cases.
test "passages that compete for notes are marked truly, share none and begin with the best" {
  var rng = random.new(1)
  for _ in 0..10_000 {
    heights = 2 + rng.below(2)
    case = Case {
      is_shape: rng.below(2) == 0,
      taps: List.filled_by(2 + rng.below(12), _ => Low(rng.below(heights))),
      notes: List.filled_by(16, _ => Low(rng.below(heights))),
      forgiveness: if rng.below(2) == 0 { :a_few } else { :plenty },
    }

    expect_true_marks(case)
    expect_no_shared_note(case)
    expect fit.all(case.query(), case.line()).first() == fit.best(case.query(), case.line())
  }
}
