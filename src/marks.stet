// How a mark looks. Each has a symbol of its own, so that it shows without colors too.
import extra/tui { Run, Style }
import ./alignment { Column, Mark }

pub table symbol(mark: Mark) -> Str {
  :fits     => "●"
  :wrong    => "×"
  :missing  => "?"
  :ornament => "+"
}

pub table style(mark: Mark) -> Style {
  :fits     => Style { color: :green }
  :wrong    => Style { color: :red, bold: true }
  :missing  => Style { color: :yellow, bold: true }
  :ornament => Style { color: :magenta, bold: true }
}

// Stands for two or more notes that fit.
const ellipsis = "…"

pub fn run_of(mark: Mark) -> Run { Run { text: symbol(mark), style: style(mark) } }

// Returns a passage's marks, one to a cell. To get them into `room` cells, it cuts short the
// longest stretches of notes that fit.
pub fn strip(columns: [Column], room: Size) -> List<Run> {
  claim shows_every_slip(result, columns)
  claim result.size <= max(room, alignment.slips_in(columns))
  claim if columns.size <= room { result.size == columns.size }

  for longest in reverse 1..min(room, columns.size) + 1 {
    runs = shortened(columns, longest)
    if runs.size <= room { return runs }
  }

  shortened(columns, 0)
}

// Gives each stretch of notes that fit at most `longest` cells.
fn shortened(columns: [Column], longest: Size) -> List<Run> {
  claim shows_every_slip(result, columns)
  claim result.size <= columns.size
  claim if longest == 0 { result.size == alignment.slips_in(columns) }
  claim if longest >= columns.size { result.size == columns.size }

  var runs = List<Run>(), stretch = 0
  for at, column in columns {
    invariant 0 <= stretch <= at and runs.size <= at

    stretch = if column.mark is :fits { stretch + 1 } else { 0 }
    if stretch > longest { continue }
    is_cut = column.mark is :fits and stretch == longest and columns.get(at + 1)?.mark == :fits
    runs.push(
      if is_cut { Run { text: ellipsis, style: style(:fits) } } else { run_of(column.mark) }
    )
  }

  runs
}

// There's a symbol of the right kind for each slip, and for nothing else.
pub spec fn shows_every_slip(runs: [Run], columns: [Column]) -> Bool {
  every mark: Mark {
    mark is :fits
      or runs.count(run => run.text == symbol(mark)) == columns.count(column => column.mark == mark)
  }
}

pub fn legend() -> List<Run> {
  Mark.all.map(mark => Run { text: "{symbol(mark)} {mark.name}  ", style: style(mark) })
}
