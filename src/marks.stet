// How a mark looks. Each has a symbol of its own, so that it shows without colors too.
import extra/tui { Run, Style }
import ./alignment { Column, Mark }

pub table symbol(mark: Mark) -> Str {
  :fits     => "●"
  :wrong    => "×"
  :missing  => "?"
  :ornament => "+"
}

pub table style(mark: Mark) -> Style {
  :fits     => Style { color: :green }
  :wrong    => Style { color: :red, bold: true }
  :missing  => Style { color: :yellow, bold: true }
  :ornament => Style { color: :magenta, bold: true }
}

pub fn strip(columns: [Column]) -> List<Run> {
  columns.map(column => Run { text: symbol(column.mark), style: style(column.mark) })
}

pub fn legend() -> List<Run> {
  Mark.all.map(mark => Run { text: "{symbol(mark)} {mark.name}  ", style: style(mark) })
}
