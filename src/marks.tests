// Takes a passage as the symbols of its marks.
fn strip_text(symbols: Str, room: Size) -> Text {
  columns = symbols.chars.map(char => {
    mark = Mark.all.first_where(each => symbol(each) == "{char}") else panic("{char} isn't a mark")
    Column { mark, tap: 0, note: 0 }
  })

  strip(columns, room).map(run => run.text).join("")
}

test strip_text {
  "●●●●●×●●?●+", 11 => "●●●●●×●●?●+"
  "●●●●●×●●?●+", 10 => "●●●…×●●?●+"
  "●●●●●×●●?●+", 8  => "●…×●●?●+"
  "●●●●●×●●?●+", 6  => "…×…?●+"
  "●●●●●×●●?●+", 5  => "×?+"
  "●●●●●×●●?●+", 0  => "×?+"
  "●●●●●", 3        => "●●…"
  "", 3             => ""
}
