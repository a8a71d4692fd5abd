test "a format's ending counts in any case, and the rest of the name is the title" {
  (ending, format) = each(
    ("mid", Format.midi),
    ("MID", Format.midi),
    ("midi", Format.midi),
    ("MiDi", Format.midi),
    ("notes", Format.note_list),
    ("NoTeS", Format.note_list),
  )
  path = "act.1/Chase v1.2.{ending}"
  expect format_of(path) == format and title_of(path) == "Chase v1.2"
}

test "only the last ending of the file's own name counts" {
  expect format_of("a.mid.notes") == :note_list and title_of("a.mid.notes") == "a.mid"
  expect format_of("a.mid/b") is none and title_of("a.mid/b") == "b"
}

test "any other name has no format, and is its own title" {
  name = each("mid", "pyramid", "a.midx", "sketch.txt")
  expect format_of(name) is none and title_of(name) == name
}
