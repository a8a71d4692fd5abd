fn named(text: Str) -> Pitch { parse(text) else panic("{text} isn't a pitch") }

test "pitches have MIDI's numbers" {
  numbers =
    ["C4", "A4", "F#5", "Bb3", "bb3", "Cb4", "B#3", "Cbb0", "B##9"].map(n => named(n).number())
  expect numbers == [60, 69, 78, 58, 58, 59, 60, 10, 133]
}

test "a pitch reads back as it's shown" (pitch: Pitch) { expect parse("{pitch}") == pitch }

test "other words aren't pitches" {
  expect parse(each("", "C", "4", "H4", "C10", "C-1", "C#b4", "C###4", "C♯4", "é4")) is none
}

test "a letter goes to the nearest octave" {
  expect Letter.all.map(letter => "{named("C4").nearest(letter)}").join(" ")
    == "C4 D4 E4 F4 G3 A3 B3"
  expect named("Bb4").nearest(:e) == named("E5")
  expect named("C0").nearest(:b) == named("B0")
}

test "a pitch isn't moved out of range" {
  expect named("F4").altered(1) == named("F#4") and named("F##4").altered(1) is none
  expect named("F4").octaves_up(-1) == named("F3") and named("F9").octaves_up(1) is none
}

test "a MIDI number is spelled with C#, Eb, F#, Ab and Bb" {
  expect List.filled_by(12, step => "{spell(60 + step)}").join(" ")
    == "C4 C#4 D4 Eb4 E4 F4 F#4 G4 Ab4 A4 Bb4 B4"
  expect "{spell(21)} {spell(127)}" == "A0 G9"
}
