// Takes each note's name, start and end. Returns the melody with each note's bar, and a slash
// between phrases.
fn heard(notes: [(Str, Tick, Tick)]) -> Text {
  played = notes.map(((name, start, end)) => {
    number = (pitch.parse(name) else panic("{name} isn't a pitch")).number()
    Played { channel: 1, number: Int(number), start, end }
  })

  music = part_of("Piano", played, Meter.new(480, []))
  music.phrases
    .map(
      phrase => music.notes[phrase.start..phrase.end]
        .map(note => "{note.pitch}@{note.bar}")
        .join(" ")
    )
    .join(" / ")
}

test "a chord has the notes that start less than a 32nd note after its first" {
  expect heard([("C4", 0, 400), ("G4", 30, 400), ("E4", 59, 400)]) == "G4@1"
  expect heard([("C4", 0, 400), ("E4", 30, 400), ("G4", 60, 400)]) == "E4@1 G4@1"
}

test "a note is left out if a higher one sounds through its whole first half" {
  expect heard([("G4", 0, 779), ("F4", 480, 1080)]) == "G4@1 F4@1"
  expect heard([("G4", 0, 780), ("F4", 480, 1080)]) == "G4@1"
  expect heard([("G4", 0, 780), ("F4", 480, 1081)]) == "G4@1 F4@1"
}

test "the higher note needn't be melody itself" {
  expect heard([("C5", 0, 240), ("G4", 0, 1920), ("E4", 480, 960), ("A4", 960, 1440)])
    == "C5@1 A4@1"
  expect heard([("C5", 0, 1500), ("G4", 480, 1920), ("E4", 1500, 1800)]) == "C5@1"
}

test "a short note doesn't end a longer one of its pitch" {
  expect heard([("G4", 0, 1920), ("G4", 240, 300), ("E4", 480, 960)]) == "G4@1 G4@1"
}

test "a doubled top note is the longest, and then the earliest" {
  expect heard([("G4", 0, 800), ("C4", 480, 600), ("C4", 500, 1400)]) == "G4@1 C4@1"
  expect heard([("C4", 1870, 2070), ("C4", 1850, 2050)]) == "C4@1"
}

test "a melody note is in the bar where it starts, even if its chord began before" {
  expect heard([("C3", 1850, 2400), ("C5", 1900, 2400)]) == "C5@2"
}

test "a note of no length is only under one that's still sounding" {
  expect heard([("G4", 0, 480), ("F4", 480, 480)]) == "G4@1 F4@1"
  expect heard([("G4", 0, 481), ("F4", 480, 480)]) == "G4@1"
}

test "any note keeps a bar from being silent, melody or not" {
  expect heard([("C5", 0, 1979), ("D5", 7680, 7700)]) == "C5@1 / D5@5"
  expect heard([("C5", 0, 480), ("C3", 0, 1980), ("D5", 7680, 7700)]) == "C5@1 D5@5"
  expect heard([("C5", 0, 1900), ("C3", 1000, 1980), ("D5", 7680, 7700)]) == "C5@1 D5@5"
}
