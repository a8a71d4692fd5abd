// Pitches as a composer spells them, such as C4, F#5 and Bb3. C4 is middle C.

pub table Letter | semitones: u8 {
  c              | 0
  d              | 2
  e              | 4
  f              | 5
  g              | 7
  a              | 9
  b              | 11
}

pub table Accidental | sign: Str | semitones: Int {
  double_flat        | "bb"      | -2
  flat               | "b"       | -1
  natural            | ""        | 0
  sharp              | "#"       | 1
  double_sharp       | "##"      | 2
}

pub type Octave = Int where 0 <= it <= 9

// A pitch as MIDI numbers it, whatever its spelling. Middle C is 60.
pub type Number = u8

pub data Pitch { letter: Letter, accidental: Accidental = :natural, octave: Octave }

pub Pitch is Shown {
  fn text(self) -> Text { "{@letter.name.upper_ascii()}{@accidental.sign}{@octave}" }
}

pub fn Pitch.number(self) -> Number {
  u8(12 * (@octave + 1) + @letter.semitones + @accidental.semitones)
}

// Returns the semitones up to `other`, which are negative if it's lower.
pub fn Pitch.interval_to(self, other: Pitch) -> Int { Int(other.number()) - Int(@number()) }

pub fn parse_letter(char: Char) -> Letter? { Letter.from_name("{char.lower_ascii()}") }

pub fn parse(text: Str) -> Pitch? {
  if text.size < 2 or not text.is_ascii() { return none }
  letter = try parse_letter(Char(text[0]))
  sign = text[1..text.size - 1]
  accidental = try Accidental.all.first_where(each => each.sign == sign)
  octave = try Octave.of(try text[text.size - 1].to_digit(10))
  Pitch { letter, accidental, octave }
}

// The numbers that MIDI has for notes, from A0 up.
pub type Playable = Int where 21 <= it <= 127

const spellings: [(Letter, Accidental); 12] = [
  (:c, :natural),
  (:c, :sharp),
  (:d, :natural),
  (:e, :flat),
  (:e, :natural),
  (:f, :natural),
  (:f, :sharp),
  (:g, :natural),
  (:a, :flat),
  (:a, :natural),
  (:b, :flat),
  (:b, :natural),
]

pub fn spell(number: Playable) -> Pitch {
  claim result.number() == number

  (letter, accidental) = spellings[number % 12]
  Pitch { letter, accidental, octave: number / 12 - 1 }
}

// Returns the natural with this letter that's closest on the staff, which is at most a fourth away.
pub fn Pitch.nearest(self, letter: Letter) -> Pitch {
  steps = Int(letter) - Int(@letter)
  octaves = if steps > 3 { -1 } else if steps < -3 { 1 } else { 0 }
  Pitch { letter, octave: Octave.of(@octave + octaves) else @octave }
}

// Returns none beyond a double sharp or a double flat.
pub fn Pitch.altered(self, semitones: Int) -> Pitch? {
  wanted = @accidental.semitones + semitones
  Pitch { ..self, accidental: try Accidental.all.first_where(each => each.semitones == wanted) }
}

// Returns none beyond the lowest or the highest octave.
pub fn Pitch.octaves_up(self, octaves: Int) -> Pitch? {
  Pitch { ..self, octave: try Octave.of(@octave + octaves) }
}
