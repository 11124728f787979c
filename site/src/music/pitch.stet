// Notes, the distances between them, and their names.

// A note is numbered as in MIDI: middle C is 60, and each semitone adds one.
pub type Note = Int where 0 <= it <= 127

// A note without its octave, where C is 0 and B is 11.
pub type PitchClass = Int where 0 <= it < 12

pub fn class_of(note: Note) -> PitchClass { note % 12 }

pub table Interval   | semitones: Int | letters: Int {
  unison             | 0              | 0
  minor_second       | 1              | 1
  second             | 2              | 1
  minor_third        | 3              | 2
  major_third        | 4              | 2
  fourth             | 5              | 3
  flat_fifth         | 6              | 4
  fifth              | 7              | 4
  minor_sixth        | 8              | 5
  major_sixth        | 9              | 5
  diminished_seventh | 9              | 6
  minor_seventh      | 10             | 6
  major_seventh      | 11             | 6
}

pub table Letter | label: Str | natural: PitchClass {
  c              | "C"        | 0
  d              | "D"        | 2
  e              | "E"        | 4
  f              | "F"        | 5
  g              | "G"        | 7
  a              | "A"        | 9
  b              | "B"        | 11
}

// A pitch class with the letter that it's written under, which tells G♯ from A♭.
pub data Tone { letter: Letter, class: PitchClass }

pub fn Tone.up(self, interval: Interval) -> Tone {
  Tone {
    letter: Letter.all[(Int(@letter) + interval.letters) % 7],
    class: (@class + interval.semitones) % 12,
  }
}

// A white key always gets its plain name, since E♯ or a double flat would only puzzle a beginner.
pub fn Tone.name(self) -> Text {
  if white_key(@class) is some(letter) { return letter.label }

  is_sharp = (@class - @letter.natural).floor_mod(12) < 6
  neighbor = white_key(if is_sharp { @class - 1 } else { @class + 1 })
    else panic("a black key lies between two white ones")
  if is_sharp { "{neighbor.label}♯" } else { "{neighbor.label}♭" }
}

fn white_key(class: Int) -> Letter? { Letter.all.first_where(letter => letter.natural == class) }
