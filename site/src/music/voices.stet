// The four voices, and the notes that they can reach.
import ./pitch { Note, Tone, class_of }

// These are a choir's usual ranges: E2 to C4, C3 to G4, G3 to D5, and C4 to A5.
pub table Voice | label: Str | lowest: Note | highest: Note {
  bass          | "Bass"     | 40           | 60
  tenor         | "Tenor"    | 48           | 67
  alto          | "Alto"     | 55           | 74
  soprano       | "Soprano"  | 60           | 81
}

pub fn Voice.reaches(self, note: Note) -> Bool { @lowest <= note <= @highest }

// Where the player would like a voice to go: toward the pointer, or on from its note by an arrow
// key.
pub type Aim = near(Int) | above(Note) | below(Note)

pub spec fn Aim.accepts(self, found: Note?) -> Bool {
  note = found else return false
  match self {
    :near(_) => true
    :above(start) => note > start
    :below(start) => note < start
  }
}

// The notes in this voice's range that would satisfy the aim, with the best first.
pub fn Voice.notes_toward(self, aim: Aim) -> List<Note> {
  claim every note: Note { result.has(note) == (@reaches(note) and aim.accepts(note)) }

  var range = List<Note>()
  for note in @lowest..=@highest { range.push(note) }
  prove every note: Note { range.has(note) == @reaches(note) }
  match aim {
    :near(wanted) => range.sorted_by(note => (note - wanted).abs())
    :above(start) => range.filter(note => note > start)
    :below(start) => range.filter(note => note < start).reversed()
  }
}

// One value for each voice.
pub data Quartet<T> { bass: T, tenor: T, alto: T, soprano: T }

pub fn Quartet.get<T: Copy>(self, voice: Voice) -> T {
  match voice {
    :bass => @bass
    :tenor => @tenor
    :alto => @alto
    :soprano => @soprano
  }
}

pub fn Quartet.set(edit self, voice: Voice, take value: T) {
  match voice {
    :bass => @bass = value
    :tenor => @tenor = value
    :alto => @alto = value
    :soprano => @soprano = value
  }
}

// The note that each voice sings.
pub type Voicing = Quartet<Note>

// The note that each voice is pinned to, if it has one.
pub type Pins = Quartet<Note?>

pub const no_pins = Pins { bass: none, tenor: none, alto: none, soprano: none }

pub fn includes(voicing: Voicing, tone: Tone) -> Bool {
  class_of(voicing.bass) == tone.class
    or class_of(voicing.tenor) == tone.class
    or class_of(voicing.alto) == tone.class
    or class_of(voicing.soprano) == tone.class
}
