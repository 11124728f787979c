// The rules that every arrangement has to keep. Which of the allowed ones sounds best is a matter
// for taste.stet.
import ./board { Pad }
import ./chord { Chord }
import ./keys { MusicKey }
import ./pitch { Note, class_of }
import ./voices { Pins, Voice, Voicing, includes, no_pins }

// What the player has asked of one chord. A pinned note has to belong to the chord, but a melody
// note, which the soprano sings, may lie outside it if it suits it.
pub data Request { pad: Pad, pins: Pins = no_pins, melody: Note? = none }

// Pinning the soprano to a new note takes the place of its melody note.
pub fn Request.with_pin(self, voice: Voice, note: Note) -> Request {
  claim result.pad == @pad
  claim result.melody == if voice != :soprano or @melody == note { @melody } else { none }
  claim every other: Voice {
    result.pins.get(other) == if other == voice { some(note) } else { @pins.get(other) }
  }

  var request = self
  request.pins.set(voice, note)
  if voice == :soprano and request.melody != note { request.melody = none }
  request
}

// One chord of a song. The page draws and sings only Steps, so these claims hold for all of it.
pub type Step { pub readonly request: Request, pub readonly voicing: Voicing }
  claim @request.has_fitting_melody() and @request.allows(@request.pad.chord(), @voicing)
  // The rest say what the player is promised, without relying on those. They do take a chord's
  // notes from its pad, which board.tests checks for every pad.
  claim 40 <= @voicing.bass <= 60 and 48 <= @voicing.tenor <= 67
  claim 55 <= @voicing.alto <= 74 and 60 <= @voicing.soprano <= 81
  claim @voicing.bass < @voicing.tenor < @voicing.alto < @voicing.soprano
  claim is_sung(@voicing, @request.pad.chord().root.class)
  claim if @request.pad.chord().third is some(third) { is_sung(@voicing, third.class) }
  claim every voice: Voice {
    if @request.pins.get(voice) is some(pinned) { @voicing.get(voice) == pinned }
  }
  claim if @request.melody is some(melody) { @voicing.soprano == melody }
  claim if @request.melody is some(melody) and not @request.pad.chord().has(melody) {
    is_in_key(@request.pad.music_key, melody) and not clashes(@request.pad, melody)
  }

spec fn is_sung(voicing: Voicing, class: Int) -> Bool {
  any voice: Voice { voicing.get(voice) % 12 == class }
}

spec fn is_in_key(music_key: MusicKey, note: Note) -> Bool {
  degree_of(music_key, note) is not none
}

// How many notes up the scale this one is, if it's in the scale.
pub spec fn degree_of(music_key: MusicKey, note: Note) -> Int? {
  match ((note + 12 - music_key.tonic) % 12, music_key.mode) {
    (0, _) => 0
    (2, _) => 1
    (3, :minor) | (4, :major) => 2
    (5, _) => 3
    (7, _) => 4
    (8, :minor) | (9, :major) => 5
    (10, :minor) | (11, :major) => 6
    else => none
  }
}

// A note clashes if it's a semitone above one of the chord's, or is written with the same letter.
pub spec fn clashes(pad: Pad, note: Note) -> Bool {
  degree = degree_of(pad.music_key, note) else return true
  letter = (Int(pad.music_key.home().letter) + degree) % 7
  chord = pad.chord()
  any part in [some(chord.root), chord.third, some(chord.fifth), chord.color] {
    part is some(tone) and (note % 12 == (tone.class + 1) % 12 or Int(tone.letter) == letter)
  }
}

spec fn keeps_the_rules(request: Request, voicing: Voicing) -> Bool {
  chord = request.pad.chord()
  Voicing { bass, tenor, alto, soprano } = voicing
  has_flat_fifth = chord.quality is :diminished | :half_diminished7 | :diminished7
  may_pass = is_in_key(request.pad.music_key, soprano) and not clashes(request.pad, soprano)
  (40 <= bass <= 60 and 48 <= tenor <= 67 and 55 <= alto <= 74 and 60 <= soprano <= 81)
    and bass < tenor < alto < soprano
    and is_sung(voicing, chord.root.class)
    and (if chord.third is some(third) { is_sung(voicing, third.class) } else { true })
    and (if chord.color is some(color) { is_sung(voicing, color.class) } else { true })
    and (not has_flat_fifth or is_sung(voicing, chord.fifth.class))
    and (is_in_chord(chord, bass) and is_in_chord(chord, tenor) and is_in_chord(chord, alto))
    and (is_in_chord(chord, soprano) or (request.melody is not none and may_pass))
    and (request.melody is none or request.melody == soprano)
    and every voice: Voice {
      request.pins.get(voice) is none or request.pins.get(voice) == voicing.get(voice)
    }
}

spec fn is_in_chord(chord: Chord, note: Note) -> Bool {
  any part in [some(chord.root), chord.third, some(chord.fifth), chord.color] {
    part?.class == note % 12
  }
}

pub fn Step.checked(request: Request, voicing: Voicing) -> Step? {
  // A pad is dimmed if nothing passes here, so this mustn't ask for more than the README does.
  claim (result is not none) == keeps_the_rules(request, voicing)
  claim if result is some(step) { step.request == request and step.voicing == voicing }

  if not request.has_fitting_melody() { return none }
  if not request.allows(request.pad.chord(), voicing) { return none }
  Step { request, voicing }
}

pub fn Request.has_fitting_melody(self) -> Bool { suits(@pad, @melody else return true) }

// A note of the key can lie outside the chord, as D does over C. But it mustn't grind a semitone
// above one of the chord's notes, or contradict one, as G would the G♯ of E7.
pub fn suits(pad: Pad, note: Note) -> Bool {
  claim result
    == (is_in_chord(pad.chord(), note)
      or (is_in_key(pad.music_key, note) and not clashes(pad, note)))

  chord = pad.chord()
  if chord.has(note) { return true }

  added = pad.music_key.scale().first_where(tone => tone.class == class_of(note)) else return false
  chord.tones().all(tone => added.class != (tone.class + 1) % 12 and added.letter != tone.letter)
}

// `chord` is the pad's. The caller works it out, since a search asks this thousands of times.
pub fn Request.allows(self, chord: Chord, voicing: Voicing) -> Bool {
  voicing.bass < voicing.tenor < voicing.alto < voicing.soprano
    and is_complete(chord, voicing)
    and @may_sing(chord, :bass, voicing.bass)
    and @may_sing(chord, :tenor, voicing.tenor)
    and @may_sing(chord, :alto, voicing.alto)
    and @may_sing(chord, :soprano, voicing.soprano)
}

pub fn Request.may_sing(self, chord: Chord, voice: Voice, note: Note) -> Bool {
  if not voice.reaches(note) { return false }
  if @pins.get(voice) is some(pinned) and note != pinned { return false }
  if voice == :soprano and @melody is some(melody) { return note == melody }
  chord.has(note)
}

// Only a plain fifth may be left out. Without any other note, the chord wouldn't be the one that
// its pad names.
fn is_complete(chord: Chord, voicing: Voicing) -> Bool {
  if chord.third is some(third) and not includes(voicing, third) { return false }
  if chord.color is some(color) and not includes(voicing, color) { return false }
  includes(voicing, chord.root)
    and (chord.quality.fifth == :fifth or includes(voicing, chord.fifth))
}
