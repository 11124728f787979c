// These let a test name its pads and notes as a musician would.
import ./board { Pad, pad_count }
import ./keys { MusicKey }
import ./pitch { Note }
import ./song { Song }
import ./voices { Voice, Voicing }

const class_names: List<Text> = ["C", "C#", "D", "Eb", "E", "F", "F#", "G", "G#", "A", "Bb", "B"]

pub fn note(name: Str) -> Note {
  for number in 0..128 {
    if name_of(number) == name { return number }
  }

  panic("no note is called {name}")
}

pub fn name_of(number: Note) -> Text { "{class_names[number % 12]}{number / 12 - 1}" }

// Reads four notes from the bass up, such as "C3 G3 E4 C5".
pub fn voicing_of(names: Str) -> Voicing {
  [bass, tenor, alto, soprano] = names.split(' ').list().map(note) else panic("needs four notes")
  Voicing { bass, tenor, alto, soprano }
}

pub fn spelled(voicing: Voicing) -> Text {
  Voice.all.map(voice => name_of(voicing.get(voice))).join(" ")
}

// The pad that has this name in C major.
pub fn pad_named(name: Str) -> Pad {
  pads = List.filled_by(pad_count, place => Pad { music_key: MusicKey {}, place })
  pads.first_where(pad => pad.chord().name() == name) else panic("no pad is called {name}")
}

// Presses each of these pads in turn, as in "C F G7".
pub fn press_all(edit song: Song, chords: Str) {
  for name in chords.split(' ') {
    if not song.press(pad_named(name).place) { panic("{name} was refused") }
  }
}

pub fn song_of(chords: Str) -> Song {
  var song = Song {}
  press_all(edit song, chords)
  song
}

pub fn chords_of(song: Song) -> Text {
  song.steps.map(step => step.request.pad.chord().name()).join(" ")
}

pub fn tune(song: Song) -> Text {
  song.steps.map(step => name_of(step.voicing.soprano)).join(" ")
}
