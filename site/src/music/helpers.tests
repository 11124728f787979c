// These let a test name its pads and notes as a musician would.
import ./board { Pad, Place, pad_count }
import ./keys { MusicKey }
import ./pitch { Note }
import ./rhythm { Tempo }
import ./song { Song }
import ./stroke { Spot, Stroke }
import ./voices { Voice, Voicing }

const class_names: List<Text> = ["C", "C#", "D", "Eb", "E", "F", "F#", "G", "G#", "A", "Bb", "B"]

pub fn note(name: Str) -> Note {
  for number in 0..128 {
    if name_of(number) == name { return number }
  }

  panic("no note is called {name}")
}

pub fn name_of(number: Note) -> Text { "{class_names[number % 12]}{number / 12 - 1}" }

// Reads four notes from the bass up, such as "C3 G3 E4 C5".
pub fn voicing_of(names: Str) -> Voicing {
  [bass, tenor, alto, soprano] = names.split(' ').list().map(note) else panic("needs four notes")
  Voicing { bass, tenor, alto, soprano }
}

pub fn spelled(voicing: Voicing) -> Text {
  Voice.all.map(voice => name_of(voicing.get(voice))).join(" ")
}

// The pad that has this name in C major.
pub fn pad_named(name: Str) -> Pad {
  pads = List.filled_by(pad_count, place => Pad { music_key: MusicKey {}, place })
  pads.first_where(pad => pad.chord().name() == name) else panic("no pad is called {name}")
}

// Presses each of these pads in turn, as in "C F G7".
pub fn press_all(edit song: Song, chords: Str) {
  for name in chords.split(' ') {
    if not song.press(pad_named(name).place) { panic("{name} was refused") }
  }
}

pub fn song_of(chords: Str) -> Song {
  var song = Song()
  press_all(edit song, chords)
  song
}

pub fn chords_of(song: Song) -> Text {
  song.steps.map(step => step.request.pad.chord().name()).join(" ")
}

pub fn tune(song: Song) -> Text {
  song.steps.map(step => name_of(step.voicing.soprano)).join(" ")
}

// Everything that a player can do to a song, for tests that generate their own.
pub type Move =
  | press(Place)
  | choose(MusicKey)
  | speed(Tempo)
  | pin(Voice, Note)
  | unpin(Voice)
  | drag(from: u8, to: u8, note: Note)
  | remove(at: u8)

pub fn played(moves: [Move]) -> Song {
  var song = song_of("C G")
  for move in moves {
    size = song.steps.size
    match move {
      :press(place) => _ = song.press(place)
      :choose(music_key) => song.music_key = music_key
      :speed(tempo) => song.tempo = tempo
      :pin(voice, wanted) => song.pin_toward(voice, :near(wanted))
      :unpin(voice) => if size > 0 { song.unpin(size - 1, voice) }
      :remove(at) => if size > 0 { song.remove(Int(at) % size) }
      :drag(from, to, wanted) => {
        var stroke = Stroke.start(edit song, Spot { time: F64(from) / 20.0 - 1.0, note: 72 })
        stroke.move_to(edit song, Spot { time: F64(to) / 20.0 - 1.0, note: wanted })
      }
    }
  }

  song
}
