// These let a test name its pads and notes as a musician would.
import ./board { Pad, Place, pad_count }
import ./keys { MusicKey }
import ./pitch { Note }
import ./rhythm { Rhythm, Tempo }
import ./song { Song, max_steps }
import ./stroke { Spot, Stroke }
import ./transpose { Direction }
import ./voices { Voice, Voicing }

const class_names: List<Text> = ["C", "C#", "D", "Eb", "E", "F", "F#", "G", "G#", "A", "Bb", "B"]

pub fn note(name: Str) -> Note {
  for number in 0..128 {
    if name_of(number) == name { return number }
  }

  panic("no note is called {name}")
}

pub fn name_of(number: Note) -> Text { "{class_names[number % 12]}{number / 12 - 1}" }

// Reads four notes from the bass up, such as "C3 G3 E4 C5".
pub fn voicing_of(names: Str) -> Voicing {
  [bass, tenor, alto, soprano] = names.split(' ').list().map(note) else panic("needs four notes")
  Voicing { bass, tenor, alto, soprano }
}

pub fn spelled(voicing: Voicing) -> Text {
  Voice.all.map(voice => name_of(voicing.get(voice))).join(" ")
}

// The pad that has this name in C major.
pub fn pad_named(name: Str) -> Pad {
  pads = List.filled_by(pad_count, place => Pad { music_key: MusicKey {}, place })
  pads.first_where(pad => pad.chord().name() == name) else panic("no pad is called {name}")
}

// Presses each of these pads in turn, as in "C F G7".
pub fn press_all(edit song: Song, chords: Str) {
  for name in chords.split(' ') {
    if not song.press(pad_named(name).place) { panic("{name} was refused") }
  }
}

pub fn song_of(chords: Str) -> Song {
  var song = Song()
  press_all(edit song, chords)
  song
}

// `beats` has each chord's length, and after a plus sign any rest, as in "2 0.5 1.5+2".
pub fn in_rhythm(chords: Str, beats: Str) -> Song {
  var song = song_of(chords)
  for at, word in beats.split(' ').list() {
    (length, rest) = word.cut('+')
    song.set_rhythm(at, Rhythm { length: halves_in(length), rest: halves_in(rest else "0") })
  }

  song
}

fn halves_in(beats: Str) -> Int {
  ((beats.to_float() else panic("{beats} isn't a number")) * 2.0).to_int_clamped(0, 99)
}

pub fn in_beats(halves: Int) -> Text {
  if halves % 2 == 0 { "{halves / 2}" } else { "{halves / 2}.5" }
}

pub fn rhythm_of(song: Song) -> Text {
  words = song.rhythms.map(rhythm => {
    length = in_beats(rhythm.length)
    if rhythm.rest == 0 { length } else { "{length}+{in_beats(rhythm.rest)}" }
  })

  words.join(" ")
}

pub fn chords_of(song: Song) -> Text {
  song.steps.map(step => step.request.pad.chord().name()).join(" ")
}

pub fn notes_of(song: Song) -> Text { song.steps.map(step => spelled(step.voicing)).join(", ") }

pub fn tune(song: Song) -> Text {
  song.steps.map(step => name_of(step.voicing.soprano)).join(" ")
}

// A place over chords of one beat, where the first bead is at 0.0 and the second at 1.0.
pub fn spot_along(beads: F64, height: Int) -> Spot {
  column = beads.round().to_int_clamped(0, max_steps)
  Spot { column, offset: beads - F64(column), note: height }
}

// Everything that a player can do to a song, for tests that generate their own.
pub type Move =
  | press(Place)
  | choose(MusicKey)
  | speed(Tempo)
  | time(at: u8, rhythm: Rhythm)
  | pin(Voice, Note)
  | unpin(Voice)
  | drag(from: u8, to: u8, note: Note)
  | remove(at: u8)
  | transpose(Direction, times: u8)

pub fn played(moves: [Move]) -> Song {
  var song = song_of("C G")
  for move in moves {
    size = song.steps.size
    match move {
      :press(place) => _ = song.press(place)
      :choose(music_key) => song.music_key = music_key
      :speed(tempo) => song.tempo = tempo
      :time(at, rhythm) => if size > 0 { song.set_rhythm(Int(at) % size, rhythm) }
      :pin(voice, wanted) => song.pin_toward(voice, :near(wanted))
      :unpin(voice) => if size > 0 { song.unpin(size - 1, voice) }
      :remove(at) => if size > 0 { song.remove(Int(at) % size) }
      :transpose(direction, times) => for _ in 0..=times % 12 {
        song.transpose(direction) catch _ { break }
      }
      :drag(from, to, wanted) => {
        var stroke = Stroke.start(edit song, spot_along(F64(from) / 20.0 - 1.0, 72))
        stroke.move_to(edit song, spot_along(F64(to) / 20.0 - 1.0, wanted))
      }
    }
  }

  song
}
