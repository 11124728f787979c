// Short songs that show what the page can do. They're made by the same moves that a player has, so
// they work in any key.
import ./board { Place }
import ./keys { MusicKey }
import ./rhythm { Tempo, two_beats, usual_tempo }
import ./song { Song }

pub table Example | title: Str {
  canon           | "A melody"
  sevenths        | "Slow jazz"
  pedal           | "A pinned bass"
}

table places(example: Example) -> [Place; 8] {
  :canon    => [0, 4, 5, 2, 3, 0, 3, 4]
  :sevenths => [7, 10, 13, 16, 12, 8, 11, 7]
  :pedal    => [0, 3, 17, 7, 8, 19, 18, 0]
}

// This is the tune of Pachelbel's canon, in semitones from the key's home note.
const major_tune = [4, 2, 0, -1, -3, -5, -3, -1]
const minor_tune = [3, 2, 0, -2, -4, -5, -4, -2]

pub fn Example.song(self, music_key: MusicKey, tempo: Tempo = usual_tempo) -> Song {
  var song = Song(music_key, tempo: tempo)
  for at, place in places(self) {
    if not song.press(place) { panic("an example's pads are never dimmed") }
    match self {
      :canon => song.bend_melody(at, :near(tune_note(music_key, at)))
      :pedal => _ = song.pin(:bass, song.steps[0].voicing.bass)
      :sevenths => {}
    }
  }

  // The song breathes before it starts again.
  song.set_rhythm(song.steps.size - 1, two_beats)
  song
}

// Whether this is an example as it was made, whatever the board's key and the speed are now.
pub fn is_example(song: Song) -> Bool {
  first = song.steps.first() else return false
  Example.all.any(example => {
    song.steps.size == places(example).size
      and example.song(first.request.pad.music_key).has_same_music(song)
  })
}

fn tune_note(music_key: MusicKey, at: Int) -> Int {
  // With its home note between F♯4 and F5, the whole tune is in the soprano's range.
  home = 66 + (music_key.tonic + 6) % 12
  home + (if music_key.mode == :major { major_tune[at] } else { minor_tune[at] })
}
