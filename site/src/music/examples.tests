import ./helpers { chords_of, rhythm_of, tune }
import ./keys { Mode }

test "every example can be played in every key" {
  music_key = MusicKey { tonic: each(0..12), mode: each(Mode.major, Mode.minor) }
  expect Example.all.all(example => example.song(music_key).steps.size == 8)
}

test "the canon has its own chords and tune" {
  song = Example.canon.song(MusicKey { tonic: 2 })
  expect chords_of(song) == "D A Bm F♯m G D G A" and tune(song) == "F#5 E5 D5 C#5 B4 A4 B4 C#5"
}

test "every example lingers on its last chord" {
  for example in Example.all {
    expect rhythm_of(example.song(MusicKey {})) == "1 1 1 1 1 1 1 2"
  }
}
