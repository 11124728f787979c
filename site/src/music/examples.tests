import ./helpers { chords_of, rhythm_of, song_of, tune }
import ./keys { Mode }
import ./rhythm { Rhythm }
import ./song_code

test "every example can be played in every key" {
  music_key = MusicKey { tonic: each(0..12), mode: each(Mode.major, Mode.minor) }
  expect Example.all.all(example => example.song(music_key).steps.size == 8)
}

test "the canon has its own chords and tune" {
  song = Example.canon.song(MusicKey { tonic: 2 })
  expect chords_of(song) == "D A Bm F♯m G D G A" and tune(song) == "F#5 E5 D5 C#5 B4 A4 B4 C#5"
}

test "every example lingers on its last chord" {
  for example in Example.all {
    expect rhythm_of(example.song(MusicKey {})) == "1 1 1 1 1 1 1 2"
  }
}

test "every example is known for one, after a reload, a new key or a new speed" {
  music_key = MusicKey { tonic: each(0..12), mode: each(Mode.major, Mode.minor) }
  for example in Example.all {
    var song = song_code.decode(song_code.encode(example.song(music_key, tempo: 45)))
      else panic("it reads back")
    expect is_example(song)
    (song.music_key, song.tempo) = (MusicKey { tonic: 2 }, 90)
    expect is_example(song)
  }
}

test "any edit makes an example the player's own" {
  var song = each(Example.canon, Example.sevenths, Example.pedal).song(MusicKey {})
  match each("press", "remove", "pin", "melody", "length", "rest") {
    "press" => expect song.press(0)
    "remove" => song.remove(7)
    "pin" => expect song.pin(:alto, song.steps[7].voicing.alto)
    "melody" => song.bend_melody(3, :above(song.steps[3].voicing.soprano))
    "length" => song.set_rhythm(0, Rhythm { length: 3 })
    else => song.set_rhythm(0, Rhythm { length: 2, rest: 1 })
  }

  expect not is_example(song)
}

expect not is_example(Song()) and not is_example(song_of("C G Am Em F C F G"))
