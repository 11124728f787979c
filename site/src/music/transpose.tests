import ./board { pad_count }
import ./helpers { chords_of, note, notes_of, song_of, tune }
import ./keys { Mode }
import ./song { Song, Stuck }

fn moved(take song: Song, direction: Direction, times: Int = 1) -> Song {
  for _ in 0..times { song.transpose(direction) }
  song
}

test "below C comes B, and above B comes C" {
  song = moved(song_of("C G Am"), :lower)
  expect song.music_key.name() == "B major" and chords_of(song) == "B F♯ G♯m"
  expect notes_of(song) == "B2 F#3 Eb4 B4, F#2 F#3 C#4 Bb4, G#2 Eb3 B3 G#4"
  expect moved(song, :higher) == song_of("C G Am")
}

test "each chord moves from its own key, and the board from its own" {
  var song = song_of("C G")
  song.music_key = MusicKey { tonic: 9, mode: :minor }
  expect song.press(0) and song.press(11)
  song.music_key = MusicKey { tonic: 7, mode: :minor }
  song.transpose(:higher)
  expect chords_of(song) == "D♭ A♭ B♭m F7" and song.music_key.name() == "G♯ minor"
}

test "every pad of every key becomes the pad that the next key has in its place" {
  (mode, tonic) = (each(Mode.major, Mode.minor), each(0..12))
  for place in 0..pad_count {
    var song = Song(MusicKey { tonic, mode })
    expect song.press(place)
    song.transpose(:higher)
    expect song.steps[0].request.pad
      == Pad { music_key: MusicKey { tonic: (tonic + 1) % 12, mode }, place }
  }
}

test "pins and melody notes move in every chord, even a pin on a note outside the chord" {
  var song = song_of("C")
  expect song.set_melody(0, note("D5")) and song.pin(:soprano, note("D5"))
  expect song.press(4) and song.pin(:tenor, note("G3"))
  song.unpin(1, :soprano)
  song.transpose(:higher)
  expect song.steps.map(step => step.request.melody) == [some(note("Eb5")), none]
  expect song.steps[0].request.pins == Pins { ..voices.no_pins, soprano: note("Eb5") }
  expect song.steps[1].request.pins == Pins { ..voices.no_pins, tenor: note("G#3") }
}

test "a tune that would leave the soprano's range stops the whole move, pinned or not" {
  var song = song_of("C G")
  expect song.set_melody(1, note("G5"))
  if each(true, false) { expect song.pin(:soprano, note("G5")) }

  song = moved(song, :higher, times: 2)
  before = copy song
  expect song.transpose(:higher) fails Stuck { at: 1 }
  expect song == before and tune(song) == "D5 A5"
}

test "so does a pin that would leave its voice's range, even in an earlier chord" {
  var song = song_of("C F")
  expect song.pin(:bass, note("F2")) and song.press(1)
  song.unpin(2, :bass)
  song.transpose(:lower)
  expect song.transpose(:lower) fails Stuck { at: 1 }
}
