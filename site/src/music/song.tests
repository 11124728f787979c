import ./helpers { chords_of, press_all, song_of, spelled }

test "each press leads on from the one before" {
  expect song_of("C F").steps.map(step => spelled(step.voicing)) == ["C3 G3 E4 C5", "F2 A3 F4 C5"]
}

test "a new key leaves the chords that were already played" {
  var song = song_of("C G")
  song.music_key = MusicKey { tonic: 4, mode: :minor }
  expect song.press(0) and chords_of(song) == "C G Em"
}

test "a full song forgets its oldest chord" {
  var song = song_of("Am Dm")
  for _ in 2..128 { press_all(edit song, "C") }
  expect chords_of(song).starts_with("Am Dm C ")
  press_all(edit song, "G")
  expect song.steps.size == 128
  expect chords_of(song).starts_with("Dm C ") and chords_of(song).ends_with(" C G")
}
