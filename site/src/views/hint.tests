import ../music/helpers { note, song_of }

test "a full song says that it will lose its oldest chord, even while a voice is pinned" {
  var song = song_of("C ".repeat(128).trim())
  expect song.pin(:alto, note("E4"))
  expect hint(song, 8)
    == "The song is full, so each new chord pushes out the oldest. 8 pads fit the pins."
}
