import ./helpers { Move, in_rhythm, played }

test "any song that can be played reads back the same" (moves: List<Move>) {
  song = played(moves)
  expect decode(encode(song)) == song
}

// Links that people have shared have to go on working.
expect decode("AAAAMDdASA") == in_rhythm("C", "2") and decode("AA") == Song()
expect decode("AAAAMDdASAADKTlBSAALKzdBRwAAMDdASA") == in_rhythm("C F G7 C", "1 1 1 2")

test "a code that's cut short anywhere is refused" (moves: List<Move>) {
  code = encode(played(moves))
  for size in 0..code.size { expect decode(code[..size]) is none }
}

test "a code has its keys, speed, pad, melody, pins and rhythm where the format says" {
  var song = Song(MusicKey { tonic: 9, mode: :minor })
  expect song.press(2) and song.pin(:tenor, 55) and song.set_melody(0, 74)
  song.music_key = MusicKey { tonic: 7 }
  chord: List<u8> = [21, 128 + 2, 48, 128 + 55, 64, 74]
  song.set_rhythm(0, Rhythm { length: 4 })
  expect decode(codec.base64_url([7] + chord)) == song
  song.set_rhythm(0, Rhythm { length: 3, rest: 5 })
  song.tempo = 90
  expect encode(song) == codec.base64_url([172, 1, 7, 90] + chord + [3, 5])
}

fn is_read(bytes: [u8]) -> Bool { decode(codec.base64_url(bytes)) is not none }

test "a code that's damaged, or that breaks a rule, is refused" {
  expect is_read([0, 0, 0, 48, 55, 64, 72])
  expect decode("") is none and decode("not a song!") is none
  expect not is_read([0, 0, 0, 48, 55, 64])
  expect not is_read([24, 0, 0, 48, 55, 64, 72]) and not is_read([0, 0, 21, 48, 55, 64, 72])
  expect not is_read([0, 0, 0, 48, 64, 55, 72])
}

test "a code's speed has to be from 30 to 160" {
  tempo: u8 = each(0, 29, 30, 160, 161)
  expect is_read([172, 0, 0, tempo]) == (tempo is 30 | 160)
}

test "a code's lengths and rests have to be within their limits" {
  halves: u8 = each(0, 1, 16, 17)
  expect is_read([172, 1, 0, 60, 0, 0, 48, 55, 64, 72, halves, 0]) == (halves is 1 | 16)
  expect is_read([172, 1, 0, 60, 0, 0, 48, 55, 64, 72, 2, halves]) == (halves <= 16)
}

test "the longest song reads back the same" {
  song = in_rhythm("C ".repeat(128).trim(), "8+8 ".repeat(128).trim())
  expect decode(encode(song)) == song
}

test "a code's melody note may lie outside its chord, but not outside the key or in a clash" {
  // These are D5, C♯5, F♯5 and F5, over a C chord in C major. Pinning the note doesn't excuse it.
  pin: u8 = each(0, 128)
  expect is_read([0, 0, 128, 48, 55, 64, 74 + pin])
  expect not is_read([0, 0, 128, 48, 55, 64, 73 + pin])
  expect not is_read([0, 0, 128, 48, 55, 64, 78 + pin])
  expect not is_read([0, 0, 128, 48, 55, 64, 77 + pin])
}

test "a code can hold a full song and no more" {
  var chords = List<u8>(), timed_chords = List<u8>()
  for count in 1..=129 {
    chords.extend([0, 0, 48, 55, 64, 72])
    timed_chords.extend([0, 0, 48, 55, 64, 72, 2, 0])
    expect is_read([0] + chords) == (count <= 128)
    expect is_read([172, u8(count), 0, 60] + timed_chords) == (count <= 128)
  }
}

test "no bytes make the reader panic" (bytes: List<u8>) { _ = is_read(bytes) }
