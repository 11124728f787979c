import codec
import ./helpers { Move, in_beats, in_rhythm, name_of, played, song_of }
import ./rhythm { Rhythm }

test "two chords make the bytes that the MIDI standard asks for" {
  expected = """
    4d546864 00000006 0001 0005 0030
    4d54726b 0000000b 00ff5103 07a120 00ff2f00
    4d54726b 00000022 00ff0307 536f7072616e6f 00c334 00934850 30834800 00934850 60834800 00ff2f00
    4d54726b 0000001f 00ff0304 416c746f 00c234 00924050 30824000 00924150 60824100 00ff2f00
    4d54726b 00000020 00ff0305 54656e6f72 00c134 00913750 30813700 00913950 60813900 00ff2f00
    4d54726b 0000001f 00ff0304 42617373 00c034 00903050 30803000 00902950 60802900 00ff2f00
    """
  var song = in_rhythm("C F", "1 2")
  song.tempo = 120
  expect codec.hex(file_of(song)) == expected.replace(" ", "").replace("\n", "")
}

// Reads a voice's track by the standard, and gives its beats, as in "C3 0-2, F2 2-2.5, end 3".
fn read_back(file: [u8], voice: Voice) -> Text {
  ticks_per_half = Int(file.be16(12) else panic("there's no header")) / 2
  var at = 14
  for _ in 0..4 - Int(voice) {
    at += 8 + Int(file.be32(at + 4) else panic("a track is missing"))
  }

  end = at + 8 + Int(file.be32(at + 4) else panic("a track is missing"))
  at += 8

  var ticks = 0, heard = "", sounding: u8 = 0
  while at < end {
    var wait = 0
    loop {
      wait = wait * 128 + Int(file[at] % 128)
      at += 1
      if file[at - 1] < 128 { break }
    }

    ticks += wait
    expect ticks % ticks_per_half == 0
    beat = in_beats(ticks / ticks_per_half)
    match file[at] / 16 {
      0x9 => {
        sounding = file[at + 1]
        heard.add("{name_of(sounding)} {beat}-")
      }
      0x8 => if file[at + 1] == sounding { heard.add("{beat}, ") }
      0xF => if file[at + 1] == 0x2F { heard.add("end {beat}") }
      else => {}
    }

    at += match file[at] / 16 {
      0xC => 2
      0xF => 3 + Int(file[at + 2])
      else => 3
    }
  }

  expect at == end
  heard
}

test "each voice has the lengths and rests, and its track ends where the loop does" {
  (song, end) = each(
    (song_of("C G Am F"), "4"),
    (in_rhythm("C F G7", "2 0.5 1.5+2"), "6"),
    (in_rhythm("C ".repeat(128).trim(), "8+8 ".repeat(128).trim()), "2048"),
  )
  for voice in Voice.all {
    expect read_back(file_of(song), voice).ends_with(", end {end}")
  }

  if end == "6" {
    expect read_back(file_of(song), :bass) == "C3 0-2, F2 2-2.5, G2 2.5-4, end 6"
  }
}

test "any song's file has its notes, beat for beat" (moves: List<Move>) {
  song = played(moves)
  for voice in Voice.all {
    var halves = 0, expected = ""
    for at, Rhythm { length, rest } in song.rhythms {
      name = name_of(song.steps[at].voicing.get(voice))
      expected.add("{name} {in_beats(halves)}-{in_beats(halves + length)}, ")
      halves += length + rest
    }

    expect read_back(file_of(song), voice) == "{expected}end {in_beats(halves)}"
  }
}

test "a moved song's file has the new notes on the old beats" {
  var song = in_rhythm("C F G7", "2 0.5 1.5+2")
  song.tempo = 120
  song.transpose(:higher)
  expect read_back(file_of(song), :bass) == "C#3 0-2, F#2 2-2.5, G#2 2.5-4, end 6"
  expect Voice.all.all(voice => read_back(file_of(song), voice).ends_with(", end 6"))
  expect codec.hex(file_of(song)).contains("ff510307a120")
}
