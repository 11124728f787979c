import codec
import ./helpers { song_of }

test "two chords make the bytes that the MIDI standard asks for" {
  expected = """
    4d546864 00000006 0001 0005 0030
    4d54726b 0000000b 00ff5103 07a120 00ff2f00
    4d54726b 00000022 00ff0307 536f7072616e6f 00c334 00934850 30834800 00934850 60834800 00ff2f00
    4d54726b 0000001f 00ff0304 416c746f 00c234 00924050 30824000 00924150 60824100 00ff2f00
    4d54726b 00000020 00ff0305 54656e6f72 00c134 00913750 30813700 00913950 60813900 00ff2f00
    4d54726b 0000001f 00ff0304 42617373 00c034 00903050 30803000 00902950 60802900 00ff2f00
    """
  var song = song_of("C F")
  song.tempo = 120
  expect codec.hex(file_of(song)) == expected.replace(" ", "").replace("\n", "")
}
