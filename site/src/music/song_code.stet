// Writes a song as a short text, for a link or for the browser's storage.
//
// The text is base64. Its first byte is the board's key, and then each chord has six: its key, its
// pad, and its notes from the bass up. The top bit of a pad's byte marks a melody note, and the top
// bit of a note's byte marks a pin.
import codec
import ./board { Pad, Place }
import ./keys { Mode, MusicKey }
import ./song { Song, max_steps }
import ./step { Request, Step }
import ./voices { Voice, Voicing, no_pins }

const step_size = 6
const mark = 128

pub fn encode(song: Song) -> Text {
  var bytes: List<u8> = [key_byte(song.music_key)]
  for step in song.steps {
    request = step.request
    bytes.push(key_byte(request.pad.music_key))
    bytes.push(marked(request.pad.place, request.melody is not none))
    for voice in Voice.all {
      bytes.push(marked(step.voicing.get(voice), request.pins.get(voice) is not none))
    }
  }

  codec.base64_url(bytes)
}

// Anyone can write a link, so this gives none unless every chord keeps the rules.
pub fn decode(code: Str) -> Song? {
  bytes = try codec.from_base64_exact(code, codec.base64_url_safe)
  if bytes.size % step_size != 1 or bytes.size / step_size > max_steps { return none }

  var steps = List<Step>()
  for chunk in bytes[1..].chunks(step_size) { steps.push(try read_step(chunk)) }
  Song.checked(try read_key(bytes[0]), steps)
}

fn read_step(bytes: [u8]) -> Step? {
  pad = Pad { music_key: try read_key(bytes[0]), place: try Place.of(bytes[1] % mark) }
  var voicing = Voicing { bass: 0, tenor: 0, alto: 0, soprano: 0 }
  var pins = no_pins
  for at, voice in Voice.all {
    byte = Int(bytes[2 + at])
    voicing.set(voice, byte % mark)
    if byte >= mark { pins.set(voice, byte % mark) }
  }

  melody = if bytes[1] >= mark { some(voicing.soprano) } else { none }
  Step.checked(Request { pad, pins, melody }, voicing)
}

fn marked(number: Int, is_marked: Bool) -> u8 {
  u8(if is_marked { number + mark } else { number })
}

fn key_byte(music_key: MusicKey) -> u8 { u8(12 * Int(music_key.mode) + music_key.tonic) }

fn read_key(byte: u8) -> MusicKey? {
  MusicKey { tonic: byte % 12, mode: try Mode.all.get(byte / 12) }
}
