// Writes a song as a standard MIDI file, with a track for the tempo and one for each voice.
import ./rhythm { Rest, Tempo }
import ./song { Song }
import ./voices { Voice }

const ticks_per_beat = 48
const choir_sound = 52
const loudness = 80

pub fn file_of(song: Song) -> List<u8> {
  // Format 1 has tracks that play together.
  var file = chunk("MThd", [0, 1, 0, 5, 0, ticks_per_beat])
  file.extend(chunk("MTrk", tempo_events(song.tempo)))
  for voice in Voice.all.reversed() { file.extend(chunk("MTrk", voice_events(song, voice))) }
  file
}

fn chunk(name: Str, body: [u8]) -> List<u8> {
  var bytes = List<u8>()
  bytes.extend(name)
  bytes.put_be32(u32(body.size))
  bytes.extend(body)
  bytes
}

// Every event begins with the wait before it. That has seven bits in each byte, whose top bit says
// that another follows. Two bytes are enough for any length or rest.
fn wait_bytes(half_beats: Rest) -> List<u8> {
  ticks = half_beats * ticks_per_beat / 2
  if ticks < 128 { [u8(ticks)] } else { [u8(128 + ticks / 128), u8(ticks % 128)] }
}

table Meta     | code: u8 {
  track_name   | 0x03
  end_of_track | 0x2F
  tempo        | 0x51
}

fn meta_event(kind: Meta, body: [u8], wait: Rest = 0) -> List<u8> {
  concat([wait_bytes(wait), [0xFF, kind.code, u8(body.size)], body])
}

fn tempo_events(tempo: Tempo) -> List<u8> {
  var microseconds = List<u8>()
  microseconds.put_be32(u32(60_000_000 / tempo))
  meta_event(:tempo, microseconds[1..]) + meta_event(:end_of_track, [])
}

fn voice_events(song: Song, voice: Voice) -> List<u8> {
  channel = u8(Int(voice))
  (note_off, note_on, choose_sound) = (0x80 | channel, 0x90 | channel, 0xC0 | channel)
  var events = meta_event(:track_name, voice.label)
  events.extend([0, choose_sound, choir_sound])
  var rest: Rest = 0
  for at, step in song.steps {
    note = u8(step.voicing.get(voice))
    events.extend(wait_bytes(rest) + [note_on, note, loudness])
    events.extend(wait_bytes(song.rhythms[at].length) + [note_off, note, 0])
    rest = song.rhythms[at].rest
  }

  events + meta_event(:end_of_track, [], wait: rest)
}
