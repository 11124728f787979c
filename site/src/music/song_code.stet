// Writes a song as a short text, for a link or for the browser's storage.
//
// The text is base64. It begins with four bytes: a tag, the number of chords, the board's key and
// the tempo. Then each chord has eight: its key, its pad, its notes from the bass up, its length
// and its rest. The top bit of a pad's byte marks a melody note, and the top bit of a note's byte
// marks a pin.
//
// The old form is still read. It has only the board's key, and then each chord's first six bytes.
import codec
import ./board { Pad, Place }
import ./keys { Mode, MusicKey }
import ./rhythm { Length, Rest, Rhythm, Tempo, one_beat, two_beats, usual_tempo }
import ./song { Song, max_steps }
import ./step { Request, Step }
import ./voices { Voice, Voicing, no_pins }

// No key has this byte, so no part of a new code can pass for an old one.
const tag = 172
const header_size = 4
const step_size = 6
const chunk_size = step_size + 2
const mark = 128

// Whatever the player has made, a reload or a link brings it all back.
pub proof fn reads_back(song: Song) { claim decode(encode(song)) == song }

// A link that has lost its end never opens, even as a shorter song.
pub proof fn is_refused_when_cut(song: Song, part: Str) {
  require encode(song).starts_with(part) and part.size < encode(song).size
  claim decode(part) is none

  if codec.from_base64_exact(part, codec.base64_url_safe) is some(bytes) {
    whole = song_bytes(song)
    start_alike(whole, bytes)
  }
}

// A code's first three letters settle its first two bytes, which are the tag and the count.
proof fn start_alike(whole: [u8], part: [u8]) {
  require codec.url_safe_base64_of(part).is_prefix_of(codec.url_safe_base64_of(whole))
  claim if part.size >= 1 { whole[0] == part[0] }
  claim if part.size >= 2 { whole[1] == part[1] }
}

// Every code in the old form still opens, with the same notes, and sounds as it did.
pub proof fn old_code_opens(bytes: [u8], song: Song) {
  require holds_in_old_form(bytes, song)
  claim decode(codec.base64_url(bytes)) == song
}

pub fn encode(song: Song) -> Text { codec.base64_url(song_bytes(song)) }

// Anyone can write a link, so this gives none unless every chord keeps the rules.
pub fn decode(code: Str) -> Song? {
  claim never panics

  bytes = try codec.from_base64_exact(code, codec.base64_url_safe)
  if bytes.first() == tag { read_song(bytes) } else { read_old_song(bytes) }
}

spec fn holds(bytes: [u8], song: Song) -> Bool {
  bytes.size == header_size + song.steps.size * chunk_size
    and bytes[0] == tag
    and bytes[1] == song.steps.size
    and read_key(bytes[2]) == song.music_key
    and bytes[3] == song.tempo
    and every at, step in song.steps { read_chunk(chunk_at(bytes, at)) == (step, song.rhythms[at]) }
}

spec fn holds_in_old_form(bytes: [u8], song: Song) -> Bool {
  bytes.size == 1 + song.steps.size * 6
    and read_key(bytes[0]) == song.music_key
    and song.tempo == 60
    and every at, step in song.steps {
      read_step(old_chunk_at(bytes, at)) == step
        and song.rhythms[at]
          == Rhythm { length: if at == song.steps.size - 1 { 4 } else { 2 }, rest: 0 }
    }
}

fn song_bytes(song: Song) -> List<u8> {
  claim holds(result, song)

  var bytes: List<u8> = [tag, u8(song.steps.size), key_byte(song.music_key), u8(song.tempo)]
  for at, step in song.steps { bytes.extend(chunk_bytes(step, song.rhythms[at])) }

  bytes
}

fn read_song(bytes: [u8]) -> Song? {
  claim every song: Song {
    if holds(bytes, song) { result == song }
  }

  claim if result is not none { bytes.size == header_size + bytes[1] * chunk_size }

  count = Int(try bytes.get(1))
  if bytes.size != header_size + count * chunk_size { return none }

  var steps = List<Step>(), rhythms = List<Rhythm>()
  for at in 0..count {
    invariant steps.size == at and rhythms.size == at

    (step, rhythm) = try read_chunk(chunk_at(bytes, at))
    steps.push(step)
    rhythms.push(rhythm)
  }

  Song.checked(try read_key(bytes[2]), try Tempo.of(bytes[3]), steps, rhythms)
}

fn chunk_at(bytes: [u8], at: Int) -> [u8] {
  bytes[header_size + at * chunk_size..header_size + (at + 1) * chunk_size]
}

fn chunk_bytes(step: Step, rhythm: Rhythm) -> List<u8> {
  claim result.size == chunk_size and read_chunk(result) == (step, rhythm)

  concat([step_bytes(step), [u8(rhythm.length), u8(rhythm.rest)]])
}

fn read_chunk(bytes: [u8]) -> (Step, Rhythm)? {
  require bytes.size == chunk_size

  length = try Length.of(bytes[step_size])
  rest = try Rest.of(bytes[step_size + 1])
  (try read_step(bytes[..step_size]), Rhythm { length, rest })
}

fn old_chunk_at(bytes: [u8], at: Int) -> [u8] {
  bytes[1 + at * step_size..1 + (at + 1) * step_size]
}

fn read_old_song(bytes: [u8]) -> Song? {
  claim every song: Song {
    if holds_in_old_form(bytes, song) { result == song }
  }

  claim if bytes.is_empty() { result is none }

  if bytes.size % step_size != 1 or bytes.size / step_size > max_steps { return none }

  var steps = List<Step>()
  for at in 0..bytes.size / step_size {
    invariant steps.size == at

    steps.push(try read_step(old_chunk_at(bytes, at)))
  }

  // This is how every song was played before there was rhythm.
  rhythms =
    List.filled_by(steps.size, at => if at == steps.size - 1 { two_beats } else { one_beat })
  Song.checked(try read_key(bytes[0]), usual_tempo, steps, rhythms)
}

fn step_bytes(step: Step) -> [u8; step_size] {
  claim read_step(result) == step

  Request { pad, pins, melody } = step.request
  [
    key_byte(pad.music_key),
    marked(pad.place, melody is not none),
    marked(step.voicing.bass, pins.bass is not none),
    marked(step.voicing.tenor, pins.tenor is not none),
    marked(step.voicing.alto, pins.alto is not none),
    marked(step.voicing.soprano, pins.soprano is not none),
  ]
}

fn read_step(bytes: [u8]) -> Step? {
  require bytes.size == step_size
  claim never panics

  pad = Pad { music_key: try read_key(bytes[0]), place: try Place.of(bytes[1] % mark) }
  var voicing = Voicing { bass: 0, tenor: 0, alto: 0, soprano: 0 }
  var pins = no_pins
  for at, voice in Voice.all {
    byte = Int(bytes[2 + at])
    voicing.set(voice, byte % mark)
    if byte >= mark { pins.set(voice, byte % mark) }
  }

  melody = if bytes[1] >= mark { some(voicing.soprano) } else { none }
  Step.checked(Request { pad, pins, melody }, voicing)
}

fn marked(number: Int, is_marked: Bool) -> u8 {
  u8(if is_marked { number + mark } else { number })
}

fn key_byte(music_key: MusicKey) -> u8 { u8(12 * Int(music_key.mode) + music_key.tonic) }

fn read_key(byte: u8) -> MusicKey? {
  MusicKey { tonic: byte % 12, mode: try Mode.all.get(byte / 12) }
}
