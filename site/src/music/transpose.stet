// Moves one chord of a song up or down by a semitone.
import ./board { Pad }
import ./keys { MusicKey }
import ./step { Request, Step }
import ./voices { Pins, Voicing }

pub table Direction | label: Str | semitones: Int {
  higher            | "Higher"   | 1
  lower             | "Lower"    | -1
}

pub fn moved_key(music_key: MusicKey, direction: Direction) -> MusicKey {
  MusicKey { ..music_key, tonic: (music_key.tonic + direction.semitones).floor_mod(12) }
}

pub fn moved_step(step: Step, direction: Direction) -> Step? {
  Step.checked(moved_request(step, direction), moved_voicing(step, direction))
}

fn moved_request(step: Step, direction: Direction) -> Request {
  Request { pad, pins, melody } = step.request
  rise = direction.semitones
  Request {
    pad: Pad { ..pad, music_key: moved_key(pad.music_key, direction) },
    pins: Pins {
      bass: pins.bass.map(note => note + rise),
      tenor: pins.tenor.map(note => note + rise),
      alto: pins.alto.map(note => note + rise),
      soprano: pins.soprano.map(note => note + rise),
    },
    melody: melody.map(note => note + rise),
  }
}

// These notes may be just outside their voices' ranges.
fn moved_voicing(step: Step, direction: Direction) -> Voicing {
  Voicing { bass, tenor, alto, soprano } = step.voicing
  rise = direction.semitones
  Voicing { bass: bass + rise, tenor: tenor + rise, alto: alto + rise, soprano: soprano + rise }
}
