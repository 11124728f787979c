// Moves one chord of a song up or down by a semitone.
import ./arrange { allowed_voicings }
import ./board { Pad }
import ./keys { MusicKey }
import ./pitch { class_of }
import ./step { Request, Step }
import ./taste { cost }
import ./voices { Pins, Voice, Voicing }

pub table Direction | label: Str | semitones: Int {
  higher            | "Higher"   | 1
  lower             | "Lower"    | -1
}

pub fn moved_key(music_key: MusicKey, direction: Direction) -> MusicKey {
  MusicKey { ..music_key, tonic: (music_key.tonic + direction.semitones).floor_mod(12) }
}

// `from` is the arrangement before this one, which has been moved already.
pub fn moved_step(step: Step, direction: Direction, from: Voicing?) -> Step? {
  request = moved_request(step, direction)
  wanted = moved_voicing(step, direction)
  Step.checked(request, wanted) else nearest_to(wanted, request, from)
}

// A voice would leave its range, so the chord is rearranged under the same top note. The bass
// decides how a chord stands, so it would rather change its octave than its note.
fn nearest_to(wanted: Voicing, request: Request, from: Voicing?) -> Step? {
  chord = request.pad.chord()
  options = allowed_voicings(request, chord).filter(voicing => voicing.soprano == wanted.soprano)
  best = try options.min_by(voicing => {
    has_new_bass = class_of(voicing.bass) != class_of(wanted.bass)
    (strays(wanted, voicing), has_new_bass, cost(chord, from, voicing))
  })

  Step.checked(request, best)
}

fn strays(wanted: Voicing, voicing: Voicing) -> Int {
  Voice.all.count(voice => voicing.get(voice) != wanted.get(voice))
}

// The highest voice that has to move by the semitone, and would leave its range.
pub fn voice_at_limit(step: Step, direction: Direction) -> Voice? {
  wanted = moved_voicing(step, direction)
  Voice.all.last_where(voice => {
    is_bound = voice == :soprano or step.request.pins.get(voice) is not none
    is_bound and not voice.reaches(wanted.get(voice))
  })
}

fn moved_request(step: Step, direction: Direction) -> Request {
  Request { pad, pins, melody } = step.request
  rise = direction.semitones
  Request {
    pad: Pad { ..pad, music_key: moved_key(pad.music_key, direction) },
    pins: Pins {
      bass: pins.bass.map(note => note + rise),
      tenor: pins.tenor.map(note => note + rise),
      alto: pins.alto.map(note => note + rise),
      soprano: pins.soprano.map(note => note + rise),
    },
    melody: melody.map(note => note + rise),
  }
}

// These notes may be just outside their voices' ranges.
fn moved_voicing(step: Step, direction: Direction) -> Voicing {
  Voicing { bass, tenor, alto, soprano } = step.voicing
  rise = direction.semitones
  Voicing { bass: bass + rise, tenor: tenor + rise, alto: alto + rise, soprano: soprano + rise }
}
