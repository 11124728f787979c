// Moves one chord of a song up or down by a semitone.
import ./arrange { allowed_voicings }
import ./board { Pad }
import ./keys { MusicKey }
import ./pitch { Note, Tone, class_of }
import ./step { Request, Step, clashes, degree_of, suits }
import ./taste { cost }
import ./voices { Pins, Voice, Voicing }

pub table Direction | label: Str | semitones: Int {
  higher            | "Higher"   | 1
  lower             | "Lower"    | -1
}

pub spec fn rise_of(direction: Direction) -> Int {
  if direction == :higher { 1 } else { -1 }
}

pub spec fn is_moved_key(was: MusicKey, now: MusicKey, rise: Int) -> Bool {
  now.mode == was.mode and now.tonic == (was.tonic + 12 + rise) % 12
}

// It's the same pad in the next key, and the tune, each pin and any melody note have gone with it.
pub spec fn is_moved(was: Step, now: Step, rise: Int) -> Bool {
  is_moved_request(was.request, now.request, rise)
    and now.voicing.soprano == was.voicing.soprano + rise
}

spec fn is_moved_request(was: Request, now: Request, rise: Int) -> Bool {
  is_moved_pad(was.pad, now.pad, rise)
    and is_moved_note(was.melody, now.melody, rise)
    and every voice: Voice {
      is_moved_note(was.pins.get(voice), now.pins.get(voice), rise)
    }
}

spec fn is_moved_pad(was: Pad, now: Pad, rise: Int) -> Bool {
  now.place == was.place and is_moved_key(was.music_key, now.music_key, rise)
}

spec fn is_moved_note(was: Note?, now: Note?, rise: Int) -> Bool {
  note = was else return now is none
  now is some(moved) and moved == note + rise
}

pub spec fn has_room(step: Step, rise: Int) -> Bool {
  every voice: Voice {
    voice.lowest <= step.voicing.get(voice) + rise <= voice.highest
  }
}

// How many voices have done anything other than move by the semitone.
pub spec fn count_astray(was: Step, now: Voicing, rise: Int) -> Int {
  Voice.all.count(voice => now.get(voice) != was.voicing.get(voice) + rise)
}

pub spec fn can_move(was: Step, rise: Int) -> Bool {
  any now: Step { is_moved(was, now, rise) }
}

// The bass has its moved note, in some octave.
spec fn keeps_bass(was: Step, now: Voicing, rise: Int) -> Bool {
  now.bass % 12 == (was.voicing.bass + rise) % 12
}

// No way to move the chord keeps a bass that this one loses, or does as well by the bass and takes
// more voices along.
pub spec fn is_closest(was: Step, now: Step, rise: Int) -> Bool {
  every other: Step {
    if is_moved(was, other, rise) {
      if keeps_bass(was, now.voicing, rise) == keeps_bass(was, other.voicing, rise) {
        count_astray(was, now.voicing, rise) <= count_astray(was, other.voicing, rise)
      } else {
        keeps_bass(was, now.voicing, rise)
      }
    }
  }
}

pub fn moved_key(music_key: MusicKey, direction: Direction) -> MusicKey {
  MusicKey { ..music_key, tonic: (music_key.tonic + direction.semitones).floor_mod(12) }
}

// `from` is the arrangement before this one, which has been moved already.
pub fn moved_step(step: Step, direction: Direction, from: Voicing?) -> Step? {
  spec rise = rise_of(direction)
  claim never panics
  claim (result is not none) == can_move(step, rise)
  claim if result is some(now) { is_moved(step, now, rise) and is_closest(step, now, rise) }
  claim if has_room(step, rise) {
    result is some(now) and count_astray(step, now.voicing, rise) == 0
  }

  request = moved_request(step, direction)
  wanted = moved_voicing(step, direction)
  proof stays_allowed(step, request, wanted, rise)
  Step.checked(request, wanted) else nearest_to(wanted, request, from)
}

// A voice would leave its range, so the chord is rearranged under the same top note. The bass
// decides how a chord stands, so keeping its note comes before sparing the other voices.
fn nearest_to(wanted: Voicing, request: Request, from: Voicing?) -> Step? {
  claim never panics
  claim if result is some(step) {
    step.request == request and step.voicing.soprano == wanted.soprano
  }

  claim every other: Step {
    if other.request == request and other.voicing.soprano == wanted.soprano {
      result is some(step) and distance(wanted, step.voicing) <= distance(wanted, other.voicing)
    }
  }

  chord = request.pad.chord()
  options = allowed_voicings(request, chord).filter(voicing => voicing.soprano == wanted.soprano)
  best = try options.min_by(voicing => (distance(wanted, voicing), cost(chord, from, voicing)))
  Step.checked(request, best)
}

// Whether the bass has a new note, and then how many voices aren't where they were wanted.
fn distance(wanted: Voicing, voicing: Voicing) -> (Bool, Int) {
  has_new_bass = class_of(voicing.bass) != class_of(wanted.bass)
  (has_new_bass, Voice.all.count(voice => voicing.get(voice) != wanted.get(voice)))
}

// The highest voice that has to move by the semitone, and would leave its range.
pub fn voice_at_limit(step: Step, direction: Direction) -> Voice? {
  wanted = moved_voicing(step, direction)
  Voice.all.last_where(voice => {
    is_bound = voice == :soprano or step.request.pins.get(voice) is not none
    is_bound and not voice.reaches(wanted.get(voice))
  })
}

fn moved_request(step: Step, direction: Direction) -> Request {
  Request { pad, pins, melody } = step.request
  rise = direction.semitones
  Request {
    pad: Pad { ..pad, music_key: moved_key(pad.music_key, direction) },
    pins: Pins {
      bass: pins.bass.map(note => note + rise),
      tenor: pins.tenor.map(note => note + rise),
      alto: pins.alto.map(note => note + rise),
      soprano: pins.soprano.map(note => note + rise),
    },
    melody: melody.map(note => note + rise),
  }
}

// These notes may be just outside their voices' ranges.
fn moved_voicing(step: Step, direction: Direction) -> Voicing {
  Voicing { bass, tenor, alto, soprano } = step.voicing
  rise = direction.semitones
  Voicing { bass: bass + rise, tenor: tenor + rise, alto: alto + rise, soprano: soprano + rise }
}

// Apart from the ranges, the rules are the same in every key. The rest of this file proves that.
proof fn stays_allowed(step: Step, request: Request, wanted: Voicing, rise: Int) {
  require rise is 1 | -1 and is_moved_request(step.request, request, rise)
  require every voice: Voice { wanted.get(voice) == step.voicing.get(voice) + rise }
  claim if has_room(step, rise) { Step.checked(request, wanted) is not none }

  (was, now) = (step.request.pad, request.pad)
  suits_alike(was, now, step.voicing.soprano, wanted.soprano, rise)
  chord_meets_alike(was, now, step.voicing.bass, wanted.bass, rise)
  chord_meets_alike(was, now, step.voicing.tenor, wanted.tenor, rise)
  chord_meets_alike(was, now, step.voicing.alto, wanted.alto, rise)
  chord_meets_alike(was, now, step.voicing.soprano, wanted.soprano, rise)
  prove request.has_fitting_melody()
  prove if has_room(step, rise) { request.allows(now.chord(), wanted) }
}

// A tone keeps its distance from the home note, in semitones and in letters.
spec fn is_moved_tone(was: Pad, now: Pad, before: Tone?, after: Tone?, rise: Int) -> Bool {
  tone = before else return after is none
  after is some(moved)
    and moved.class == (tone.class + 12 + rise) % 12
    and letters_up(now, moved) == letters_up(was, tone)
}

spec fn letters_up(pad: Pad, tone: Tone) -> Int {
  (Int(tone.letter) + 7 - Int(pad.music_key.home().letter)) % 7
}

proof fn chord_moves(was: Pad, now: Pad, rise: Int) {
  require rise is 1 | -1 and is_moved_pad(was, now, rise)

  spec (before, after) = (was.chord(), now.chord())
  claim after.quality == before.quality
  claim is_moved_tone(was, now, before.root, after.root, rise)
  claim is_moved_tone(was, now, before.third, after.third, rise)
  claim is_moved_tone(was, now, before.fifth, after.fifth, rise)
  claim is_moved_tone(was, now, before.color, after.color, rise)
}

// Whether a note is this tone, is a semitone above it, and has its letter.
spec fn meeting(pad: Pad, part: Tone?, note: Note) -> (Bool, Bool, Bool) {
  tone = part else return (false, false, false)
  (
    note % 12 == tone.class,
    note % 12 == (tone.class + 1) % 12,
    degree_of(pad.music_key, note) is some(degree)
      and Int(tone.letter) == (Int(pad.music_key.home().letter) + degree) % 7,
  )
}

proof fn tone_meets_alike(
  was: Pad,
  now: Pad,
  before: Tone?,
  after: Tone?,
  note: Note,
  moved: Note,
  rise: Int,
) {
  require rise is 1 | -1 and is_moved_tone(was, now, before, after, rise) and moved == note + rise
  require degree_of(now.music_key, moved) == degree_of(was.music_key, note)
  claim meeting(was, before, note) == meeting(now, after, moved)
}

proof fn chord_meets_alike(was: Pad, now: Pad, note: Note, moved: Note, rise: Int) {
  require rise is 1 | -1 and is_moved_pad(was, now, rise) and moved == note + rise

  spec (before, after) = (was.chord(), now.chord())
  claim after.quality == before.quality
  claim degree_of(now.music_key, moved) == degree_of(was.music_key, note)
  claim meeting(was, before.root, note) == meeting(now, after.root, moved)
  claim meeting(was, before.third, note) == meeting(now, after.third, moved)
  claim meeting(was, before.fifth, note) == meeting(now, after.fifth, moved)
  claim meeting(was, before.color, note) == meeting(now, after.color, moved)

  chord_moves(was, now, rise)
  tone_meets_alike(was, now, before.root, after.root, note, moved, rise)
  tone_meets_alike(was, now, before.third, after.third, note, moved, rise)
  tone_meets_alike(was, now, before.fifth, after.fifth, note, moved, rise)
  tone_meets_alike(was, now, before.color, after.color, note, moved, rise)
}

proof fn suits_alike(was: Pad, now: Pad, note: Note, moved: Note, rise: Int) {
  require rise is 1 | -1 and is_moved_pad(was, now, rise) and moved == note + rise
  claim if suits(was, note) { suits(now, moved) }

  chord_meets_alike(was, now, note, moved, rise)
  prove clashes(now, moved) == clashes(was, note)
}
