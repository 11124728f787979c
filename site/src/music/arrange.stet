// Finds the best arrangement of a chord by trying every one. Each voice can reach only about seven
// of a chord's notes, so there are few enough.
import ./chord { Chord }
import ./pitch { Note }
import ./step { Request, Step }
import ./taste { cost }
import ./voices { Voice, Voicing }

pub fn arrange(request: Request, from: Voicing?) -> Step? {
  // It gives up only if no four notes at all would do.
  claim (result is none) == not can_be_voiced(request)
  claim if result is some(step) { step.request == request and is_best(step, from) }

  chord = request.pad.chord()
  best = try allowed_voicings(request, chord).min_by(voicing => cost(chord, from, voicing))
  Step.checked(request, best)
}

pub spec fn can_be_voiced(request: Request) -> Bool {
  request.has_fitting_melody()
    and any voicing: Voicing { request.allows(request.pad.chord(), voicing) }
}

pub spec fn is_best(step: Step, from: Voicing?) -> Bool {
  chord = step.request.pad.chord()
  every other: Voicing {
    if step.request.allows(chord, other) {
      cost(chord, from, step.voicing) <= cost(chord, from, other)
    }
  }
}

pub fn allowed_voicings(request: Request, chord: Chord) -> List<Voicing> {
  claim every voicing: Voicing { result.has(voicing) == request.allows(chord, voicing) }

  lower = rising_pairs(choices(request, chord, :bass), choices(request, chord, :tenor))
  upper = rising_pairs(choices(request, chord, :alto), choices(request, chord, :soprano))
  var found = List<Voicing>()
  for i, (bass, tenor) in lower {
    invariant every v: Voicing {
      found.has(v) == (request.allows(chord, v) and lower[..i].has((v.bass, v.tenor)))
    }

    spec before = found
    for j, (alto, soprano) in upper {
      invariant every v: Voicing {
        found.has(v)
          == (before.has(v)
            or (request.allows(chord, v)
              and v.bass == bass
              and v.tenor == tenor
              and upper[..j].has((v.alto, v.soprano))))
      }

      voicing = Voicing { bass, tenor, alto, soprano }
      if request.allows(chord, voicing) { found.push(voicing) }
    }
  }

  found
}

fn rising_pairs(lows: [Note], highs: [Note]) -> List<(Note, Note)> {
  claim every pair: (Note, Note) {
    result.has(pair) == (lows.has(pair.0) and highs.has(pair.1) and pair.0 < pair.1)
  }

  lows.flat_map(low => highs.map(high => (low, high))).filter(((low, high)) => low < high)
}

fn choices(request: Request, chord: Chord, voice: Voice) -> List<Note> {
  claim every note: Note { result.has(note) == request.may_sing(chord, voice, note) }

  var notes = List<Note>()
  for note in voice.lowest..=voice.highest {
    if request.may_sing(chord, voice, note) { notes.push(note) }
  }

  notes
}
