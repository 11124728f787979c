// Which chord goes well under a melody note.
import ./arrange { arrange }
import ./board { Pad, columns, pad_count }
import ./keys { MusicKey }
import ./pitch { Note }
import ./step { Request, Step }
import ./taste
import ./voices { Pins }

// Chooses a chord that has this melody note, to follow `previous`.
pub fn harmonize(note: Note, music_key: MusicKey, pins: Pins, previous: Step) -> Step? {
  claim if result is some(step) { step.request.melody == note and step.request.pins == pins }
  claim if result is some(step) {
    step.request.pad.music_key == music_key and step.request.pad.chord().has(note)
  }

  var options = List<Step>()
  for place in 0..pad_count {
    pad = Pad { music_key, place }
    if not pad.chord().has(note) { continue }
    options.push(arrange(Request { pad, pins, melody: note }, previous.voicing) else continue)
  }

  options.min_by(step => awkwardness(previous, step))
}

// The order of the chords matters more to the ear than the path of any one voice.
fn awkwardness(from: Step, to: Step) -> Int {
  chord = to.request.pad.chord()
  rise = (chord.root.class - from.request.pad.chord().root.class).floor_mod(12)
  taste.cost(chord, from.voicing, to.voicing) / 3 + root_cost(rise) + rarity(to.request.pad)
}

// Chords follow most naturally when the root rises a fourth or a step, or falls a third.
table root_cost(rise: Int) -> Int {
  5                => 0
  1 or 2 or 8 or 9 => 4
  7                => 6
  0                => 24
  else             => 16
}

// The chords on the first, fourth and fifth notes of the scale are the backbone of a key.
fn rarity(pad: Pad) -> Int {
  by_row = [0, 14, 50][pad.place / columns]
  by_column = [0, 6, 10, 2, 1, 5, 8][pad.place % columns]
  by_row + by_column + (if pad.chord().quality.fifth == :fifth { 0 } else { 20 })
}
