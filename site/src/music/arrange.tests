import ./board { Pad, pad_count }
import ./helpers { note, pad_named, spelled, voicing_of }
import ./keys { Mode, MusicKey }
import ./voices { Pins, no_pins }

fn sing(chords: Str) -> List<Voicing> {
  var sung = List<Voicing>()
  for name in chords.split(' ') {
    step = arrange(Request { pad: pad_named(name) }, sung.last()) else panic("can't voice {name}")
    sung.push(step.voicing)
  }

  sung
}

test "a cadence comes out as a harmony textbook writes it" {
  expect sing("C F G7 C").map(spelled)
    == ["C3 G3 E4 C5", "F2 A3 F4 C5", "G2 G3 F4 B4", "C3 G3 E4 C5"]
}

test "each seventh falls by a step" {
  expect sing("Dm7 G7 Cmaj7").map(spelled) == ["D3 A3 F4 C5", "G2 G3 F4 B4", "C3 G3 E4 B4"]
}

test "a pad that's pressed again gets a new arrangement, unless the pins leave only one" {
  [first, second] = sing("C C") else panic("two chords were sung")
  expect first != second

  pins = Pins { bass: first.bass, tenor: first.tenor, alto: first.alto, soprano: first.soprano }
  expect arrange(Request { pad: pad_named("C"), pins }, first)?.voicing == first
}

test "pins can rule out a chord that has all of their notes" {
  // With two voices on G's fifth, the other two can't supply a root, a third and a seventh.
  pins = Pins { ..no_pins, bass: note("D3"), alto: note("D4") }
  expect arrange(Request { pad: pad_named("G"), pins }, none) is not none
  expect arrange(Request { pad: pad_named("G7"), pins }, none) is none

  // No note of C lies between these, so the alto has nowhere to go.
  squeezed = Pins { ..no_pins, tenor: note("C4"), soprano: note("E4") }
  expect arrange(Request { pad: pad_named("C"), pins: squeezed }, none) is none
}

fn has_parallels(from: Voicing, to: Voicing) -> Bool {
  a = [from.bass, from.tenor, from.alto, from.soprano]
  b = [to.bass, to.tenor, to.alto, to.soprano]
  [(0, 1), (0, 2), (0, 3), (1, 2), (1, 3), (2, 3)].any(((i, j)) => {
    a[i] != b[i] and b[i] - a[i] == b[j] - a[j] and (a[j] - a[i]) % 12 is 0 | 7
  })
}

expect has_parallels(voicing_of("C3 G3 E4 C5"), voicing_of("D3 A3 F4 A4"))

test "from any opening pad to any other, the upper voices stay near and nothing runs in parallel" {
  set_time_limit(120s)
  music_key = MusicKey { tonic: each(0..12), mode: each(Mode.major, Mode.minor) }
  for first in 0..pad_count {
    from = arrange(Request { pad: Pad { music_key, place: first } }, none)?.voicing
      else panic("a pad is refused with no pins")
    for place in 0..pad_count {
      to = arrange(Request { pad: Pad { music_key, place } }, from)?.voicing
        else panic("a pad is refused with no pins")
      moves = Voice.all[1..].map(voice => (to.get(voice) - from.get(voice)).abs())
      expect moves.all(move => move <= 7) and moves.sum() <= 12
      expect not has_parallels(from, to)
    }
  }
}
