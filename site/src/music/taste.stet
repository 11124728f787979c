// Scores an arrangement by the customs of four-part writing. A lower cost is better, and for scale,
// moving an upper voice by a whole step costs 4.
import ./chord { Chord }
import ./pitch { Note, class_of }
import ./voices { Voice, Voicing, includes }

// Where each voice is most at ease.
const comfortable = Voicing { bass: 46, tenor: 57, alto: 64, soprano: 72 }

// `from` is the arrangement before this one, which a song's first chord doesn't have.
pub fn cost(chord: Chord, from: Voicing?, to: Voicing) -> Int {
  claim never panics

  sound = inversion_cost(chord, to) + doubling_cost(chord, to) + spacing_cost(to) + strain(to)
  before = from else return sound

  // Every press should be heard to do something, so standing still is the last resort.
  if before == to { return sound + 10_000 }
  sound
    + Voice.all.sum(voice => leap_cost(voice, (to.get(voice) - before.get(voice)).abs()))
    + 80 * parallels(before, to)
    + 14 * rising_dissonances(before, to)
}

// A bass is expected to stride from root to root, where the others should move by step. A tritone
// is awkward for anyone.
fn leap_cost(voice: Voice, semitones: Int) -> Int {
  awkward = if semitones == 6 { 12 } else { 0 }
  if voice == :bass { return awkward + semitones + 4 * excess(semitones, 7) }
  awkward + 2 * semitones + 2 * excess(semitones, 2) + 4 * excess(semitones, 4)
}

// Counts the pairs of voices that move in parallel fifths or octaves, and so blur into one.
fn parallels(from: Voicing, to: Voicing) -> Int {
  var count = 0
  for at, lower in Voice.all {
    if from.get(lower) == to.get(lower) { continue }
    for upper in Voice.all[at + 1..] {
      gap = (to.get(upper) - to.get(lower)) % 12
      if gap is 0 | 7 and gap == (from.get(upper) - from.get(lower)) % 12 { count += 1 }
    }
  }

  count
}

// A seventh or a suspended fourth lies just under another of its chord's notes, and the ear expects
// it to fall. This counts those that rise.
fn rising_dissonances(from: Voicing, to: Voicing) -> Int {
  Voice.all.count(voice => {
    to.get(voice) > from.get(voice)
      and Voice.all.any(other => (from.get(other) - from.get(voice)).floor_mod(12) is 1 | 2)
  })
}

// A chord stands firmest on its root.
fn inversion_cost(chord: Chord, voicing: Voicing) -> Int {
  bass = class_of(voicing.bass)
  if bass == chord.root.class { 0 } else if chord.third?.class == bass { 12 } else { 28 }
}

// A chord is fullest with all of its notes, and the root is the best one to sing twice.
fn doubling_cost(chord: Chord, voicing: Voicing) -> Int {
  var total = if includes(voicing, chord.fifth) { 0 } else if chord.color is none { 18 } else { 9 }
  total += 3 * repeats(voicing, chord.fifth.class)
  if chord.third is some(third) {
    weight = if chord.quality.third == :major_third { 14 } else { 5 }
    total += weight * repeats(voicing, third.class)
  }

  if chord.color is some(color) { total += 24 * repeats(voicing, color.class) }
  total
}

fn repeats(voicing: Voicing, class: Int) -> Int {
  excess(Voice.all.count(voice => class_of(voicing.get(voice)) == class), 1)
}

// Wide gaps sound hollow, close notes low down sound muddy, and neighbors a second apart rub.
fn spacing_cost(voicing: Voicing) -> Int {
  low = voicing.tenor - voicing.bass
  middle = voicing.alto - voicing.tenor
  high = voicing.soprano - voicing.alto
  hollow = 2 * excess(low, 19) + 6 * excess(middle, 12) + 6 * excess(high, 12)
  muddy = if voicing.bass < 48 { 4 * excess(7, low) } else { 0 }
  hollow + muddy + 6 * (excess(3, low) + excess(3, middle) + excess(3, high))
}

// Without this pull toward the middle, small steps would add up and strand the voices at one end.
fn strain(voicing: Voicing) -> Int {
  Voice.all.sum(voice => (voicing.get(voice) - comfortable.get(voice)).pow(2)) / 8
}

fn excess(amount: Int, limit: Int) -> Int { max(amount - limit, 0) }
