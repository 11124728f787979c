import ./board { pad_count }
import ./examples { Example }
import ./helpers { Move, chords_of, note, notes_of, played, song_of, spelled, tune, voicing_of }
import ./keys { Mode }
import ./rhythm { one_beat }
import ./song { Song, Stuck }
import ./voices { no_pins }

fn moved(take song: Song, direction: Direction, times: Int = 1) -> Song {
  for _ in 0..times { song.transpose(direction) }
  song
}

test "below C comes B, and above B comes C" {
  song = moved(song_of("C G Am"), :lower)
  expect song.music_key.name() == "B major" and chords_of(song) == "B F♯ G♯m"
  expect notes_of(song) == "B2 F#3 Eb4 B4, F#2 F#3 C#4 Bb4, G#2 Eb3 B3 G#4"
  expect moved(song, :higher) == song_of("C G Am")
}

test "each chord moves from its own key, and the board from its own" {
  var song = song_of("C G")
  song.music_key = MusicKey { tonic: 9, mode: :minor }
  expect song.press(0) and song.press(11)
  song.music_key = MusicKey { tonic: 7, mode: :minor }
  song.transpose(:higher)
  expect chords_of(song) == "D♭ A♭ B♭m F7" and song.music_key.name() == "G♯ minor"
}

test "every pad of every key becomes the pad that the next key has in its place" {
  (mode, tonic) = (each(Mode.major, Mode.minor), each(0..12))
  for place in 0..pad_count {
    var song = Song(MusicKey { tonic, mode })
    expect song.press(place)
    song.transpose(:higher)
    expect song.steps[0].request.pad
      == Pad { music_key: MusicKey { tonic: (tonic + 1) % 12, mode }, place }
  }
}

test "pins and melody notes move in every chord, even a pin on a note outside the chord" {
  var song = song_of("C")
  expect song.set_melody(0, note("D5")) and song.pin(:soprano, note("D5"))
  expect song.press(4) and song.pin(:tenor, note("G3"))
  song.unpin(1, :soprano)
  song.transpose(:higher)
  expect song.steps.map(step => step.request.melody) == [some(note("Eb5")), none]
  expect song.steps[0].request.pins == Pins { ..no_pins, soprano: note("Eb5") }
  expect song.steps[1].request.pins == Pins { ..no_pins, tenor: note("G#3") }
}

test "a tune that would leave the soprano's range stops the whole move, pinned or not" {
  var song = song_of("C G")
  expect song.set_melody(1, note("G5"))
  if each(true, false) { expect song.pin(:soprano, note("G5")) }

  song = moved(song, :higher, times: 2)
  before = copy song
  expect song.transpose(:higher) fails Stuck { at: 1 }
  expect song == before and tune(song) == "D5 A5"
}

test "so does a pin that would leave its voice's range, even in an earlier chord" {
  var song = song_of("C F")
  expect song.pin(:bass, note("F2")) and song.press(1)
  song.unpin(2, :bass)
  song.transpose(:lower)
  expect song.transpose(:lower) fails Stuck { at: 1 }
}

test "a bass that would go below E2 goes up an octave, and every other note moves by the semitone" {
  song = moved(song_of("C F G7 C"), :lower, times: 2)
  expect notes_of(song) == "Bb2 F3 D4 Bb4, Eb3 G3 Eb4 Bb4, F2 F3 Eb4 A4, Bb2 F3 D4 Bb4"
}

test "if the tenor has that octave, it makes way for the bass" {
  song = moved(song_of("C F G7 C"), :lower, times: 4)
  expect spelled(song.steps[2].voicing) == "Eb3 Bb3 C#4 G4"
}

test "the bass takes another note only if no arrangement has its own" {
  song = one_chord("Em", "E2 E3 G4 B4", pins: Pins { ..no_pins, tenor: note("E3") })
  expect notes_of(moved(song, :lower)) == "F#2 Eb3 F#4 Bb4"
}

fn one_chord(name: Str, notes: Str, pins: Pins = no_pins) -> Song {
  step = Step.checked(Request { pad: helpers.pad_named(name), pins }, voicing_of(notes))
  Song.checked(MusicKey {}, 60, [step else panic("that isn't allowed")], [one_beat])
    else panic("one chord is a song")
}

test "an inner voice that would leave its range makes way alone, if it can" {
  expect notes_of(moved(one_chord("C", "C3 G4 C5 E5"), :higher)) == "C#3 C#4 C#5 F5"
  expect notes_of(moved(one_chord("C", "C3 E3 G3 C5"), :lower)) == "B2 Eb3 F#4 B4"
}

test "two voices make way if one can't, and if the pins leave no way, the move is refused" {
  // The tenor has the only root, and can't go above G4 or below the pinned bass.
  pins = Pins { ..no_pins, bass: note("B3") }
  expect notes_of(moved(one_chord("G", "B3 G4 B4 D5", pins: pins), :higher)) == "C4 Eb4 G#4 Eb5"
  var song = one_chord("G", "B3 G4 B4 D5", pins: Pins { ..pins, alto: note("B4") })
  expect song.transpose(:higher) fails Stuck { at: 0 }
}

test "every example can go four semitones either way, with the same tune" {
  (example, direction) =
    (each(Example.canon, Example.sevenths, Example.pedal), each(Direction.higher, Direction.lower))
  song = example.song(MusicKey {})
  expect moved(song, direction, times: 4).steps.map(step => step.voicing.soprano)
    == song.steps.map(step => step.voicing.soprano + 4 * direction.semitones)
}

// Whether the bass has to lose its note, and the fewest voices that then have to leave the
// semitone's path, found by trying every three notes.
fn fewest_astray(step: Step, rise: Int) -> (Bool, Int)? {
  was = step.request
  pad = Pad {
    ..was.pad,
    music_key: MusicKey { ..was.pad.music_key, tonic: (was.pad.music_key.tonic + 12 + rise) % 12 },
  }

  var request = Request { pad, melody: was.melody.map(it => it + rise) }
  for voice in Voice.all {
    request.pins.set(voice, was.pins.get(voice).map(it => it + rise))
  }

  (chord, soprano) = (pad.chord(), step.voicing.soprano + rise)
  var with_bass = List<Int>(), without_bass = List<Int>()
  for bass in 40..=60 {
    for tenor in 48..=67 {
      for alto in 55..=74 {
        if not request.allows(chord, Voicing { bass, tenor, alto, soprano }) { continue }
        rises = [bass - step.voicing.bass, tenor - step.voicing.tenor, alto - step.voicing.alto]
        count = rises.count(it => it != rise)
        if (rises[0] - rise) % 12 == 0 { with_bass.push(count) } else { without_bass.push(count) }
      }
    }
  }

  if with_bass.min() is some(count) { (false, count) } else { (true, try without_bass.min()) }
}

test "any song moves as a slow model says" (moves: List<Move>, direction: Direction) {
  set_time_limit(120s)
  before = played(moves)
  rise = if direction == :higher { 1 } else { -1 }
  fewest = before.steps.map(step => fewest_astray(step, rise))
  var song = copy before
  if fewest.find(none) is some(first) {
    expect song.transpose(direction) fails Stuck { at: first }
    expect song == before
    return
  }

  song.transpose(direction)
  expect song.rhythms == before.rhythms and song.tempo == before.tempo
  for at, step in song.steps {
    was = before.steps[at].voicing
    expect step.voicing.soprano == was.soprano + rise
    astray = Voice.all.count(voice => step.voicing.get(voice) != was.get(voice) + rise)
    expect ((step.voicing.bass - was.bass - rise) % 12 != 0, astray) == fewest[at]
  }
}
