import random
import ./helpers {
  chords_of, in_rhythm, note, pad_named, press_all, rhythm_of, song_of, spelled, tune,
}
import ./board { pad_count }

test "each press leads on from the one before" {
  expect song_of("C F").steps.map(step => spelled(step.voicing)) == ["C3 G3 E4 C5", "F2 A3 F4 C5"]
}

test "a new key leaves the chords that were already played" {
  var song = song_of("C G")
  song.music_key = MusicKey { tonic: 4, mode: :minor }
  expect song.press(0) and chords_of(song) == "C G Em"
}

test "a full song forgets its oldest chord" {
  var song = song_of("Am Dm")
  for _ in 2..128 { press_all(edit song, "C") }
  expect chords_of(song).starts_with("Am Dm C ")
  expect not song.extend_melody(:near(72))
  press_all(edit song, "G")
  expect song.steps.size == 128
  expect chords_of(song).starts_with("Dm C ") and chords_of(song).ends_with(" C G")
}

fn open_pads(song: Song) -> Text {
  List
    .filled_by(pad_count, place => song.preview(place))
    .filter_map(step => step?.request.pad.chord().name())
    .join(" ")
}

test "pinning a voice where it stands moves nobody, and leaves the pads that have its note" {
  var song = song_of("C")
  expect song.pin(:alto, note("E4")) and song.voicing() == song_of("C").voicing()
  expect open_pads(song) == "C Em Am Cmaj7 Em7 Fmaj7 Am7 E7"
  expect not song.press(pad_named("G").place) and chords_of(song) == "C"
  song.unpin(0, :alto)
  expect song == song_of("C")
}

test "the others make room for a voice that's pinned to a new note" {
  var song = song_of("C")
  expect song.pin(:soprano, note("C4"))
  expect song.voicing().map(spelled) == "C3 E3 G3 C4"
}

test "a pin goes to the nearest note of the chord that the other pins leave free" {
  var song = song_of("C")
  song.pin_toward(:alto, :near(note("F4")))
  song.pin_toward(:tenor, :near(note("C6")))
  expect song.pins() == Pins { ..no_pins, alto: note("E4"), tenor: note("C4") }
  song.pin_toward(:tenor, :above(note("C4")))
  expect song.pins().tenor == note("C4")
  song.pin_toward(:tenor, :below(note("C4")))
  expect song.pins().tenor == note("G3")
}

test "pinning and unpinning a lower voice keeps the melody, the other pin and the chord before" {
  var song = song_of("G C")
  song.bend_melody(1, :near(note("D5")))
  song.pin_toward(:alto, :near(note("E4")))
  song.pin_toward(:bass, :near(note("G2")))
  expect song.pins() == Pins { ..no_pins, bass: note("G2"), alto: note("E4") }
  song.unpin(1, :bass)
  expect song.steps[0] == song_of("G").steps[0] and song.voicing().map(spelled) == "G2 C4 E4 D5"
  pins = Pins { ..no_pins, alto: note("E4") }
  expect song.steps[1].request == Request { pad: pad_named("C"), pins, melody: note("D5") }
}

test "there's nothing to pin in an empty song" {
  var song = Song()
  expect not song.pin(:bass, note("C3"))
}

test "a melody note pushes the others out of its way, and the next chord leads on from there" {
  var song = song_of("C C Am")
  song.bend_melody(1, :near(note("C4")))
  expect song.steps[0] == song_of("C").steps[0]
  expect spelled(song.steps[1].voicing) == "C3 E3 G3 C4"
  expect song.steps[2].voicing.soprano <= note("E4")
}

test "a melody steps over a note that would clash, and stops short of a pinned voice" {
  var song = song_of("C")
  song.bend_melody(0, :above(note("E5")))
  expect tune(song) == "G5"
  expect song.pin(:alto, note("G4"))
  song.bend_melody(0, :near(note("C4")))
  expect tune(song) == "A4"
}

test "a pinned soprano can't be drawn away, but a new pin replaces a drawn note" {
  var song = song_of("C")
  song.bend_melody(0, :near(note("D5")))
  expect song.pin(:soprano, note("D5"))
  song.bend_melody(0, :near(note("G5")))
  expect tune(song) == "D5"
  expect song.pin(:soprano, note("E5")) and song.steps[0].request.melody is none
}

test "a melody that's drawn on past the end gets plain chords that have its notes" {
  var song = song_of("C")
  for name in ["A4", "B4", "C5"] { expect song.extend_melody(:near(note(name))) }
  expect tune(song) == "C5 A4 B4 C5" and chords_of(song) == "C F G C"
}

test "over a long run of plain chords, every press moves someone, and no upper voice leaps far" {
  var song = song_of("C"), dice = random.new(7)
  for _ in 0..1000 {
    from = song.voicing() else panic("the song has a chord")
    expect song.press(dice.below(7))
    to = song.voicing() else panic("the song has a chord")
    expect to != from and Voice.all[1..].all(voice => (to.get(voice) - from.get(voice)).abs() <= 7)
  }
}

test "when a chord is removed, the later ones go as if it had never been played" {
  var song = song_of("C Dm F G")
  song.remove(1)
  expect song == song_of("C F G")
}

test "the chord after a rest is still led from the one before" {
  var song = in_rhythm("C", "0.5+8")
  press_all(edit song, "F")
  expect song.steps == song_of("C F").steps and rhythm_of(song) == "0.5+8 1"
}

test "a removed chord takes its rest with it, and a chord from the pencil has one beat" {
  var song = in_rhythm("C F G7", "2 0.5+1 1.5+2")
  song.remove(1)
  expect song.extend_melody(:near(note("C5"))) and rhythm_of(song) == "2 1.5+2 1"
}

test "when a full song forgets its oldest chord, the others keep their rhythms" {
  var song = in_rhythm("C ".repeat(128).trim(), "8+8 ".repeat(128).trim())
  song.set_rhythm(1, Rhythm { length: 6, rest: 16 })
  press_all(edit song, "G")
  expect rhythm_of(song) == "3+8 {"8+8 ".repeat(126)}1"
}
