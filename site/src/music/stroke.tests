import ./helpers { Move, chords_of, note, played, press_all, rhythm_of, song_of, spot_along, tune }
import ./keys { MusicKey }
import ./rhythm { Rhythm }
import ./voices { Voice }

fn spot(beads: F64, name: Str) -> Spot { spot_along(beads, note(name)) }

fn drawn(chords: Str, path: [Spot]) -> Song {
  var song = song_of(chords)
  drag(edit song, path[0], path[1..])
  song
}

test "taking hold of the ribbon doesn't move it, but a press well above it does" {
  expect drawn("C", [spot(0.0, "D5"), spot(0.1, "D5")]) == song_of("C")
  expect tune(drawn("C", [spot(0.0, "E5")])) == "E5"
}

test "a peak stays where the pointer passed its bead" {
  path = [spot(0.0, "C5"), spot(1.0, "G5"), spot(1.4, "E5"), spot(2.0, "C5")]
  expect tune(drawn("C C C", path)) == "C5 G5 C5"
}

test "a quick drag fills in the beads that it passes, in either direction" {
  expect tune(drawn("C G C", [spot(0.0, "C5"), spot(2.0, "E5")])) == "C5 D5 E5"
  expect tune(drawn("C G C", [spot(2.0, "G5"), spot(0.0, "A4")])) == "A4 D5 G5"
}

test "the note that a stroke sets out from is part of its melody, and stays put" {
  expect tune(drawn("C G C", [spot(2.0, "C5"), spot(1.0, "G5")])) == "C5 G5 C5"

  var song = drawn("G C G", [spot(1.0, "C5"), spot(2.0, "D5")])
  expect tune(song).ends_with(" C5 D5")
  drag(edit song, spot(0.0, "G5"), [])
  expect tune(song) == "G5 C5 D5"
}

test "a drift that's taken back leaves the later chords as they were, even one that was unpinned" {
  var song = song_of("C C C C")
  expect song.pin(:bass, note("G2"))
  song.unpin(3, :bass)
  before = song
  var stroke = Stroke.start(edit song, spot(0.0, "C5"))
  stroke.move_to(edit song, spot(0.4, "G5"))
  expect song.steps[3] != before.steps[3]
  stroke.move_to(edit song, spot(1.0, "C5"))
  expect song.steps[2..] == before.steps[2..]
}

test "a drift is taken back without the pad that another finger pressed during it" {
  var song = song_of("C G")
  var stroke = Stroke.start(edit song, spot(0.0, "C5"))
  stroke.move_to(edit song, spot(0.4, "G5"))
  press_all(edit song, "Dm7")
  stroke.move_to(edit song, spot(1.0, "D5"))
  expect chords_of(song) == "C G Dm7" and tune(song).starts_with("C5 D5")
}

test "a drift is taken back without the speed or the rhythm that another finger set during it" {
  var song = song_of("C G")
  var stroke = Stroke.start(edit song, spot(0.0, "C5"))
  stroke.move_to(edit song, spot(0.4, "G5"))
  song.tempo = 90
  song.set_rhythm(1, Rhythm { length: 3, rest: 1 })
  stroke.move_to(edit song, spot(1.0, "D5"))
  expect tune(song) == "C5 D5" and song.tempo == 90 and rhythm_of(song) == "1 1.5+0.5"
}

test "a chord that the stroke added follows its note" {
  song = drawn("C", [spot(1.0, "A4"), spot(1.0, "B4")])
  expect chords_of(song) == "C G" and tune(song) == "C5 B4"
}

test "a pad that another finger presses during the stroke is kept" {
  var song = song_of("C")
  var stroke = Stroke.start(edit song, spot(1.0, "A4"))
  press_all(edit song, "Dm7")
  stroke.move_to(edit song, spot(2.0, "D5"))
  stroke.move_to(edit song, spot(2.0, "C5"))
  expect chords_of(song) == "C F Dm7" and tune(song) == "C5 A4 C5"
}

test "a pressed chord is kept even if it's drawn to match the one that the stroke added" {
  var song = song_of("C ".repeat(each(1, 127)).trim())
  end = F64(song.steps.size)
  expect song.pin(:bass, note("C3"))
  var stroke = Stroke.start(edit song, spot(end, "A4"))
  added = song.steps[song.steps.size - 1]
  press_all(edit song, "C {added.request.pad.chord().name()}")
  chords = chords_of(song)

  latest = F64(song.steps.size - 1)
  stroke.move_to(edit song, spot(latest, "C5"))
  stroke.move_to(edit song, spot(latest, "A4"))
  expect song.steps.last() == added
  stroke.move_to(edit song, spot(latest, "G4"))
  expect chords_of(song) == chords
}

test "if no chord can take the place of the one that the stroke added, none is lost" {
  var song = song_of("C")
  for voice in Voice.all { expect song.pin(voice, song.steps[0].voicing.get(voice)) }
  expect song.extend_melody(:near(note("C5")))
  var stroke = Stroke.start(edit song, spot(2.0, "C5"))

  // No pad of this key fits the pins.
  song.music_key = MusicKey { tonic: 6 }
  before = song
  stroke.move_to(edit song, spot(2.0, "D5"))
  stroke.move_to(edit song, spot(1.0, "D5"))
  expect chords_of(song) == "C C C" and song == before
}

test "a chord that's chosen afresh keeps its own pins" {
  var song = song_of("C")
  expect song.pin(:bass, note("C3"))
  var stroke = Stroke.start(edit song, spot(1.0, "A4"))
  song.unpin(0, :bass)
  stroke.move_to(edit song, spot(1.0, "G4"))
  expect tune(song) == "C5 G4" and song.pins().bass == note("C3")
}

// A place in a column. `drift` is in hundredths of its width, from the bead.
type Drift = Int where -49 <= it <= 49
type Height = Int where 58 <= it <= 83
data Point { drift: Drift, note: Height }

fn Point.in_column(self, at: Int) -> Spot {
  Spot { column: at, offset: F64(@drift) / 100.0, note: @note }
}

test "in the column where a drag began, even the pencil's, drifting changes nothing" (
  moves: List<Move>,
  place: u8,
  first: Point,
  rest: List<Point>,
) {
  var song = played(moves), plain_song = played(moves)
  at = Int(place) % (song.steps.size + 1)
  var stroke = Stroke.start(edit song, first.in_column(at))
  var straight = Stroke.start(edit plain_song, Spot { column: at, offset: 0.0, note: first.note })
  for point in rest + [first] {
    stroke.move_to(edit song, point.in_column(at))
    straight.move_to(edit plain_song, Spot { column: at, offset: 0.0, note: point.note })
    expect song.steps.get(at) == plain_song.steps.get(at)
    expect song.steps.map(step => step.request) == plain_song.steps.map(step => step.request)
  }
}

// The model of a drawn tune, in which no note ever follows the pointer away from its bead.
fn move_by_beads(edit stroke: Stroke, edit song: Song, to: Spot) {
  from = replace(edit stroke.spot, to)
  stroke.fill_between(edit song, from, to)
  distance = to.distance_to_bead()
  if to.column != from.column or distance < stroke.closest { stroke.closest = distance }
  if distance <= stroke.closest + 0.2 and (to.column, to.note) != (stroke.at, stroke.note) {
    stroke.touch(edit song, to.column, to.note)
  }
}

test "once a drag has left its column, only the heights near the beads have counted" (
  moves: List<Move>,
  place: u8,
  first: Point,
  within: List<Point>,
  onward: List<(u8, Point)>,
) {
  var song = played(moves), model_song = played(moves)
  columns = song.steps.size + 1
  at = Int(place) % columns
  var stroke = Stroke.start(edit song, first.in_column(at))
  var model = Stroke.start(edit model_song, first.in_column(at))
  path = within.map(point => point.in_column(at))
    + onward.map(((to, point)) => point.in_column(Int(to) % (columns + 1)))
  var has_left = false
  for to in path {
    stroke.move_to(edit song, to)
    move_by_beads(edit model, edit model_song, to)
    if to.column != at { has_left = true }
    if has_left { expect song == model_song }
  }
}
