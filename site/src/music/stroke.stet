// Turns a drag across the stage into melody notes.
import ./song { Song, draws_within, keeps_chords }
import ./step { Step }

// A place on the stage, `offset` to the right of its column's bead, in widths of a one-beat chord.
// Past the song's end, the columns are those that the pencil would add. The note may be outside the
// soprano's range.
pub data Spot { column: Size, offset: F64, note: Int, is_past_end: Bool = false }

// A quick drag is filled in as if the beads were all one apart. A long chord or a rest reaches
// further than halfway to the next bead, so an offset in the song counts as no more than this.
const just_under_half = 0.49

fn Spot.counted_offset(self) -> F64 {
  if @is_past_end { @offset } else { @offset.clamp(-just_under_half, just_under_half) }
}

// Where the spot is for that filling in. The first bead is at 0.0, and the second at 1.0.
fn Spot.along(self) -> F64 { F64(@column) + @counted_offset() }

// This is the offset's size. It's added up in two parts because its rounding decides an exact tie
// with the slack, so `@offset.abs()` would land a few drags on other notes.
fn Spot.distance_to_bead(self) -> F64 {
  (@along() - F64(@column)).abs() + (@offset - @counted_offset()).abs()
}

// A bead is left behind once the pointer has drawn this many columns away from it. If it followed
// to the edge of its column, every peak in a melody would be pulled halfway down again.
// The first bead does follow that far, but it's put back if the pointer goes on to another column.
const slack = 0.2

// A press within this many semitones of the ribbon takes hold of it without moving it.
const ribbon_reach = 2

// A chord that a stroke has added, and its place in the song.
data Added { at: Int, step: Step }

// The song, and the stroke's aim, from before the first bead followed the pointer past the slack.
data Undrifted { song: Song, note: Int }

// The stroke last aimed at `note` in column `at`, and has come within `closest` of that bead.
pub type Stroke {
  pub readonly at: Int,
  note: Int,
  closest: F64,
  spot: Spot,
  added: Added? = none,
  is_in_first_column: Bool = true,
  undrifted: Undrifted? = none,
}
  claim if @added is some(added) { added.step.request.melody is not none }

// How many of the song's chords are safe from this stroke. That's all of them, unless the latest is
// one that it added itself.
spec fn Stroke.settled(self, song: Song) -> Int {
  is_own = @added is some(added)
    and added.at == song.steps.size - 1
    and song.steps.last()?.request == added.step.request
  if is_own { song.steps.size - 1 } else { song.steps.size }
}

spec fn draws_between(before: Song, after: Song, from: Spot, to: Spot) -> Bool {
  draws_within(before, after, min(from.column, to.column), max(from.column, to.column))
}

// Each chord that the pointer has left behind has a melody note, so only the player can move it.
spec fn leaves_melody(before: Song, after: Song, from: Int, to: Int) -> Bool {
  after.steps.size >= before.steps.size and every at in 0..before.steps.size {
    if from <= at < to or to < at <= from { after.steps[at].request.melody is not none }
  }
}

spec fn keeps_other_notes(before: Song, after: Song, at: Int) -> Bool {
  after.steps.size >= before.steps.size and every i, step in before.steps {
    i == at or after.steps[i].request.melody == step.request.melody
  }
}

pub fn Stroke.start(edit song: Song, spot: Spot) -> Stroke {
  claim result.settled(song) >= old song.steps.size
  claim keeps_chords(old song, song, old song.steps.size)
  claim result.spot.column == spot.column and draws_between(old song, song, spot, spot)

  at = spot.column
  var stroke = Stroke { at, note: spot.note, closest: spot.distance_to_bead(), spot }
  is_on_ribbon =
    song.steps.get(at) is some(step) and (step.voicing.soprano - spot.note).abs() <= ribbon_reach
  if not is_on_ribbon { stroke.touch(edit song, at, spot.note) }
  stroke
}

pub fn Stroke.move_to(edit self, edit song: Song, to: Spot) {
  // A chord that's settled stays so. These hold whatever was done to the song since the last move.
  claim @settled(song) >= old @settled(song)
  claim keeps_chords(old song, song, old @settled(song))
  claim @spot.column == to.column and draws_between(old song, song, old @spot, to)
  claim leaves_melody(old song, song, old @spot.column, to.column)

  from = replace(edit @spot, to)
  if to.column != from.column {
    @is_in_first_column = false
    @take_back_drift(edit song, from.column)
  }

  @fill_between(edit song, from, to)

  distance = to.distance_to_bead()
  @closest = if to.column == from.column { min(@closest, distance) } else { distance }
  @follow(edit song, to)
}

// Brings the note in the pointer's own column to its height, unless that bead has been left behind.
fn Stroke.follow(edit self, edit song: Song, to: Spot) {
  claim @settled(song) >= old @settled(song)
  claim keeps_chords(old song, song, old @settled(song))
  claim identical(@spot, old @spot) and draws_between(old song, song, to, to)

  if to.distance_to_bead() <= @closest + slack {
    // A new height near the bead is there to stay.
    if @undrifted?.note != to.note { @take_back_drift(edit song, to.column) }
  } else if not @is_in_first_column {
    return
  } else if @undrifted is none and to.note != @note {
    @undrifted = Undrifted { song, note: @note }
  }

  if (to.column, to.note) != (@at, @note) { @touch(edit song, to.column, to.note) }
}

// This may leave the chord without a melody note, as it was, so the caller has to draw one.
fn Stroke.take_back_drift(edit self, edit song: Song, at: Int) {
  claim @settled(song) >= old @settled(song)
  claim keeps_chords(old song, song, old @settled(song)) and identical(@spot, old @spot)
  claim keeps_other_notes(old song, song, at)
  claim if old @undrifted is some(was) { @note == was.note } else { song == old song }

  undrifted = @undrifted.take() else return
  if undrifted.song.steps.get(at) is some(step) { @touch(edit song, at, step.voicing.soprano) }
  @note = undrifted.note

  // The note is back, but the later chords may have found other paths. They can have their old ones
  // too, unless that would undo what another finger has done meanwhile.
  if differs_only_by_melody(song, undrifted.song, at) { song.take_notes_from(undrifted.song) }
}

// The player has asked for the same notes in both songs, apart from the melody note at `at`.
fn differs_only_by_melody(song: Song, other: Song, at: Int) -> Bool {
  claim if result {
    other.steps.size == song.steps.size and every i, step in song.steps {
      other.steps[i].request.pad == step.request.pad
        and other.steps[i].request.pins == step.request.pins
    }
  }

  claim if result { keeps_other_notes(song, other, at) }

  if song.music_key != other.music_key or song.steps.size != other.steps.size { return false }

  for i, step in song.steps {
    request = other.steps[i].request
    if step.request.pad != request.pad or step.request.pins != request.pins { return false }
    if i != at and step.request.melody != request.melody { return false }
  }

  true
}

// A quick drag can pass several beads between two events, so they're put on a straight line.
fn Stroke.fill_between(edit self, edit song: Song, from: Spot, to: Spot) {
  claim @settled(song) >= old @settled(song)
  claim keeps_chords(old song, song, old @settled(song))
  claim identical(@spot, old @spot) and draws_between(old song, song, from, to)
  claim leaves_melody(old song, song, from.column, to.column)

  var at = from.column
  while at != to.column {
    invariant min(from.column, to.column) <= at <= max(from.column, to.column)
    invariant leaves_melody(old song, song, from.column, at)

    progress = (F64(at) - from.along()) / (to.along() - from.along())
    if progress > 0.0 {
      note = F64(from.note) + F64(to.note - from.note) * progress
      @touch(edit song, at, note.round().to_int_clamped(0, 127))
    } else if song.steps.get(at) is some(step) and step.request.melody is none {
      // The stroke took hold of the ribbon here without moving it, so this is its first note.
      @touch(edit song, at, step.voicing.soprano)
    }

    at += if at < to.column { 1 } else { -1 }
  }
}

fn Stroke.touch(edit self, edit song: Song, at: Int, note: Int) {
  claim @settled(song) >= old @settled(song)
  claim keeps_chords(old song, song, old @settled(song))
  claim identical(@spot, old @spot) and draws_within(old song, song, at, at)
  claim if at < old song.steps.size { song.steps[at].request.melody is not none }
  claim if at == song.steps.size - 1 { @added is none or @settled(song) == at }

  (@at, @note) = (at, note)

  if at >= song.steps.size {
    if song.extend_melody(:near(note)) { @added = latest_of(song) }
  } else if @added?.at == at and @added == latest_of(song) {
    // The player didn't choose the chord that this stroke has just added, so it's chosen afresh.
    song.reharmonize_latest(:near(note))
    @added = latest_of(song)
  } else {
    // Once it's bent, a chord that was pressed since could be mistaken for the one that was added.
    if at == song.steps.size - 1 { @added = none }
    song.bend_melody(at, :near(note))
  }
}

fn latest_of(song: Song) -> Added? {
  Added { at: song.steps.size - 1, step: try song.steps.last() }
}

// A whole drag. The page makes these calls an event at a time, so this is here for its claim: no
// path, however long, costs the song a chord or a pin that it began with.
pub fn drag(edit song: Song, first: Spot, rest: [Spot]) {
  claim keeps_chords(old song, song, old song.steps.size)

  var stroke = Stroke.start(edit song, first)
  for spot in rest { stroke.move_to(edit song, spot) }
}
