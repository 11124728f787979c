// Where the chords lie along the stage. A chord of one beat with no rest is one column wide, and
// the numbers here are in hundredths of that.
import ../music/rhythm { Rhythm }
import ../music/song { max_steps }
import ../music/stroke { Spot }

pub const column_width = 100

// This is less than half a column, so that the shortest chord has room for its name and a finger.
const half_beat_width = 20

pub fn chord_width(rhythm: Rhythm) -> Int { column_width + (rhythm.length - 2) * half_beat_width }

pub fn rest_width(rhythm: Rhythm) -> Int { rhythm.rest * half_beat_width }

// A chord's beads and its name are in the middle of its first beat, which is this wide.
pub fn head_width(rhythm: Rhythm) -> Int { min(chord_width(rhythm), column_width) }

pub fn full_width(rhythm: Rhythm) -> Int { chord_width(rhythm) + rest_width(rhythm) }

pub fn width_of(rhythms: [Rhythm]) -> Int { rhythms.sum(full_width) }

pub fn in_columns(width: Int) -> F64 { F64(width) / F64(column_width) }

// `x` is in columns. Past the song's end are the chords that the pencil would add.
pub fn spot_at(rhythms: [Rhythm], x: F64, note: Int) -> Spot {
  var start = 0
  for at, rhythm in rhythms {
    if x < in_columns(start + full_width(rhythm)) {
      return Spot { column: at, offset: x - in_columns(start + head_width(rhythm) / 2), note }
    }

    start += full_width(rhythm)
  }

  // Each of those is one column wide, with its bead in the middle.
  beads = F64(rhythms.size) + x - in_columns(start) - 0.5
  column = beads.round().to_int_clamped(0, max_steps)
  Spot { column, offset: beads - F64(column), note, is_past_end: true }
}
