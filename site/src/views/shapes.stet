// The shapes of the ribbons. They're drawn in units that the browser stretches to fit the stage:
// each chord is 100 wide, and each semitone is 10 high.
import ../music/pitch { Note }

// The stage leaves a little room beyond the voices' ranges.
pub const top_note = 83
pub const bottom_note = 38

pub const column_width = 100
const semitone_height = 10
pub const height = (top_note - bottom_note) * semitone_height

fn y_of(note: Note) -> Int { (top_note - note) * semitone_height }

// How far down the stage a note is.
pub fn percent_down(note: Note) -> F64 { F64(y_of(note) * 100) / F64(height) }

type Point = (Int, Int)

// A ribbon passes through the middle of each chord's column, and runs level to both ends.
// `offset` moves each point down, given its position along the ribbon.
fn points(notes: [Note], offset: fn(Int) -> Int) -> List<Point> {
  require not notes.is_empty()

  var found: List<Point> = [(0, y_of(notes[0]) + offset(0))]
  for at, note in notes {
    found.push((at * column_width + column_width / 2, y_of(note) + offset(at + 1)))
  }

  found.push((notes.size * column_width, y_of(notes[notes.size - 1]) + offset(notes.size + 1)))
  found
}

// Joins points by curves that are level at each end. Every voice eases in the same way, so two
// lines that are apart at each chord can't cross in between.
fn curve(through: [Point]) -> Text {
  var path = "{through[0].0},{through[0].1}"
  for at in 1..through.size {
    (from_x, from_y) = through[at - 1]
    (x, y) = through[at]
    middle = (from_x + x) / 2
    path.add(" C{middle},{from_y} {middle},{y} {x},{y}")
  }

  path
}

pub fn center_line(notes: [Note]) -> Text { "M{curve(points(notes, _ => 0))}" }

// A band that reaches this far above and below the center line. With `sway`, it leans to each side
// in turn, like a loose piece of silk.
pub fn band(notes: [Note], reach: Int, sway: Int = 0) -> Text {
  upper = points(notes, at => lean(at, sway) - reach)
  lower = points(notes, at => lean(at, sway) + reach)
  "M{curve(upper)} L{curve(lower.reversed())} Z"
}

fn lean(at: Int, sway: Int) -> Int {
  if at % 2 == 0 { sway } else { -sway }
}

// One of the four lines on a pad. They're 8 apart and bend by at most 3, so they never touch.
pub fn small_move(row: Int, rise: Int) -> Text {
  y = 6 + 8 * row
  bend = rise.clamp(-3, 3)
  "M{curve([(2, y + bend), (46, y - bend)])}"
}

expect center_line([60, 62])
  == "M0,230 C25,230 25,230 50,230 C100,230 100,210 150,210 C175,210 175,210 200,210"

expect percent_down(83) == 0.0 and percent_down(65) == 40.0 and percent_down(38) == 100.0
