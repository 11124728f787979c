// The shapes of the ribbons. They're drawn in units that the browser stretches to fit the stage:
// a chord of one beat is 100 wide, and each semitone is 10 high.
import ../music/pitch { Note }
import ../music/rhythm { Rhythm, one_beat }
import ./spacing { chord_width, full_width, head_width }

// The stage leaves a little room beyond the voices' ranges.
pub const top_note = 83
pub const bottom_note = 38

const semitone_height = 10
pub const height = (top_note - bottom_note) * semitone_height

fn y_of(note: Note) -> Int { (top_note - note) * semitone_height }

// How far down the stage a note is.
pub fn percent_down(note: Note) -> F64 { F64(y_of(note) * 100) / F64(height) }

// A line comes to its height at `x`, and stays level until `until`.
data Point { x: Int, until: Int, y: Int }

fn point(x: Int, y: Int) -> Point { Point { x, until: x, y } }

// A ribbon has one piece for each run of chords with no rest between them. A piece passes through
// each bead, holds the note of a long chord, and runs level to both ends.
// `offset` moves each point down, given its position along the ribbon.
fn pieces(notes: [Note], rhythms: [Rhythm], offset: fn(Int) -> Int) -> List<List<Point>> {
  var found = List<List<Point>>(), piece = List<Point>(), start = 0
  for at, rhythm in rhythms {
    (y, end, inset) = (y_of(notes[at]), start + chord_width(rhythm), head_width(rhythm) / 2)
    if piece.is_empty() { piece.push(point(start, y + offset(at))) }
    piece.push(Point { x: start + inset, until: end - inset, y: y + offset(at + 1) })
    if rhythm.rest > 0 or at == rhythms.size - 1 {
      piece.push(point(end, y + offset(at + 2)))
      found.push(replace(edit piece, []))
    }

    start += full_width(rhythm)
  }

  found
}

// Joins points by curves that are level at each end. Every voice eases in the same way, so two
// lines that are apart at each chord can't cross in between.
fn curve(through: [Point]) -> Text {
  var path = "{through[0].x},{through[0].y}"
  for at in 1..through.size {
    (from, to) = (through[at - 1], through[at])
    middle = (from.until + to.x) / 2
    path.add(" C{middle},{from.y} {middle},{to.y} {to.x},{to.y}")
    if to.until != to.x { path.add(" H{to.until}") }
  }

  path
}

pub fn center_line(notes: [Note], rhythms: [Rhythm]) -> Text {
  pieces(notes, rhythms, _ => 0).map(piece => "M{curve(piece)}").join(" ")
}

// A band that reaches this far above and below the center line. With `sway`, it leans to each side
// in turn, like a loose piece of silk.
pub fn band(notes: [Note], rhythms: [Rhythm], reach: Int, sway: Int = 0) -> Text {
  uppers = pieces(notes, rhythms, at => lean(at, sway) - reach)
  outlines = uppers.map(upper => {
    lower = upper.reversed().map(it => Point { x: it.until, until: it.x, y: it.y + 2 * reach })
    "M{curve(upper)} L{curve(lower)} Z"
  })

  outlines.join(" ")
}

fn lean(at: Int, sway: Int) -> Int {
  if at % 2 == 0 { sway } else { -sway }
}

// One of the four lines on a pad. They're 8 apart and bend by at most 3, so they never touch.
pub fn small_move(row: Int, rise: Int) -> Text {
  y = 6 + 8 * row
  bend = rise.clamp(-3, 3)
  "M{curve([point(2, y + bend), point(46, y - bend)])}"
}

expect center_line([60, 62], [one_beat, one_beat])
  == "M0,230 C25,230 25,230 50,230 C100,230 100,210 150,210 C175,210 175,210 200,210"

expect center_line([60, 62], [Rhythm { length: 4, rest: 1 }, Rhythm { length: 1 }])
  == "M0,230 C25,230 25,230 50,230 H90 C115,230 115,230 140,230 "
    + "M160,210 C180,210 180,210 200,210 C220,210 220,210 240,210"

expect percent_down(83) == 0.0 and percent_down(65) == 40.0 and percent_down(38) == 100.0
