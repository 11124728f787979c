import ../music/helpers { in_rhythm, note, tune }
import ../music/stroke

test "a drag anywhere over a chord or its rest moves just that chord's note" (rhythm: Rhythm) {
  start = full_width(Rhythm { length: 3, rest: 1 })
  for x in [start, start + chord_width(rhythm) - 1, start + full_width(rhythm) - 1] {
    var song = in_rhythm("C G C", "1.5+0.5 1 1")
    song.set_rhythm(1, rhythm)
    stroke.drag(edit song, spot_at(song.rhythms, in_columns(x), note("G5")), [])
    expect song.steps.map(step => step.request.melody) == [none, note("G5"), none]
  }
}

test "a tune keeps its first note and its peak, however long their chords and rests are" {
  var song = in_rhythm("C C C", "8+8 8+8 1")

  // The beads are seven columns apart, and the drag begins on the first or along its ribbon.
  first = each(0.5, 3.0)
  path = List.filled_by(100, i => {
    x = first + (14.5 - first) * F64(i) / 99.0
    rise = if x < 7.5 { (x - first) / (7.5 - first) } else { (14.5 - x) / 7.0 }
    spot_at(song.rhythms, x, (72.0 + 7.0 * rise).round().to_int_clamped(0, 127))
  })

  stroke.drag(edit song, path[0], path[1..])
  expect tune(song) == "C5 G5 C5"
}

test "a bead that's left by exactly the slack follows the pointer or not, as its rounding has it" {
  var song = in_rhythm("C C C C C", "0.5 0.5 0.5 0.5 0.5")

  // The last bead is at 3.6, and each pair of places is 0.2 further from it the second time.
  (near, far, last_note) = each((3.62, 3.82, "E5"), (3.45, 3.95, "G5"))
  path = [(2.8, "E5"), (near, "E5"), (far, "G5")].map(
    ((x, name)) => spot_at(song.rhythms, x, note(name))
  )
  stroke.drag(edit song, path[0], path[1..])
  expect tune(song).ends_with(last_note)
}
