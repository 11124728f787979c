import ./helpers { in_rhythm, rhythm_of }

// `script` has the milliseconds of each press after the first tap. An "r" marks a press of Rest.
fn tapped(tempo: Tempo, script: Str) -> Text {
  var taps = Taps(tempo)
  for word in script.split(' ') {
    time = 1ms * (word.replace("r", "").to_int() else panic("{word} isn't a time"))
    if word.starts_with("r") { taps.rest(time) } else { taps.tap(time) }
  }

  var song = in_rhythm("C G Am F", "1 1 3+1 1")
  song.set_first_rhythms(taps.rhythms)
  rhythm_of(song)
}

test "a chord lasts until the next tap, or until Rest" {
  expect tapped(120, "700 1050 2100 r3050 3950") == "1.5 0.5 2 2+2"
}

test "each moment is rounded from the first tap, so small errors don't add up" {
  expect tapped(60, "1800 4200 5800 8200") == "2 2 2 2"
  expect tapped(60, "1200 2400 3600 4800") == "1 1.5 1 1.5"
}

test "a tie goes later" {
  expect tapped(60, "1249") == "1 1 3+1 1" and tapped(60, "1250") == "1.5 1 3+1 1"
  expect tapped(100, "r450 750") == "1+0.5 1 3+1 1"
}

test "lengths and rests are brought within their limits, without shifting the later taps" {
  expect tapped(60, "100 12000") == "0.5 8 3+1 1"
  expect tapped(60, "100 2000 r2100 60000 r61000 61100") == "0.5 2 0.5+8 1"
}

test "a second Rest does nothing, and a chord whose next tap hasn't come keeps its rhythm" {
  expect tapped(60, "r1000 r2000 3000 5000 r5500") == "1+2 2 3+1 1"
}
