import ./helpers { note, pad_named, voicing_of }

fn is_allowed(chord: Str, notes: Str, pins: Pins = no_pins, melody: Note? = none) -> Bool {
  Step.checked(Request { pad: pad_named(chord), pins, melody }, voicing_of(notes)) is not none
}

test "voices stay in range, and each is above the one before" {
  expect is_allowed("C", "E2 C3 G3 C4") and is_allowed("C", "C4 G4 C5 E5")
  expect not is_allowed("C", "C2 G3 E4 C5") and not is_allowed("C", "C3 G3 E4 C6")
  expect not is_allowed("C", "C3 E4 C4 G4") and not is_allowed("C", "C3 E4 E4 G4")
}

test "a chord may lose its plain fifth, and nothing else" {
  expect is_allowed("G7", "G2 G3 F4 B4")
  expect not is_allowed("C", "E3 G3 E4 G4")
  expect not is_allowed("C", "C3 G3 C4 G4")
  expect not is_allowed("G7", "G2 G3 D4 B4")
  expect not is_allowed("Bdim", "B2 B3 D4 B4")
}

test "a suspended chord has its suspended note in place of a third" {
  expect is_allowed("Gsus4", "G2 G3 D4 C5")
  expect not is_allowed("Gsus4", "G2 G3 D4 G4") and not is_allowed("Gsus4", "G2 B3 D4 C5")
}

test "a pin is held in its own octave" {
  pins = Pins { ..no_pins, soprano: note("C5") }
  expect is_allowed("C", "C3 G3 E4 C5", pins) and not is_allowed("C", "C3 E3 G3 C4", pins)
}

test "only a melody note may lie outside the chord" {
  expect is_allowed("C", "C3 G3 E4 D5", melody: note("D5"))
  expect not is_allowed("C", "C3 G3 E4 D5")
  expect not is_allowed("C", "C3 G3 E4 D5", pins: Pins { ..no_pins, soprano: note("D5") })
  expect not is_allowed("C", "C3 D4 E4 D5", melody: note("D5"))
}

fn notes_over(chord: Str) -> Text {
  pad = pad_named(chord)
  var names = List<Text>()
  for note in 60..72 {
    if suits(pad, note) { names.push(pad.spell(note)) }
  }

  names.join(" ")
}

expect notes_over("C") == "C D E G A B"
expect notes_over("G7") == "D E F G A B"
expect notes_over("E7") == "D E G♯ B"
expect notes_over("Fm") == "C D E F G A♭ B"
