import ./helpers { pad_named }

fn notes_over(chord: Str) -> Text {
  pad = pad_named(chord)
  var names = List<Text>()
  for note in 60..72 {
    if suits(pad, note) { names.push(pad.spell(note)) }
  }

  names.join(" ")
}

expect notes_over("C") == "C D E G A B"
expect notes_over("G7") == "D E F G A B"
expect notes_over("E7") == "D E G♯ B"
expect notes_over("Fm") == "C D E F G A♭ B"
