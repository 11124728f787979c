import ./keys { Mode }

fn chords(music_key: MusicKey) -> List<Chord> {
  List.filled_by(pad_count, place => Pad { music_key, place }.chord())
}

fn names(music_key: MusicKey) -> List<Text> {
  chords(music_key).chunks(columns).map(row => row.map(chord => chord.name()).join(" "))
}

fn spelling(music_key: MusicKey, name: Str) -> Text {
  chord = chords(music_key).first_where(chord => chord.name() == name) else panic("no such pad")
  chord.tones().map(tone => tone.name()).join(" ")
}

const a_minor = MusicKey { tonic: 9, mode: :minor }

test "the boards of C major and A minor" {
  expect names(MusicKey {})
    == ["C Dm Em F G Am Bdim", "Cmaj7 Dm7 Em7 Fmaj7 G7 Am7 Bm7♭5", "Csus2 D7 E7 Fm Gsus4 A♭ B♭"]
  expect names(a_minor)
    == ["Am Bdim C Dm Em F G", "Am7 Bm7♭5 Cmaj7 Dm7 E7 Fmaj7 G7", "A B♭ Csus2 D Esus4 F7 G♯dim7"]
}

test "a key is spelled in its own sharps or flats, but a white key keeps its plain name" {
  expect names(MusicKey { tonic: 3 })[0] == "E♭ Fm Gm A♭ B♭ Cm Ddim"
  expect names(MusicKey { tonic: 1, mode: :minor })[0] == "C♯m D♯dim E F♯m G♯m A B"
  expect names(MusicKey { tonic: 1 })[2] == "D♭sus2 E♭7 F7 G♭m A♭sus4 A B"
}

test "each quality of chord has the notes that a musician expects" {
  (name, notes) = each(
    ("A", "A C♯ E"),
    ("Am", "A C E"),
    ("Bdim", "B D F"),
    ("Csus2", "C G D"),
    ("Esus4", "E B A"),
    ("F7", "F A C E♭"),
    ("Cmaj7", "C E G B"),
    ("Dm7", "D F A C"),
    ("Bm7♭5", "B D F A"),
    ("G♯dim7", "G♯ B D F"),
  )
  expect spelling(a_minor, name) == notes
}

test "in every key the pads all differ, and the first row stays in the scale" {
  music_key = MusicKey { tonic: each(0..12), mode: each(Mode.major, Mode.minor) }
  board = chords(music_key)
  expect Set.of(board.map(chord => chord.name())).size == pad_count
  expect board[..columns].flat_map(chord => chord.tones()).all(tone => music_key.scale().has(tone))
}

// The semitones from a chord's root up to each of its notes.
table semitones_in(suffix: Str) -> Str {
  ""     => "0 4 7"
  "m"    => "0 3 7"
  "dim"  => "0 3 6"
  "sus2" => "0 2 7"
  "sus4" => "0 5 7"
  "7"    => "0 4 7 10"
  "maj7" => "0 4 7 11"
  "m7"   => "0 3 7 10"
  "m7♭5" => "0 3 6 10"
  "dim7" => "0 3 6 9"
  else   => "no such chord"
}

// The claims take a chord's root and third from its pad, so they rely on this.
test "every pad of every key has the notes that its name says" {
  for chord in chords(MusicKey { tonic: each(0..12), mode: each(Mode.major, Mode.minor) }) {
    name = chord.name()
    natural = "C D EF G A B".find(name[0]) else panic("a name starts with a letter")
    shift = if name[1..].starts_with("♯") { 1 } else if name[1..].starts_with("♭") { -1 } else { 0 }
    suffix = name[1..].strip_prefix("♯") else name[1..].strip_prefix("♭") else name[1..]
    root = 60 + natural + shift
    found = List.filled_by(12, rise => rise).filter(rise => chord.has(root + rise))
    expect chord.root.class == root % 12
    expect found.map(rise => "{rise}").join(" ") == semitones_in(suffix)
  }
}
