// The twelve major and twelve minor keys.
import ./pitch { Interval, Letter, Note, PitchClass, Tone, class_of }

pub type Mode = major | minor

pub data MusicKey { tonic: PitchClass = 0, mode: Mode = :major }

// A key on a black note is spelled whichever way needs fewer sharps or flats.
table tonic_letter(tonic: PitchClass, mode: Mode) -> Letter {
  0      | _      => :c
  1      | :minor => :c
  1 or 2 | _      => :d
  3 or 4 | _      => :e
  5 or 6 | _      => :f
  7      | _      => :g
  8      | :minor => :g
  8 or 9 | _      => :a
  _      | _      => :b
}

table scale_intervals(mode: Mode) -> [Interval; 7] {
  :major => [:unison, :second, :major_third, :fourth, :fifth, :major_sixth, :major_seventh]
  :minor => [:unison, :second, :minor_third, :fourth, :fifth, :minor_sixth, :minor_seventh]
}

pub fn MusicKey.home(self) -> Tone { Tone { letter: tonic_letter(@tonic, @mode), class: @tonic } }

pub fn MusicKey.name(self) -> Text { "{@home().name()} {@mode.name}" }

pub fn MusicKey.scale(self) -> List<Tone> {
  scale_intervals(@mode).map(interval => @home().up(interval))
}

pub fn MusicKey.has(self, note: Note) -> Bool { @scale().any(tone => tone.class == class_of(note)) }
