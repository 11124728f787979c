// The pads that a key offers. There's a column for each note of the scale, and three rows: the
// key's plain chords, their sevenths, and some surprises.
import ./chord { Chord, Quality }
import ./keys { MusicKey }
import ./pitch { Interval, Note, Tone, class_of }

pub const columns = 7
pub const pad_count = 21

// A pad's place on the board, counted along each row in turn.
pub type Place = Int where 0 <= it < pad_count

pub data Pad { music_key: MusicKey, place: Place }

// Each pad has its root's distance above the key's home note, its quality, and a word for its mood.
type Recipe = (Interval, Quality, Text)

const major_board: [Recipe; pad_count] = [
  (:unison, :major, "home"),
  (:second, :minor, "gentle"),
  (:major_third, :minor, "wistful"),
  (:fourth, :major, "open"),
  (:fifth, :major, "bright"),
  (:major_sixth, :minor, "tender"),
  (:major_seventh, :diminished, "uneasy"),

  (:unison, :major7, "dreamy"),
  (:second, :minor7, "mellow"),
  (:major_third, :minor7, "hazy"),
  (:fourth, :major7, "glowing"),
  (:fifth, :dominant7, "homeward"),
  (:major_sixth, :minor7, "velvet"),
  (:major_seventh, :half_diminished7, "smoky"),

  (:unison, :sus2, "airy"),
  (:second, :dominant7, "eager"),
  (:major_third, :dominant7, "yearning"),
  (:fourth, :minor, "rueful"),
  (:fifth, :sus4, "waiting"),
  (:minor_sixth, :major, "wonder"),
  (:minor_seventh, :major, "bold"),
]

const minor_board: [Recipe; pad_count] = [
  (:unison, :minor, "home"),
  (:second, :diminished, "uneasy"),
  (:minor_third, :major, "hopeful"),
  (:fourth, :minor, "somber"),
  (:fifth, :minor, "distant"),
  (:minor_sixth, :major, "warm"),
  (:minor_seventh, :major, "bold"),

  (:unison, :minor7, "velvet"),
  (:second, :half_diminished7, "smoky"),
  (:minor_third, :major7, "dreamy"),
  (:fourth, :minor7, "mellow"),
  (:fifth, :dominant7, "homeward"),
  (:minor_sixth, :major7, "glowing"),
  (:minor_seventh, :dominant7, "eager"),

  (:unison, :major, "sunrise"),
  (:minor_second, :major, "shadowy"),
  (:minor_third, :sus2, "airy"),
  (:fourth, :major, "noble"),
  (:fifth, :sus4, "waiting"),
  (:minor_sixth, :dominant7, "bluesy"),
  (:major_seventh, :diminished7, "stormy"),
]

fn Pad.recipe(self) -> Recipe {
  match @music_key.mode {
    :major => major_board[@place]
    :minor => minor_board[@place]
  }
}

pub fn Pad.chord(self) -> Chord {
  (root, quality, _) = @recipe()
  Chord(@music_key.home().up(root), quality)
}

pub fn Pad.mood(self) -> Text { @recipe().2 }

// Names a note as this pad's chord spells it, or else as its key does.
pub fn Pad.spell(self, note: Note) -> Text {
  class = class_of(note)
  tone = (@chord().tones() + @music_key.scale()).first_where(tone => tone.class == class)
  (tone else Tone { letter: @music_key.home().letter, class }).name()
}

// Middle C is "C4".
pub fn Pad.spell_with_octave(self, note: Note) -> Text { "{@spell(note)}{note / 12 - 1}" }
