// What each kind of chord is made of.
import ./pitch { Interval, Note, Tone, class_of }

// The color is the note that sets a chord apart from a plain triad: its seventh, or the note that
// a suspended chord has in place of a third.
pub table Quality  | suffix: Str | third: Interval? | fifth: Interval | color: Interval? {
  major            | ""          | :major_third     | :fifth          | none
  minor            | "m"         | :minor_third     | :fifth          | none
  diminished       | "dim"       | :minor_third     | :flat_fifth     | none
  sus2             | "sus2"      | none             | :fifth          | :second
  sus4             | "sus4"      | none             | :fifth          | :fourth
  dominant7        | "7"         | :major_third     | :fifth          | :minor_seventh
  major7           | "maj7"      | :major_third     | :fifth          | :major_seventh
  minor7           | "m7"        | :minor_third     | :fifth          | :minor_seventh
  half_diminished7 | "m7♭5"      | :minor_third     | :flat_fifth     | :minor_seventh
  diminished7      | "dim7"      | :minor_third     | :flat_fifth     | :diminished_seventh
}

pub data Chord { root: Tone, third: Tone?, fifth: Tone, color: Tone?, quality: Quality }

pub fn Chord.new(root: Tone, quality: Quality) -> Chord {
  // The rules ask for the third only when there is one, so a chord mustn't be able to lose it.
  claim result.root == root and (result.third is none) == (quality is :sus2 | :sus4)
  claim if result.third is some(third) { (third.class - root.class + 12) % 12 is 3 | 4 }

  Chord {
    root,
    third: quality.third.map(interval => root.up(interval)),
    fifth: root.up(quality.fifth),
    color: quality.color.map(interval => root.up(interval)),
    quality,
  }
}

pub fn Chord.name(self) -> Text { "{@root.name()}{@quality.suffix}" }

pub fn Chord.tones(self) -> List<Tone> {
  [some(@root), @third, some(@fifth), @color].filter_map(tone => tone)
}

pub fn Chord.has(self, note: Note) -> Bool {
  class = class_of(note)
  @root.class == class or @third?.class == class or @fifth.class == class or @color?.class == class
}
