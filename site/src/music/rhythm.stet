// How fast a song goes, and how long its chords and rests last.

// A tempo is in beats a minute.
pub const slowest = 30
pub const fastest = 160
pub const usual_tempo = 60
pub type Tempo = Int where slowest <= it <= fastest

// Lengths and rests are counted in half beats.
pub const longest = 16
pub type Length = Int where 1 <= it <= longest
pub type Rest = Int where 0 <= it <= longest

// A chord is sung for its length, and then the voices let go for its rest.
pub data Rhythm { length: Length, rest: Rest = 0 }

pub const one_beat = Rhythm { length: 2 }
pub const two_beats = Rhythm { length: 4 }

// The time from the start of its chord to the start of the next.
pub fn Rhythm.span(self) -> Int { @length + @rest }
