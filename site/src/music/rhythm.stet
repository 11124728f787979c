// How fast a song goes, and how long its chords and rests last.

// A tempo is in beats a minute.
pub const slowest = 30
pub const fastest = 160
pub const usual_tempo = 60
pub type Tempo = Int where slowest <= it <= fastest

// Lengths and rests are counted in half beats.
pub const longest = 16
pub type Length = Int where 1 <= it <= longest
pub type Rest = Int where 0 <= it <= longest

// A chord is sung for its length, and then the voices let go for its rest.
pub data Rhythm { length: Length, rest: Rest = 0 }

pub const one_beat = Rhythm { length: 2 }
pub const two_beats = Rhythm { length: 4 }

// The time from the start of its chord to the start of the next.
pub fn Rhythm.span(self) -> Int { @length + @rest }

// Writes half beats as a musician would count them, such as "1½".
pub fn count_of(half_beats: Int) -> Text {
  if half_beats == 1 { return "½" }
  if half_beats % 2 == 0 { "{half_beats / 2}" } else { "{half_beats / 2}½" }
}

// Counts off half beats. Each is timed from where its tempo began, and not from the one before, so
// that no error can add up.
pub type Pulse { tempo: Tempo = usual_tempo, tempo_began: Duration = 0s, count: Size = 0 }

pub fn Pulse.new() -> Pulse { Pulse {} }

// Counts a half beat at this tempo, and gives the time from the pulse's start to its end.
pub fn Pulse.next(edit self, tempo: Tempo) -> Duration {
  if tempo != @tempo { self = Pulse { tempo, tempo_began: @elapsed() } }
  @count += 1
  @elapsed()
}

fn Pulse.elapsed(self) -> Duration { @tempo_began + 30s * @count / @tempo }
