// How fast a song goes.

// A tempo is in beats a minute.
pub const slowest = 30
pub const fastest = 160
pub const usual_tempo = 60
pub type Tempo = Int where slowest <= it <= fastest
