// Turns taps into lengths and rests. Each comes with the time since the first, which is beat 0.
import ./rhythm { Rhythm, Tempo, longest }

const half_minute_micros = 30_000_000

// Ties go later.
fn nearest_half_beat(time: Duration, tempo: Tempo) -> Int {
  require time >= 0s

  // A half beat takes 30 seconds divided by the tempo.
  claim -15_000_000 <= time.micros() * tempo - result * 30_000_000 < 15_000_000

  (time.micros() * tempo + half_minute_micros / 2) / half_minute_micros
}

// `rhythms` has each chord whose next tap has come. The one after those began at `began`, and is
// sounding unless it has `ended`. Both are in half beats.
pub type Taps {
  tempo: Tempo,
  pub readonly rhythms: List<Rhythm> = [],
  began: Int = 0,
  ended: Int? = none,
}

// This is the first tap.
pub fn Taps.new(tempo: Tempo) -> Taps { Taps { tempo } }

pub fn Taps.tap(edit self, time: Duration) {
  require time >= 0s
  spec moment = nearest_half_beat(time, old @tempo)
  spec end = old @ended else moment

  // The next chord is timed from this tap, however the limits have cut or stretched this one.
  claim @began == moment and @ended is none and @tempo == old @tempo
  claim @rhythms.size == old @rhythms.size + 1 and (old @rhythms).is_prefix_of(@rhythms)
  claim @rhythms.last()?.length == min(max(end - old @began, 1), 16)
  claim @rhythms.last()?.rest == min(max(moment - end, 0), 16)

  now = nearest_half_beat(time, @tempo)
  ended = @ended.take() else now
  @rhythms.push(Rhythm {
    length: (ended - @began).clamp(1, longest),
    rest: (now - ended).clamp(0, longest),
  })

  @began = now
}

pub fn Taps.rest(edit self, time: Duration) {
  require time >= 0s
  claim self == Taps { ..old self, ended: old @ended else nearest_half_beat(time, @tempo) }

  if @ended is none { @ended = nearest_half_beat(time, @tempo) }
}
