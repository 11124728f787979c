// Four singers in a hall, built from Web Audio nodes. Their oscillators never stop, so a voice that
// keeps its note from one chord to the next really does hold it, while the others glide.
import browser
import math { tau }
import random
import ../music/pitch { Note }
import ../music/voices { Voice, Voicing }

// These are time constants, in seconds. A change is nearly over after three of them.
const glide = 0.028
const attack = 0.045
const release = 0.3

// `brightness` is where a voice's overtones begin to fade, and `vowel` is where they're strongest,
// in hertz. Each vibrato has its own rate, so that the ear can tell the singers apart.
// `shimmer` is how loud its detuned tones are. On low notes they beat so slowly that the voice
// would swell and sag, so the bass has very little.
data Timbre { level: F64, brightness: F64, vowel: F64, vibrato: F64, pan: F64, shimmer: F64 = 0.4 }

table timbre_of(voice: Voice) -> Timbre {
  :bass    => Timbre { level: 0.097, brightness: 1100, vowel: 420, vibrato: 4.4, pan: 0.15, shimmer: 0.05 }
  :tenor   => Timbre { level: 0.055, brightness: 1400, vowel: 520, vibrato: 4.8, pan: -0.45 }
  :alto    => Timbre { level: 0.052, brightness: 1700, vowel: 640, vibrato: 5.1, pan: 0.45 }
  :soprano => Timbre { level: 0.066, brightness: 2300, vowel: 860, vibrato: 5.5, pan: -0.15 }
}

// `cents` is the singer's pitch, measured from the A above middle C.
data Singer { cents: AudioParam, loudness: AudioParam }

pub type Synth { pub readonly context: AudioContext, singers: List<Singer>, tick: AudioBuffer }

pub fn Synth.new() -> Synth {
  context = AudioContext()
  hall = new_hall(context)
  singers = Voice.all.map(voice => new_singer(context, timbre_of(voice), hall))
  Synth { context, singers, tick: new_tick(context) }
}

pub fn Synth.sing(self, voicing: Voicing) {
  now = @context.current_time
  for voice in Voice.all {
    singer = @singers[Int(voice)]
    level = timbre_of(voice).level

    // A singer who has fallen silent starts right on the note.
    is_silent = singer.loudness.value < level / 20.0
    singer.cents.set_target_at_time(
      cents_of(voicing.get(voice)),
      now,
      if is_silent { 0.001 } else { glide },
    )

    // Each chord swells and then settles, so that a press is felt even when few voices move.
    singer.loudness.cancel_scheduled_values(now)
    singer.loudness.set_target_at_time(level * 1.3, now, attack)
    singer.loudness.set_target_at_time(level, now + 4.0 * attack, release)
  }
}

pub fn Synth.rest(self) {
  now = @context.current_time
  for singer in @singers {
    singer.loudness.cancel_scheduled_values(now)
    singer.loudness.set_target_at_time(0.0, now, release)
  }
}

// The click stays out of the hall, whose echo would blur the beat.
pub fn Synth.click(self) {
  source = AudioBufferSourceNode(@context, buffer: @tick)
  source.connect(@context.destination)
  source.start()
}

// A soft tick, above the voices. It's recorded, since an envelope this short could be over before
// the browser got to it.
fn new_tick(context: AudioContext) -> AudioBuffer {
  size = (context.sample_rate * 0.08).to_int() else panic("a sample rate is finite")
  samples = List.filled_by(size, at => {
    seconds = F64(at) / context.sample_rate
    F32(0.12 * (tau * 1760.0 * seconds).sin() * (-seconds / 0.012).exp())
  })

  buffer = context.create_buffer(1, size, context.sample_rate)
  buffer.copy_to_channel(Float32Array(samples), 0)
  buffer
}

fn cents_of(note: Note) -> F64 { F64((note - 69) * 100) }

fn new_singer(context: AudioContext, timbre: Timbre, hall: AudioNode) -> Singer {
  pitch = ConstantSourceNode(context, offset: 0.0)
  pitch.start()
  vibrato = OscillatorNode(context, frequency: timbre.vibrato)
  vibrato_cents = GainNode(context, gain: 7.0)
  vibrato.connect(vibrato_cents)
  vibrato_cents.connect(pitch.offset)
  vibrato.start()

  throat = BiquadFilterNode(context, type: :lowpass, frequency: timbre.brightness, q: 0.0)
  mouth = BiquadFilterNode(context, type: :peaking, frequency: timbre.vowel, q: 1.4, gain: 5.0)
  loudness = GainNode(context, gain: 0.0)
  chain([throat, mouth, loudness, StereoPannerNode(context, pan: timbre.pan), hall])

  // Two quieter tones, slightly out of tune with the first, make one voice sound like a section.
  wave = warm_wave(context)
  for (detune, gain) in [(0.0, 1.0), (-7.0, timbre.shimmer), (6.0, timbre.shimmer)] {
    tone = OscillatorNode(context, frequency: 440.0, detune: detune, periodic_wave: wave)
    pitch.connect(tone.detune)
    chain([tone, GainNode(context, gain: gain), throat])
    tone.start()
  }

  Singer { cents: pitch.offset, loudness: loudness.gain }
}

// Its overtones fade faster than a sawtooth's, as a soft voice's do.
fn warm_wave(context: AudioContext) -> PeriodicWave {
  overtones = List.filled_by(32, n => if n == 0 { 0.0 } else { F64(n).pow(-1.35) })
  PeriodicWave(context, imag: overtones)
}

// Returns the node to sing into.
fn new_hall(context: AudioContext) -> AudioNode {
  hall = GainNode(context)
  limiter = DynamicsCompressorNode(context, threshold: -8.0, knee: 6.0, ratio: 12.0)
  chain([hall, limiter, context.destination])
  chain([
    hall,
    ConvolverNode(context, buffer: echoes(context)),
    GainNode(context, gain: 0.45),
    limiter,
  ])
  hall
}

// A hall's answer to a clap, which is noise that grows quieter and duller.
fn echoes(context: AudioContext) -> AudioBuffer {
  size = (context.sample_rate * 2.4).to_int() else panic("a sample rate is finite")
  buffer = context.create_buffer(2, size, context.sample_rate)
  var noise = random.new(1)
  for channel in 0..2 {
    var samples = List<F32>(), smoothed = 0.0
    for at in 0..size {
      age = F64(at) / F64(size)
      smoothed += (noise.float() * 2.0 - 1.0 - smoothed) * (0.5 - 0.4 * age)
      samples.push(F32(smoothed * (-6.0 * age).exp()))
    }

    buffer.copy_to_channel(Float32Array(samples), channel)
  }

  buffer
}

fn chain(nodes: [AudioNode]) {
  for at in 1..nodes.size { nodes[at - 1].connect(nodes[at]) }
}
