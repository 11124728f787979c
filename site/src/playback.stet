// Plays the song round and round, until it's stopped or the player makes a sound of their own.
import ./session
import ./sound/choir

pub live is_playing = start.running

pub action start() {
  restart if running

  var at = 0
  while session.song.steps.get(at) is some(step) {
    choir.sing(at, step.voicing, :playback)
    rhythm = session.song.rhythms[at]
    at = (at + 1) % session.song.steps.size
    await sleep(30s * rhythm.length / session.song.tempo)
    if rhythm.rest > 0 { choir.hush() }
    await sleep(30s * rhythm.rest / session.song.tempo)
  }
}

// This leaves the voices singing, for whatever takes over from it.
pub fn give_way() { start.stop() }

pub fn stop() {
  give_way()
  choir.hush()
}

pub fn toggle() {
  if @is_playing { stop() } else { start() }
}
