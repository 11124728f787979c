// Plays the song round and round, until it's stopped or the player makes a sound of their own.
import ./music/rhythm { Pulse }
import ./session
import ./sound/choir
import ./tapping

pub live is_playing = start.running

pub action start() {
  restart if running

  tapping.abandon()
  started = Clock.monotonic()
  var pulse = Pulse()

  // This goes a half beat at a time, so that a new speed, length or rest is heard at once.
  var at = 0, into = 0
  while session.song.steps.get(at) is some(step) {
    time_left = started + pulse.next(session.song.tempo) - Clock.monotonic()

    // If the page was held up, what it missed is skipped, and not sung in a rush.
    if time_left > 0s {
      if into >= session.song.rhythms[at].length {
        choir.hush()
      } else if into == 0 or choir.sounding != at {
        choir.sing(at, step.voicing, :playback)
      }

      await sleep(time_left)
    }

    into += 1
    if into >= session.song.rhythms[at].span() {
      (at, into) = ((at + 1) % session.song.steps.size, 0)
    }
  }
}

// This leaves the playback's voices singing, for whatever takes over from it. Whatever would stop
// the playback ends any tapping too.
pub fn give_way() {
  start.stop()
  tapping.abandon()
}

pub fn stop() {
  give_way()
  choir.hush()
}

pub fn toggle() {
  if @is_playing { stop() } else { start() }
}
