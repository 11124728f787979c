// Lets the player tap the song's rhythm in. The song itself changes only at the finish.
import ./music/rhythm { Pulse }
import ./music/taps { Taps }
import ./playback
import ./session
import ./sound/choir
import ./sound/speaker { Speaker }

data Attempt { began: MonotonicTime, taps: Taps }

// After the tap that finishes, the buttons stay this long, so that one tap too many hits no pad.
const lingering = 2s

pub type Phase = off | listening | finished

pub var phase = Phase.off

// Whether the buttons are showing.
pub live is_on = @phase != :off

// This is none until the first tap.
var attempt: Attempt? = none

// Where in the song the next tap's chord is. After the last one, that's the song's size.
pub live next = if @attempt is some(attempt) { attempt.taps.rhythms.size + 1 } else { 0 }

pub fn begin() {
  playback.stop()
  @phase = :listening
  give_beat()
}

action give_beat() {
  restart if running

  started = Clock.monotonic()
  var pulse = Pulse()
  loop {
    // The pulse counts half beats.
    _ = pulse.next(session.song.tempo)
    time_left = started + pulse.next(session.song.tempo) - Clock.monotonic()
    if time_left > 0s {
      Speaker.click()
      await sleep(time_left)
    }
  }
}

pub fn tap() {
  if @phase != :listening { return }

  at = @next
  if edit @attempt is some(attempt) {
    attempt.taps.tap(Clock.monotonic() - attempt.began)
  } else {
    @attempt = Attempt { began: Clock.monotonic(), taps: Taps(session.song.tempo) }
    give_beat()
  }

  if session.song.steps.get(at) is some(step) {
    choir.sing(at, step.voicing, :tapping)
  } else {
    finish()
    linger()
  }
}

action linger() {
  restart if running

  @phase = :finished
  await sleep(lingering)
  @phase = :off
}

// Space taps wherever the focus is, even on Rest. This returns false for any other key.
pub fn tap_by_key(event: KeyEvent) -> Bool {
  if not @is_on or event.code != "Space" { return false }
  event.prevent_default()
  if not event.repeat { tap() }
  true
}

pub fn rest() {
  if edit @attempt is some(attempt) {
    attempt.taps.rest(Clock.monotonic() - attempt.began)
    choir.hush()
  }
}

pub fn finish() {
  tapped = @attempt.take()
  abandon()
  if tapped is some(attempt) { session.set_first_rhythms(attempt.taps.rhythms) }
}

pub fn abandon() {
  if not @is_on { return }
  @phase = :off
  @attempt = none
  linger.stop()
  give_beat.stop()
  choir.hush()
}
