// All sound goes through this port, so that a test can listen to what the page sings.
import browser
import ../music/voices { Voicing }
import ./synth { Synth }

pub port Speaker {
  // The voices move to these notes, and hold them.
  sing(voicing: Voicing)
  rest()

  // Gives one beat.
  click()

  // A browser starts sound only after a gesture, and a touch counts as one only when it ends. So
  // this has to be called when a finger lifts.
  wake()
}

pub data BrowserSpeaker {}

// This is made for the first sound, since a browser wouldn't start it any earlier.
var instrument: Synth? = none

pub BrowserSpeaker is Speaker {
  fn sing(self, voicing: Voicing) { sing(voicing) }

  fn rest(self) { rest() }
  fn click(self) { click() }
  fn wake(self) { resume() }
}

fn get_ready() {
  if @instrument is none and window.supports("AudioContext") { @instrument = Synth() }
  resume()
}

fn click() {
  get_ready()
  if @instrument is some(instrument) { instrument.click() }
}

fn sing(voicing: Voicing) {
  get_ready()
  if @instrument is some(instrument) { instrument.sing(voicing) }
}

fn rest() {
  if @instrument is some(instrument) { instrument.rest() }
}

// If the browser refuses, the next gesture tries again.
action resume() {
  overlap if running

  context = @instrument?.context else return
  await context.resume() catch _ {}
}
