// Decides how long a chord sounds: for as long as it's held, and a moment more.
import ../music/voices { Voicing }
import ./speaker { Speaker }

const afterglow = 900ms

// What's keeping a chord sounding. If `nothing` is, the chord is let go as soon as it begins.
pub type Holder = pointer(id: Int) | keyboard(code: Text) | playback | tapping | nothing

// Where in the song the chord that's sounding is.
pub var sounding: Int? = none
var latest_holder: Holder? = none

pub fn sing(at: Int, voicing: Voicing, holder: Holder) {
  fade.stop()
  Speaker.sing(voicing)
  @sounding = at
  @latest_holder = holder
  if holder == :nothing { let_go(holder) }
}

// A finger that lifts after another has come down doesn't end the newer chord.
pub fn let_go(holder: Holder) {
  if @latest_holder != holder { return }
  @latest_holder = none
  Speaker.wake()
  fade()
}

action fade() {
  restart if running

  await sleep(afterglow)
  hush()
}

pub fn hush() {
  if @sounding is not none { Speaker.rest() }
  @sounding = none
  @latest_holder = none
}

// A key or a button that's released in another window is never reported.
task let_go_on_leaving {
  loop {
    await Window.wait_for(["blur"])
    if @latest_holder is some(holder) and holder is :pointer(_) | :keyboard(_) { let_go(holder) }
  }
}
