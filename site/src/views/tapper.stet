import icons { Icon }
import ../session
import ../tapping

// The buttons for tapping the rhythm in. Tap and Rest act as a finger comes down, like the pads.
pub view Tapper() {
  live is_finished = tapping.phase == :finished

  <div class="tapper" role="group" aria-label="Tapping the rhythm">
    <button
      class="primary tap"
      aria-label="Tap"
      aria-describedby="next-tap"
      aria-disabled={@is_finished}
      autofocus
      on.pointerdown={if event.button == 0 { tapping.tap() }}
      on.click={if event.click_count == 0 { tapping.tap() }}
      on.keydown.enter={if event.repeat { event.prevent_default() }}
    >
      if @is_finished { <Icon name={icons.check}/> } else { <b>"Tap"</b> }
      <span id="next-tap">
        if @is_finished {
          "Finished"
        } else if session.song.steps.get(tapping.next) is some(step) {
          "for {step.request.pad.chord().name()}"
        } else {
          "where the loop comes round"
        }
      </span>
    </button>
    <button
      aria-disabled={@is_finished}
      on.pointerdown={if event.button == 0 { tapping.rest() }}
      on.click={if event.click_count == 0 { tapping.rest() }}
    >
      "Rest"
    </button>
    <button on.click={tapping.finish()}>"Done"</button>
  </div>
}
