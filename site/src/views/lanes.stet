// Each voice has a lane at the end of the stage, which shows its range and lets the player pin it.
import icons { Icon }
import ../drags
import ../music/pitch { Note }
import ../music/step { Step }
import ../music/voices { Voice }
import ../session
import ./aiming
import ./shapes { percent_down }

// This is in pixels.
const knob_radius = 16.0

pub view Lanes() {
  <div class="lanes">
    for voice in Voice.all { <Lane voice={voice}/> }
  </div>
}

view Lane(voice: Voice) {
  live latest = session.song.steps.last()
  live is_pinned = session.song.pins().get(voice) is not none
  var dragging_pointer: Int? = none

  // A knob that's held by its edge keeps this distance from the pointer, so that it doesn't jump.
  var offset = 0.0

  fn grab(event: PointerEvent) {
    if event.button != 0 { return }
    step = @latest else return
    @dragging_pointer = event.id
    @offset = offset_from_knob(event, step.voicing.get(voice))
    drags.close_step()
    follow(event)
  }

  fn follow(event: PointerEvent) {
    if @dragging_pointer != event.id { return }
    if not aiming.is_held(event) {
      @dragging_pointer = none
      return
    }

    note = aiming.note_under(PointerEvent { ..event, y: event.y - @offset })
    session.slide_pin(voice, note, event.id)
  }

  task drop_when_ended {
    restart on drags.times_ended

    @dragging_pointer = none
  }

  <div class="lane voice-{voice.name}" class.pinned={@is_pinned}>
    <div
      class="track"
      on.pointerdown={grab(event)}
      on.pointermove={follow(event)}
      on.pointerup={@dragging_pointer = none}
      on.pointercancel={@dragging_pointer = none}
    >
      <div
        class="range"
        style.top="{percent_down(voice.highest)}%"
        style.bottom="{100.0 - percent_down(voice.lowest)}%"
      ></div>
      if @latest is some(step) { <Knob voice={voice} step={step}/> }
    </div>
    <button
      class="plain"
      aria-label="Pin the {voice.name}"
      aria-pressed={@is_pinned}
      disabled={@latest is none}
      on.click={session.toggle_pin(voice)}
    >
      <Icon name={icons.pin}/>
      <span>{voice.label}</span>
    </button>
  </div>
}

fn offset_from_knob(event: PointerEvent, note: Note) -> F64 {
  offset = event.y - percent_down(note) / 100.0 * event.height
  if offset.abs() <= knob_radius { offset } else { 0.0 }
}

view Knob(voice: Voice, step: Step) {
  live note = step.voicing.get(voice)

  <div
    class="knob"
    role="slider"
    tabindex="0"
    aria-label="{voice.label}'s note"
    aria-orientation="vertical"
    aria-valuemin={voice.lowest}
    aria-valuemax={voice.highest}
    aria-valuenow={@note}
    aria-valuetext={step.request.pad.spell_with_octave(@note)}
    style.top="{percent_down(@note)}%"
    on.keydown={if aiming.by_arrow(event, @note) is some(aim) { session.step_pin(voice, aim) }}
  >
    {step.request.pad.spell(@note)}
  </div>
}
