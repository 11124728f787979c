import ../music/step { Step }
import ../music/voices { Voice, Voicing }
import ./shapes { band, center_line, percent_down }

// The path of each voice through at least one chord.
pub view Ribbons(steps: [Step]) {
  <div class="reveal" style.--count={steps.size}>
    <svg
      viewBox="0 0 {steps.size * shapes.column_width} {shapes.height}"
      preserveAspectRatio="none"
      aria-hidden="true"
    >
      for voice in Voice.all {
        notes = steps.map(step => step.voicing.get(voice))
        <g class="voice-{voice.name}">
          <path class="silk" d={band(notes, 6, sway: 7)}/>
          <path class="silk" d={band(notes, 6, sway: -7)}/>
          <path class="band" d={band(notes, 6)}/>
          <path class="thread" d={center_line(notes)}/>
        </g>
      }
    </svg>
  </div>
}

// Carries each voice on from the latest chord to the edge of the stage.
pub view Tails(latest: Step) {
  for voice in Voice.all {
    <div
      class="tail voice-{voice.name}"
      class.pinned={latest.request.pins.get(voice) is not none}
      style.top="{percent_down(latest.voicing.get(voice))}%"
    ></div>
  }
}

// Dotted paths from the latest chord to one that might come next.
pub view Sketch(from: Voicing, to: Voicing) {
  <svg
    class="sketch"
    viewBox="{shapes.column_width / 2} 0 {shapes.column_width * 3 / 2} {shapes.height}"
    preserveAspectRatio="none"
    aria-hidden="true"
  >
    for voice in Voice.all {
      <path class="voice-{voice.name}" d={center_line([from.get(voice), to.get(voice)])}/>
    }
  </svg>
}
