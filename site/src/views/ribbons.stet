import ../music/rhythm { Rhythm, one_beat }
import ../music/step { Step }
import ../music/voices { Voice, Voicing }
import ./shapes { band, center_line, percent_down }
import ./spacing { column_width, in_columns, width_of }

// The path of each voice through at least one chord.
pub view Ribbons(steps: [Step], rhythms: [Rhythm]) {
  <div class="reveal" style.--count={in_columns(width_of(rhythms))}>
    <svg
      viewBox="0 0 {width_of(rhythms)} {shapes.height}"
      preserveAspectRatio="none"
      aria-hidden="true"
    >
      for voice in Voice.all {
        notes = steps.map(step => step.voicing.get(voice))
        <g class="voice-{voice.name}">
          <path class="silk" d={band(notes, rhythms, 6, sway: 7)}/>
          <path class="silk" d={band(notes, rhythms, 6, sway: -7)}/>
          <path class="band" d={band(notes, rhythms, 6)}/>
          <path class="thread" d={center_line(notes, rhythms)}/>
        </g>
      }
    </svg>
  </div>
}

// Carries each voice on from the latest chord, or the end of its rest, to the edge of the stage.
pub view Tails(latest: Step, has_rest: Bool) {
  for voice in Voice.all {
    <div
      class="tail voice-{voice.name}"
      class.after-rest={has_rest}
      class.pinned={latest.request.pins.get(voice) is not none}
      style.top="{percent_down(latest.voicing.get(voice))}%"
    ></div>
  }
}

// Dotted paths from the latest chord to one that might come next.
pub view Sketch(from: Voicing, to: Voicing) {
  <svg
    class="sketch"
    viewBox="{column_width / 2} 0 {column_width * 3 / 2} {shapes.height}"
    preserveAspectRatio="none"
    aria-hidden="true"
  >
    for voice in Voice.all {
      <path
        class="voice-{voice.name}"
        d={center_line([from.get(voice), to.get(voice)], [one_beat; 2])}
      />
    }
  </svg>
}
