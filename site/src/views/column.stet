import ../music/step { Step }
import ../music/voices { Voice, Voicing }
import ../sound/choir
import ./shapes { percent_down }

// One chord on the stage, with a bead for each voice. The beads slide in from the notes in `from`.
pub view Column(at: Int, step: Step, from: Voicing) {
  <li class="column" class.sounding={choir.sounding == at}>
    <div class="beads">
      for voice in Voice.all {
        note = step.voicing.get(voice)
        <span
          class="bead voice-{voice.name}"
          class.pinned={step.request.pins.get(voice) is not none}
          style.top="{percent_down(note)}%"
          style.--from="{percent_down(from.get(voice))}%"
        >
          {step.request.pad.spell(note)}
        </span>
      }
    </div>
    <span class="chord">{step.request.pad.chord().name()}</span>
  </li>
}
