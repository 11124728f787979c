import widgets/menus
import ../music/rhythm { Rhythm, count_of, longest }
import ../music/step { Request, Step }
import ../music/voices { Voice, Voicing }
import ../session
import ../sound/choir
import ../tapping
import ./aiming
import ./shapes { percent_down }
import ./spacing { chord_width, head_width, in_columns, rest_width }

// One chord and its rest, with a bead for each voice. The beads slide in from the notes in `from`.
// `on.grip` gives the id of a pointer that has come down on the top ribbon, or above it.
pub view Column(at: Int, step: Step, rhythm: Rhythm, from: Voicing, on.grip: Int) {
  live soprano = step.voicing.soprano
  live grip_height = (percent_down(@soprano) + percent_down(step.voicing.alto)) / 2.0

  <li
    class="column"
    class.sounding={choir.sounding == at}
    style.--head={in_columns(head_width(rhythm))}
    style.--length={in_columns(chord_width(rhythm))}
    style.--rest={in_columns(rest_width(rhythm))}
  >
    <div class="beads" role="presentation" on.click={if event.target_is_self { session.sound(at) }}>
      <div
        class="grip"
        role="slider"
        tabindex="0"
        aria-label="Melody note {at + 1}"
        aria-orientation="vertical"
        aria-valuemin={Voice.soprano.lowest}
        aria-valuemax={Voice.soprano.highest}
        aria-valuenow={@soprano}
        aria-valuetext={step.request.pad.spell_with_octave(@soprano)}
        style.height="{@grip_height}%"
        on.pointerdown={on.grip(event.id)}
        // With this handler the grip follows the pointer, so the sheet hears the whole drag.
        on.pointermove={}
        on.keydown={
          if aiming.by_arrow(event, @soprano) is some(aim) { session.bend_melody(at, aim) }
        }
        on.keydown.enter={session.sound(at)}
        on.keydown.space.prevent={if not tapping.is_on { session.sound(at) }}
      ></div>
      for voice in Voice.all { <Bead voice={voice} step={step} from={from}/> }
    </div>
    <ChordMenu at={at} request={step.request} rhythm={rhythm}/>
  </li>
}

view Bead(voice: Voice, step: Step, from: Voicing) {
  <span
    class="bead voice-{voice.name}"
    class.pinned={step.request.pins.get(voice) is not none}
    class.drawn={voice == :soprano and step.request.melody is not none}
    style.top="{percent_down(step.voicing.get(voice))}%"
    style.--from="{percent_down(from.get(voice))}%"
  >
    {step.request.pad.spell(step.voicing.get(voice))}
  </span>
}

view ChordMenu(at: Int, request: Request, rhythm: Rhythm) {
  live name = request.pad.chord().name()

  <menus.Menu class="ghost small chord" aria-label="Chord {at + 1}: {@name}">
    view label() { {@name} }
    <BeatsMenu
      title="Length"
      chosen={rhythm.length}
      least={1}
      on.pick={session.set_rhythm(at, Rhythm { ..rhythm, length: value })}
    />
    <BeatsMenu
      title="Rest"
      chosen={rhythm.rest}
      least={0}
      on.pick={session.set_rhythm(at, Rhythm { ..rhythm, rest: value })}
    />
    for voice in Voice.all {
      if request.pins.get(voice) is not none {
        <menus.MenuItem on.click={session.unpin(at, voice)}>
          "Unpin the {voice.name} here"
        </menus.MenuItem>
      }
    }
    if request.melody is not none and request.pins.soprano is none {
      <menus.MenuItem on.click={session.erase_melody(at)}>"Erase the melody note"</menus.MenuItem>
    }
    <menus.MenuItem on.click={session.remove(at)}>"Remove this chord"</menus.MenuItem>
  </menus.Menu>
}

// Its numbers are all in half beats.
view BeatsMenu(title: Str, chosen: Int, least: Int, on.pick: Int) {
  <menus.Submenu popup_label="{title}, in beats" popup_class="beats">
    view label() { "{title}: {in_words(chosen)}" }
    for half_beats in least..=longest {
      <menus.RadioItem checked={half_beats == chosen} on.click={on.pick(half_beats)}>
        {count_of(half_beats)}
      </menus.RadioItem>
    }
  </menus.Submenu>
}

table in_words(half_beats: Int) -> Text {
  0      => "none"
  1 or 2 => "{count_of(half_beats)} beat"
  else   => "{count_of(half_beats)} beats"
}
