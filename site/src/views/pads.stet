import ../music/board { Pad, Place, columns, pad_count }
import ../music/song { Song }
import ../music/voices { Voice, Voicing }
import ../session
import ../tapping
import ./shapes

// Each column of pads has a hue of its own.
const hues = [75, 45, 15, 340, 300, 255, 200]

// The pads lie under the left seven keys of a keyboard's three rows of letters.
const letters = "QWERTYUASDFGHJZXCVBNM"

// The pad that the pointer is resting on, whose chord the stage sketches in ahead of the ribbons.
var hovered: Place? = none
pub live hovered_step = if @hovered is some(place) { session.previews[place] } else { none }

// This goes by where a key is, and not by its letter, so the rows line up on any layout.
// It returns false if the key isn't a pad's.
pub fn press_by_key(event: KeyEvent) -> Bool {
  if event.ctrl or event.meta or event.alt or event.shift { return false }
  letter = event.code.strip_prefix("Key") else return false
  place = letters.find_bytes(letter) else return false
  event.prevent_default()
  if not event.repeat { session.press(place, :keyboard(event.code)) }
  true
}

pub view Board() {
  <section class="board" class.cramped={tapping.is_on} aria-label="Chord pads">
    for place in 0..pad_count {
      <PadButton pad={Pad { music_key: session.song.music_key, place }}/>
    }
  </section>
}

view PadButton(pad: Pad) {
  live name = pad.chord().name()
  live is_dimmed = session.previews[pad.place] is none

  <button
    class="plain pad"
    style.--hue={hues[pad.place % columns]}
    aria-label="Play {@name}"
    aria-disabled={@is_dimmed}
    aria-describedby="mood-{pad.place}"
    class.lit={session.sounding_step?.request.pad == pad}
    on.pointerenter={if not event.touch { @hovered = pad.place }}
    on.pointerleave={@hovered = none}
    on.pointerdown={if event.button == 0 { session.press(pad.place, :pointer(event.id)) }}
    // With this handler the pad follows the pointer, so a release outside the window is heard.
    on.pointermove={}
    // A click with no count comes from a key or a screen reader, and had no pointerdown before it.
    on.click={if event.click_count == 0 { session.press(pad.place) }}
  >
    if session.song.voicing() is some(from) and session.previews[pad.place] is some(next) {
      <Moves from={from} to={next.voicing}/>
    }
    <span class="letter">"{Char(letters[pad.place])}"</span>
    <span class="name">
      <b>{pad.chord().root.name()}</b>
      <span>{pad.chord().quality.suffix}</span>
    </span>
    <span class="mood" id="mood-{pad.place}">
      {if @is_dimmed { obstacle(session.song, pad) } else { pad.mood() }}
    </span>
  </button>
}

// Says why a pad is dimmed.
fn obstacle(song: Song, pad: Pad) -> Text {
  pinned = Voice.all.filter_map(voice => song.pins().get(voice))
  missing = pinned.first_where(note => not pad.chord().has(note)) else return "no room"
  "has no {song.steps[song.steps.size - 1].request.pad.spell(missing)}"
}

// A small picture of which way each voice would go.
view Moves(from: Voicing, to: Voicing) {
  <svg class="moves" viewBox="0 0 48 36" aria-hidden="true">
    for row, voice in Voice.all.reversed() key voice {
      <path class="voice-{voice.name}" d={shapes.small_move(row, to.get(voice) - from.get(voice))}/>
    }
  </svg>
}
