import ../music/board { Pad, columns, pad_count }
import ../session

// Each column of pads has a hue of its own.
const hues = [75, 45, 15, 340, 300, 255, 200]

pub view Board() {
  <section class="board" aria-label="Chord pads">
    for place in 0..pad_count {
      <PadButton pad={Pad { music_key: session.song.music_key, place }}/>
    }
  </section>
}

view PadButton(pad: Pad) {
  live name = pad.chord().name()

  <button
    class="plain pad"
    style.--hue={hues[pad.place % columns]}
    aria-label="Play {@name}"
    on.click={session.press(pad.place)}
  >
    <span class="name">
      <b>{pad.chord().root.name()}</b>
      <span>{pad.chord().quality.suffix}</span>
    </span>
    <span class="mood">{pad.mood()}</span>
  </button>
}
