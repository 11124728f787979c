import widgets/dialog
import widgets/shortcuts
import ../commands

var is_open = false

pub fn open() { @is_open = true }

pub view Help() {
  if @is_open {
    <dialog.Dialog aria-label="How to play" on.close={@is_open = false}>
      <h2 tabindex="-1" autofocus>"How to play"</h2>
      <p>
        <b>"Press pads, "</b>
        "in any order. The top row has the key's plain chords, the middle row has richer ones, "
        "and the bottom row has surprises. The lines on a pad show which way each voice would go."
      </p>
      <p>
        <b>"Draw a melody "</b>
        "by dragging the gold ribbon. It lands on notes that suit each chord. Pull the pencil at "
        "its end to go further, and chords are chosen for you."
      </p>
      <p>
        <b>"Pin a voice "</b>
        "with its button on the right, or slide its knob to another note. It holds that note until "
        "you unpin it, and the pads that can't be sung around it go dim."
      </p>
      <p>
        <b>"Click a chord's name "</b>
        "to set its length, from ½ to 8 beats, and the rest after it, from 0 to 8. A longer chord "
        "is wider, and a rest is a gap in the ribbons. You can also remove the chord there, or "
        "release its pins or its melody note."
      </p>
      <p>
        <b>"Tap the rhythm "</b>
        "if you'd rather not count. Press Tap or Space for each chord in turn, and once more where "
        "the loop comes round. Press Rest to end a chord before the next tap. A click gives the "
        "beat from your first tap, and each press goes to the nearest half beat. Done finishes "
        "early, and one Undo takes it all back. Playing or changing anything else abandons the taps."
      </p>
      <p>
        <b>"The speed "</b>
        "is in beats a minute. Like the rhythm, it's saved with your song, and goes into its link "
        "and its MIDI file."
      </p>
      <p>
        <b>"Higher and Lower "</b>
        "move your whole song a semitone, with its melody, its pins and the board's key, until you "
        "can sing it. Choosing a key changes only the board, and leaves your song as it is. A "
        "lower voice that runs out of range finds another note, but the song stops moving when "
        "the gold ribbon or a pin can go no further."
      </p>
      <p>
        <b>"Bring back your previous song "</b>
        "with the button at the top, after Clear or a shared song has replaced it."
      </p>
      <p>
        <b>"With the keyboard, "</b>
        "Tab to a melody note, a knob or the pencil, and use the up and down arrows. Enter on a "
        "melody note sounds its chord, and on a chord's name it opens the menu."
      </p>
      <shortcuts.Sheet class="keys" commands={commands.all}/>
      <button class="primary" on.click={@is_open = false}>"Close"</button>
    </dialog.Dialog>
  }
}
