import ../messages { Message }
import ../music/song { Song, max_steps }
import ../music/voices { Voice }
import ../session
import ../tapping { Phase }

const failed_save = Message {
  text: "Your changes couldn't be saved on this device.",
  kind: :warning,
}

const set_aside = Message {
  text: "Another tab saved. Your unsaved changes were set aside, and Undo leads to them.",
  kind: :warning,
}

// This lasts for as long as it's true, since the player may be looking at another tab.
live standing_warning = match session.save_state {
  :saved => none
  :failed => some(failed_save)
  :set_aside(_) => some(set_aside)
}

pub view Hint() {
  live open_pads = session.previews.count(preview => preview is not none)
  live message = if messages.latest is none { @standing_warning } else { messages.latest }

  // A view's tasks start after those of the files, so a link's greeting doesn't replace this.
  task report_unreadable {
    run while session.is_storage_unreadable

    messages.show("Your saved song couldn't be read, so this is a new one.", kind: :warning)
  }

  <p class="hint" role="status">
    <span class.message={@message is not none} data-kind={@message?.kind.name}>
      {hint(session.song, @open_pads, message: @message?.text, phase: tapping.phase)}
    </span>
  </p>
}

// Gives the message if there is one. Otherwise it explains whatever is holding the player back, or
// suggests the next thing to try.
fn hint(song: Song, open_pads: Int, message: Text? = none, phase: Phase = :off) -> Text {
  // Whatever else there is to say, the player is warned before a press costs them a chord.
  claim if song.steps.size == 128 { result.starts_with("The song is full") }
  claim if message is some(text) { result.ends_with(text) }

  pads_fit = open_pads.with_noun("pad fits", "pads fit")
  if song.steps.size >= max_steps {
    warning = "The song is full, so each new chord pushes out the oldest."
    if message is some(text) { return "{warning} {text}" }
    return if pins_held(song) is none { warning } else { "{warning} {pads_fit} the pins." }
  }

  if message is some(text) { return text }
  if phase == :listening {
    return "Tap or press Space for each chord. Rest ends one early."
  }

  if phase == :finished { return "That's your rhythm. Press Play to hear it." }

  if pins_held(song) is some(pins) { return "{pins} {pads_fit}. Unpin to get the rest back." }

  if song.steps.is_empty() {
    return "The top row is a good place to start. Hold a pad to let it ring."
  }

  if song.steps.size < 3 {
    return "Press another, and watch how little each voice has to move."
  }

  if song.steps.all(step => step.request.melody is none) {
    return "Drag the gold ribbon into a melody, or pull the pencil to draw more."
  }

  "Pin a voice on the right, and the others will move around it."
}

fn pins_held(song: Song) -> Text? {
  request = try song.steps.last()?.request
  held = Voice.all.filter_map(voice => {
    request.pins.get(voice).map(note => "{voice.name} on {request.pad.spell(note)}")
  })

  if held.is_empty() { none } else { "Pinned: {held.join(", ")}." }
}
