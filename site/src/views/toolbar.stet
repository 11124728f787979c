import icons { Icon }
import widgets/menus
import ../drags
import ../music/rhythm { fastest, slowest }
import ../playback
import ../session
import ../sharing
import ./help

pub view Toolbar() {
  live is_empty = session.song.steps.is_empty()

  <div class="toolbar">
    <button class="primary play" disabled={@is_empty} on.click={playback.toggle()}>
      if playback.is_playing {
        <Icon name={icons.square}/>"Stop"
      } else {
        <Icon name={icons.play}/>"Play"
      }
    </button>
    <Speed/>
    <button
      class="ghost icon"
      aria-label="Undo"
      data-tip="Undo"
      disabled={not session.history.can_undo()}
      on.click={session.go_back()}
    >
      <Icon name={icons.undo_2}/>
    </button>
    <button
      class="ghost icon"
      aria-label="Redo"
      data-tip="Redo"
      disabled={not session.history.can_redo()}
      on.click={session.go_forward()}
    >
      <Icon name={icons.redo_2}/>
    </button>
    <button class="ghost" disabled={@is_empty} on.click={session.clear()}>"Clear"</button>
    <menus.Menu class="ghost" disabled={@is_empty}>
      view label() { "Share" }
      <menus.MenuItem on.click={sharing.copy_link()}>
        <Icon name={icons.link}/>"Copy a link"
      </menus.MenuItem>
      <menus.MenuItem on.click={sharing.download_midi()}>
        <Icon name={icons.download}/>"Download as MIDI"
      </menus.MenuItem>
    </menus.Menu>
    <button class="ghost icon" aria-label="Help" data-tip="How to play" on.click={help.open()}>
      <Icon name={icons.circle_question_mark}/>
    </button>
  </div>
}

view Speed() {
  // The browser ends a change at each repeat of a held key, but that's all one slide.
  var is_sliding = false

  <label class="speed">
    <span>"Speed " <b>"{session.song.tempo}"</b></span>
    <input
      type="range"
      aria-label="Speed"
      min={slowest}
      max={fastest}
      value={session.song.tempo}
      on.pointerdown={@is_sliding = false}
      on.keydown={@is_sliding = event.repeat}
      on.input={
        if not @is_sliding { drags.close_step() }
        @is_sliding = true
        session.slide_tempo(value)
      }
      on.change={@is_sliding = false}
    />
  </label>
}
