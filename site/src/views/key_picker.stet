import ../music/keys { Mode, MusicKey }
import ../session

pub view KeyPicker() {
  live chosen = session.song.music_key

  <div class="key-picker">
    <span class="caption">"Key"</span>
    // A phone has no room for twelve buttons, so it gets this in their place.
    <select
      aria-label="Home note"
      value={@chosen.tonic}
      on.change={session.choose_key(MusicKey { ..@chosen, tonic: value })}
    >
      for tonic in 0..12 {
        <option value="{tonic}">{MusicKey { ..@chosen, tonic }.home().name()}</option>
      }
    </select>
    <div class="segmented tonics" role="group" aria-label="Key">
      for tonic in 0..12 {
        choice = MusicKey { ..@chosen, tonic }
        <button
          aria-label="Key of {choice.name()}"
          aria-pressed={choice == @chosen}
          on.click={session.choose_key(choice)}
        >
          {choice.home().name()}
        </button>
      }
    </div>
    <div class="segmented modes" role="group" aria-label="Mode">
      for mode in Mode.all {
        <button
          aria-pressed={mode == @chosen.mode}
          on.click={session.choose_key(MusicKey { ..@chosen, mode })}
        >
          {mode.name}
        </button>
      }
    </div>
  </div>
}
