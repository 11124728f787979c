import ../music/keys { Mode, MusicKey }
import ../session

pub view KeyPicker() {
  live chosen = session.song.music_key

  <div class="key-picker">
    <span class="caption">"Key"</span>
    <div class="segmented tonics" role="group" aria-label="Key">
      for tonic in 0..12 {
        choice = MusicKey { ..@chosen, tonic }
        <button
          aria-label="Key of {choice.name()}"
          aria-pressed={choice == @chosen}
          on.click={session.choose_key(choice)}
        >
          {choice.home().name()}
        </button>
      }
    </div>
    <div class="segmented modes" role="group" aria-label="Mode">
      for mode in Mode.all {
        <button
          aria-pressed={mode == @chosen.mode}
          on.click={session.choose_key(MusicKey { ..@chosen, mode })}
        >
          {mode.name}
        </button>
      }
    </div>
  </div>
}
