import widgets/tooltips
import ./commands
import ./music/voices { Voice }
import ./session
import ./sound/choir
import ./sound/speaker { BrowserSpeaker, Speaker }
import ./tapping
import ./views/help { Help }
import ./views/hint { Hint }
import ./views/key_picker { KeyPicker }
import ./views/pads { Board }
import ./views/stage { Stage }
import ./views/tapper { Tapper }
import ./views/toolbar { Toolbar }
import ./views/transposer { Transposer }

with Speaker = BrowserSpeaker {}

// Whichever handler makes a sound, the voices are given notes in their ranges, and in order.
claim before Speaker.sing(voicing) {
  voicing.bass < voicing.tenor < voicing.alto < voicing.soprano
    and every voice: Voice { voice.reaches(voicing.get(voice)) }
}

view Page() {
  <main
    class="dark"
    on.keydown={
      if not tapping.tap_by_key(event) and not pads.press_by_key(event) { commands.press(event) }
    }
    on.keyup={choir.let_go(:keyboard(event.code))}
    on.pointerup={choir.let_go(:pointer(event.id))}
    on.pointercancel={choir.let_go(:pointer(event.id))}
  >
    <header>
      <h1>"One Finger " <em>"Chord Pads"</em></h1>
      <button
        class="ghost bring-back"
        disabled={not session.has_previous}
        on.click={session.bring_back()}
      >
        "Bring back my previous song"
      </button>
      <button
        class="ghost tap-rhythm"
        disabled={session.song.steps.is_empty()}
        on.click={tapping.begin()}
      >
        "Tap the rhythm"
      </button>
      <Toolbar/>
    </header>
    <Stage/>
    <Transposer/>
    <div class="between">
      <KeyPicker/>
      <Hint/>
    </div>
    <div class="below">
      if tapping.is_on { <Tapper/> }
      <Board/>
    </div>
    <Help/>
    <tooltips.Tooltips/>
  </main>
}
