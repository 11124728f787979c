import ./views/key_picker { KeyPicker }
import ./views/pads { Board }
import ./views/stage { Stage }

view Page() {
  <main class="dark">
    <header><h1>"One Finger " <em>"Chord Pads"</em></h1></header>
    <Stage/>
    <KeyPicker/>
    <Board/>
  </main>
}
