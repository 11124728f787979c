// The keyboard's shortcuts, apart from the letters that play the pads.
import widgets/shortcuts { Command }
import ./music/voices { Voice }
import ./playback
import ./session
import ./views/help

pub type Shortcut = play | pin(Voice) | undo | redo | help

pub const all: List<Command<Shortcut>> = [
  Command { id: :play, label: "Play or stop", keys: "p" },
  Command { id: :pin(:bass), label: "Pin the bass", keys: "1" },
  Command { id: :pin(:tenor), label: "Pin the tenor", keys: "2" },
  Command { id: :pin(:alto), label: "Pin the alto", keys: "3" },
  Command { id: :pin(:soprano), label: "Pin the soprano", keys: "4" },
  Command { id: :undo, label: "Undo", keys: "mod+z" },
  Command { id: :redo, label: "Redo", keys: "mod+shift+z" },
  Command { id: :help, label: "Help", keys: "?" },
]

var listener = shortcuts.Listener()

pub fn press(event: KeyEvent) {
  shortcut = @listener.press(event, all) else return
  match shortcut {
    :play => if not event.repeat { playback.toggle() }
    :pin(voice) => if not event.repeat { session.toggle_pin(voice) }
    :undo => session.go_back()
    :redo => session.go_forward()
    :help => help.open()
  }
}
