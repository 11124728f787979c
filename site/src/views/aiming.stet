// Turns the pointer and the arrow keys into a wish to move a voice.
import browser
import ../music/pitch { Note }
import ../music/voices { Aim }
import ./shapes { bottom_note, top_note }

// The event has to come from an element that's as tall as the ribbons' field.
pub fn note_under(event: PointerEvent) -> Int {
  semitones_down = event.y / event.height * F64(top_note - bottom_note)
  (F64(top_note) - semitones_down).round().to_int_clamped(bottom_note, top_note)
}

// A button that's released on another page is never reported, so each move of a drag asks this.
pub fn is_held(event: PointerEvent) -> Bool {
  event.touch or browser.event_of(event.handle)?.as<browser.MouseEvent>()?.buttons != 0
}

pub fn by_arrow(event: KeyEvent, from: Note) -> Aim? {
  aim: Aim = match event.key {
    "ArrowUp" => :above(from)
    "ArrowDown" => :below(from)
    else => return none
  }

  event.prevent_default()
  aim
}
