// Reads and writes the player's two songs in the browser's storage, which all of its tabs share.
import json
import storage
import ./music/version { Version }

const storage_key = "song"

// `on.outside_change` runs whenever another tab may have saved. `take_news` tells whether one has.
pub helper saved_songs(on.outside_change) {
  // The slot is only read. One whose own save has failed stops hearing the other tabs, so `write`
  // does the saving.
  live slot = storage.slot(
    storage_key,
    "",
    from_text: readable_code,
    on.outside_change: if not @is_reading { on.outside_change() },
  )

  // The slot also reports a change that `take_news` has just found. That news is for its caller.
  var is_reading = false

  pub live is_unreadable = @slot.is_unreadable

  // The songs that this tab last read from the storage, or saved there.
  var known_code = @slot.value

  // A tab that the browser has put to sleep isn't told what the others save.
  task check_on_waking {
    loop {
      await Window.wait_for(["focus", "pageshow"])
      on.outside_change()
    }
  }

  pub fn songs() -> Version { Version.decode(@slot.value) else Version() }

  // Gives the songs that another tab has saved, if this one hasn't had them yet.
  pub fn take_news() -> Version? {
    @is_reading = true
    @slot.read_again()
    @is_reading = false
    if @slot.value == @known_code { return none }
    @known_code = @slot.value
    songs()
  }

  // Returns false if the browser refuses.
  pub fn write(version: Version) -> Bool {
    // Text that can't be read is copied before it's saved over.
    may_replace = not @slot.is_unreadable
      or Storage.set(:local, "{storage_key}.unread", Storage.get(:local, storage_key))
    code = version.encode()
    is_written = may_replace and Storage.set(:local, storage_key, json.encode(code))
    if is_written { @known_code = code }
    is_written
  }
}

fn readable_code(text: Str) -> Text? {
  code = try json.try_decode<Text>(text)
  if Version.decode(code) is none { none } else { code }
}
