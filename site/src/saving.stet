// Keeps the song in this browser.
import json
import storage
import ./messages
import ./music/version { Version }
import ./session

const storage_key = "song"

// The slot is only read. One whose own save has failed stops hearing the other tabs, so `write`
// does the saving.
live saved = storage.slot(storage_key, "", from_text: readable_code, on.outside_change: catch_up())

pub live is_unreadable = @saved.is_unreadable

fn readable_code(text: Str) -> Text? {
  code = try json.try_decode<Text>(text)
  if Version.decode(code) is none { none } else { code }
}

// The songs that this tab last read from the storage, or saved there.
var known_code = @saved.value

// Whether it has changed them since. Between events, that means that a save has failed.
pub var is_unsaved = false

// A tab that the browser has put to sleep isn't told what the others save.
task catch_up_on_waking {
  loop {
    await Window.wait_for(["focus", "pageshow"])
    catch_up()
  }
}

fn catch_up() {
  @saved.read_again()
  if @saved.value == @known_code { return }
  @known_code = @saved.value
  session.follow_other_tab(has_unsaved_changes: replace(edit @is_unsaved, false))
}

pub fn keep(songs: Version) {
  @is_unsaved = true

  // Another tab's save stands, even one that this tab hasn't been told of.
  catch_up()
  if @is_unsaved { write(songs.encode()) }
}

fn write(code: Text) {
  // Text that can't be read is copied before it's saved over.
  may_replace = not @saved.is_unreadable
    or Storage.set(:local, "{storage_key}.unread", Storage.get(:local, storage_key))
  if may_replace and Storage.set(:local, storage_key, json.encode(code)) {
    (@known_code, @is_unsaved) = (code, false)
  } else {
    // The hint reports the failure, once no message is in its way.
    messages.dismiss()
  }
}

pub fn saved_version() -> Version { Version.decode(@saved.value) else Version() }
