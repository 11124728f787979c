// Keeps the song in this browser, and passes songs on as links or files.
import browser
import json
import router
import storage
import ./messages
import ./music/midi
import ./music/song_code
import ./music/version { Shared, Version }
import ./session

const storage_key = "song"

// The slot is only read. One whose own save has failed stops hearing the other tabs, so `write`
// does the saving.
live saved = storage.slot(storage_key, "", from_text: readable_code, on.outside_change: catch_up())

fn readable_code(text: Str) -> Text? {
  code = try json.try_decode<Text>(text)
  if Version.decode(code) is none { none } else { code }
}

// The songs that this tab last read from the storage, or saved there.
var known_code = @saved.value

// Whether it has changed them since. Between events, that means that a save has failed.
pub var is_unsaved = false

// A tab that the browser has put to sleep isn't told what the others save.
task catch_up_on_waking {
  loop {
    await Window.wait_for(["focus", "pageshow"])
    catch_up()
  }
}

fn catch_up() {
  @saved.read_again()
  if @saved.value == @known_code { return }
  @known_code = @saved.value
  session.follow_other_tab(has_unsaved_changes: replace(edit @is_unsaved, false))
}

pub fn keep(songs: Version) {
  update_address(songs)
  @is_unsaved = true

  // Another tab's save stands, even one that this tab hasn't been told of.
  catch_up()
  if @is_unsaved { write(songs.encode()) }
}

fn write(code: Text) {
  // Text that can't be read is copied before it's saved over.
  may_replace = not @saved.is_unreadable
    or Storage.set(:local, "{storage_key}.unread", Storage.get(:local, storage_key))
  if may_replace and Storage.set(:local, storage_key, json.encode(code)) {
    (@known_code, @is_unsaved) = (code, false)
  } else {
    // The hint reports the failure, once no message is in its way.
    messages.dismiss()
  }
}

// A reload shows the address's song, so that has a link for just as long as one is borrowed.
pub fn update_address(songs: Version) {
  fragment = songs.fragment()
  if router.fragment() != fragment {
    router.replace(if fragment.is_empty() { "/" } else { "/#{fragment}" })
  }
}

// This can't just watch the fragment, since `update_address` changes that too.
task follow_address {
  loop {
    open_link(router.fragment())
    await Window.wait_for(["popstate"])
  }
}

// A song from a link isn't saved until it's changed, so listening to one never costs the player
// their own.
fn open_link(code: Str) {
  shared = Shared.open(code)
  session.borrow(shared)
  if shared is not none {
    messages.show("Someone has shared a song with you. Press Play to hear it.")
  } else if not code.is_empty() {
    messages.show("That link doesn't hold a song. It may have been cut short.", kind: :warning)
  }
}

// This starts after follow_address, so that a link's greeting doesn't replace it.
task report_unreadable {
  run while @saved.is_unreadable

  messages.show("Your saved song couldn't be read, so this is a new one.", kind: :warning)
}

pub fn saved_version() -> Version { Version.decode(@saved.value) else Version() }

pub action copy_link() {
  skip if running

  link = "{window.location.origin}{window.location.pathname}#{song_code.encode(session.song)}"
  if await Clipboard.write(link) {
    messages.show("The link to your song is copied.")
  } else {
    messages.show("This browser wouldn't copy the link.", kind: :warning)
  }
}

pub fn download_midi() {
  bytes = midi.file_of(session.song)
  Files.download(File([Uint8Array(bytes)], "chord-pads.mid"))
}
