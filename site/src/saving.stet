// Keeps the song in this browser, and passes songs on as links or files.
import browser
import json
import router
import storage
import ./messages
import ./music/midi
import ./music/song_code
import ./music/version { Shared, Version }
import ./session

live saved = storage.slot(
  "song",
  "",
  from_text: readable_code,
  shows_notice: false,
  on.outside_change: session.follow_other_tab(),
)

// The hint reports this, since the slot's own notice would cover the pads.
pub live has_failed = @saved.has_failed

// The slot sets aside any text that this refuses, before it saves over it.
fn readable_code(text: Str) -> Text? {
  code = try json.try_decode<Text>(text)
  if Version.decode(code) is none { none } else { code }
}

// A tab that the browser has put to sleep isn't told what the others save.
task catch_up {
  loop {
    await Window.wait_for(["focus", "pageshow"])
    @saved.read_again()
  }
}

pub fn keep(songs: Version) {
  @saved.set(songs.encode())
  if @has_failed { messages.dismiss() }
  update_address(songs)
}

// A reload shows the address's song, so that has a link for just as long as one is borrowed.
pub fn update_address(songs: Version) {
  fragment = songs.fragment()
  if router.fragment() != fragment {
    router.replace(if fragment.is_empty() { "/" } else { "/#{fragment}" })
  }
}

// This can't just watch the fragment, since `update_address` changes that too.
task follow_address {
  loop {
    open_link(router.fragment())
    await Window.wait_for(["popstate"])
  }
}

// A song from a link isn't saved until it's changed, so listening to one never costs the player
// their own.
fn open_link(code: Str) {
  shared = Shared.open(code)
  session.borrow(shared)
  if shared is not none {
    messages.show("Someone has shared a song with you. Press Play to hear it.")
  } else if not code.is_empty() {
    messages.show("That link doesn't hold a song. It may have been cut short.", kind: :warning)
  }
}

// This starts after follow_address, so that a link's greeting doesn't replace it.
task report_unreadable {
  run while @saved.is_unreadable

  messages.show("Your saved song couldn't be read, so this is a new one.", kind: :warning)
}

pub fn saved_version() -> Version { Version.decode(@saved.value) else Version() }

pub action copy_link() {
  skip if running

  link = "{window.location.origin}{window.location.pathname}#{song_code.encode(session.song)}"
  if await Clipboard.write(link) {
    messages.show("The link to your song is copied.")
  } else {
    messages.show("This browser wouldn't copy the link.", kind: :warning)
  }
}

pub fn download_midi() {
  bytes = midi.file_of(session.song)
  Files.download(File([Uint8Array(bytes)], "chord-pads.mid"))
}
