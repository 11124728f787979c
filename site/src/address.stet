// Keeps the address and the song that's showing in step with each other.
import router
import ./messages
import ./music/version { Shared, Version }
import ./session

// A reload shows the address's song, so that has a link for just as long as one is borrowed.
pub fn update(songs: Version) {
  fragment = songs.fragment()
  if router.fragment() != fragment {
    router.replace(if fragment.is_empty() { "/" } else { "/#{fragment}" })
  }
}

// This can't just watch the fragment, since `update` changes that too.
task follow_address {
  loop {
    open_link(router.fragment())
    await Window.wait_for(["popstate"])
  }
}

// A song from a link isn't saved until it's changed, so listening to one never costs the player
// their own.
fn open_link(code: Str) {
  shared = Shared.open(code)
  session.borrow(shared)
  if shared is not none {
    messages.show("Someone has shared a song with you. Press Play to hear it.")
  } else if not code.is_empty() {
    messages.show("That link doesn't hold a song. It may have been cut short.", kind: :warning)
  }
}
