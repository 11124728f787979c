// What becomes the previous song, and bringing it back.
import test_tabs { css, open_tab }
import ./helpers {
  SilentSpeaker, address_of, bring_back, chords_shown, old_link, play, ribbon, song_saved,
  version_saved,
}
import ./music/helpers as music_helpers { notes_of }
import ./music/song { Song }
import ./music/song_code
import ./music/voices { Voice }
import ./sound/speaker { Speaker }

with test_tabs, Speaker = SilentSpeaker {}

test "a cleared song can be brought back after a reload, and Undo puts both songs back" {
  tab = open_tab("/")
  expect tab.is_disabled(bring_back)
  play(tab, "C F")
  tab.click("Clear")
  play(tab, "G")
  tab.reload()
  for (button, shown) in [(bring_back, "C F"), ("Undo", "G"), (bring_back, "C F")] {
    tab.click(button)
    expect chords_shown(tab) == shown
  }
}

test "a song that a shared one replaced can be brought back after a reload, and swapped again" {
  tab = open_tab("/")
  play(tab, "Am Dm")
  tab.click("Pin the alto")
  (notes, pins) = (Voice.all.map(voice => ribbon(tab, voice)), tab.texts(css(".bead.pinned")))
  tab.visit(address_of("C F G7 C"))
  play(tab, "Em")
  tab.reload()
  expect chords_shown(tab) == "C F G7 C Em" and tab.address() == "/"
  tab.click(bring_back)
  expect chords_shown(tab) == "Am Dm" and Voice.all.map(voice => ribbon(tab, voice)) == notes
  expect pins.size == 1 and tab.texts(css(".voice-alto.bead.pinned")) == pins
  tab.click(bring_back)
  expect chords_shown(tab) == "C F G7 C Em"
}

test "clearing a shared song makes yours the previous one, and says how to get it back, in any tab" {
  set_time_limit(120s)
  (tab, other) = (open_tab("/"), open_tab("/"))
  play(tab, "C F")
  tab.visit(address_of("Am E7"))
  tab.click("Clear")
  expect tab.has_text(css(".message"), bring_back)
  other.click(bring_back)
  expect chords_shown(other) == "C F" and chords_shown(tab) == "C F" and tab.is_disabled(bring_back)
}

test "the previous song comes back over a shared one, in its own key, and stops the playback" {
  tab = open_tab("/")
  tab.click("minor")
  play(tab, "Cm Fm")
  tab.click("Clear")
  tab.visit(address_of("Am E7"))
  tab.click("Play")
  tab.click(bring_back)
  expect chords_shown(tab) == "Cm Fm" and tab.is_visible("Play Cm") and tab.address() == "/"
  expect tab.is_visible("Play") and tab.is_disabled(bring_back)
}

test "an empty song doesn't take the previous song's place" {
  tab = open_tab("/")
  play(tab, "C F")
  tab.click("Clear")
  tab.visit(address_of("Am Dm"))
  play(tab, "G")
  tab.reload()
  tab.click(bring_back)
  expect chords_shown(tab) == "C F"
}

test "hearing one example after another keeps the previous song" {
  set_time_limit(120s)
  tab = open_tab("/")
  play(tab, "Am Dm")
  tab.click("Clear")
  if each(true, false) {
    for button in ["A melody", "Clear", "Slow jazz"] { tab.click(button) }
    tab.reload()
    tab.click("Key of D major")
    tab.type("Speed", "90")
    tab.click("Clear")
    tab.reload()
  } else {
    tab.click("A pinned bass")
    tab.visit(old_link)
    tab.click("Higher")
    expect not tab.has_text(css(".hint"), "has replaced your own")
  }

  tab.click(bring_back)
  expect chords_shown(tab) == "Am Dm"
  expect notes_of(song_saved(tab)) == "A2 A3 E4 C5, D3 A3 F4 D5"
}

test "bringing back a song swaps it with an example too, which Clear then doesn't keep" {
  set_time_limit(120s)
  tab = open_tab("/")
  play(tab, "Am Dm")
  for button in ["Clear", "A melody", bring_back] { tab.click(button) }
  expect chords_shown(tab) == "Am Dm"
  tab.click(bring_back)
  expect chords_shown(tab) == "C G Am Em F C F G"
  for button in ["Clear", bring_back] { tab.click(button) }
  expect chords_shown(tab) == "Am Dm" and tab.is_disabled(bring_back)
}

test "an example that you've edited is your song" {
  tab = open_tab("/")
  play(tab, "Am Dm")
  for button in ["Clear", "A melody", "Play C", "Clear", bring_back] { tab.click(button) }
  expect chords_shown(tab) == "C G Am Em F C F G C"
}

test "an example that's played from a link with no chords costs neither of your songs" {
  set_time_limit(120s)
  tab = open_tab("/")
  for button in ["Play Am", "Clear", "Play Dm"] { tab.click(button) }
  before = version_saved(tab)
  tab.visit("/#{song_code.encode(Song())}")
  tab.click("A melody")
  tab.reload()
  expect chords_shown(tab) == "C G Am Em F C F G" and version_saved(tab) == before
}
