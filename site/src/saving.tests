// Keeping the songs through a reload, and what happens when the storage can't be read or written.
import json
import test_tabs { css, open_blank_tab, open_tab, wait }
import ./helpers {
  SilentSpeaker, address_of, bring_back, chords_saved, chords_shown, play, ribbon, song_shown,
}
import ./music/helpers as music_helpers { in_rhythm }
import ./sound/speaker { Speaker }

with test_tabs, Speaker = SilentSpeaker {}

test "a reload keeps the chords, the melody, the pins and the key, but not what was undone" {
  tab = open_tab("/")
  play(tab, "C F")
  tab.click("Pin the soprano")
  tab.press_in("Melody note 1", "up")
  tab.click("minor")
  play(tab, "Fm")
  tab.click("Undo")
  tab.reload()
  expect chords_shown(tab) == "C F" and ribbon(tab, :soprano) == "D5 C5"
  expect tab.texts(css(".bead.pinned")) == ["C"] and tab.is_visible("Play Cm")
}

test "both songs that an older build saved still open, and linger on their last chords" {
  tab = open_blank_tab()
  tab.store(:local, "song", json.encode("AAAAMDdASAADKTlBSA.AAAAMDdASA"))
  tab.visit("/")
  expect song_shown(tab) == in_rhythm("C F", "1 2")
  tab.click(bring_back)
  expect song_shown(tab) == in_rhythm("C", "2")
}

test "a saved song that can't be read is reported, and copied before it's saved over" {
  // This is C with C♯5 as its melody, which clashes. An earlier version of the page would save it.
  unreadable = json.encode("AACAMDdASQ")
  tab = open_blank_tab()
  tab.store(:local, "song", unreadable)
  tab.visit("/")
  play(tab, "G C")
  expect chords_saved(tab) == "G C" and tab.stored(:local, "song.unread") == unreadable
  expect tab.has_text(css(".message"), "Your saved song couldn't be read")
  tab.reload()
  expect tab.count(css(".message")) == 0
}

test "a link's greeting doesn't hide that the saved song can't be read" {
  tab = open_blank_tab()
  tab.store(:local, "song", "?")
  tab.visit(address_of("C"))
  expect tab.has_text(css(".message"), "Your saved song couldn't be read")
}

test "a message gives way to the hint, but a failed save is reported until one works" {
  tab = open_tab(address_of("C"))
  wait(4s)
  expect tab.has_text(css(".message"), "shared a song")
  wait(2s)
  expect tab.has_text(css(".hint"), "Press another")
  tab.set_storage_full(true)
  tab.press("q")
  wait(1m)
  expect tab.texts(css(".message")) == ["Your changes couldn't be saved on this device."]
  tab.set_storage_full(false)
  tab.press("q")
  expect tab.count(css(".message")) == 0
}

test "a song that couldn't be saved is still there when you come back to its tab" {
  tab = open_tab("/")
  tab.press("q")
  tab.set_storage_full(true)
  tab.press("t")
  tab.hide()
  tab.show()
  expect chords_shown(tab) == "C G" and chords_saved(tab) == "C"
}
