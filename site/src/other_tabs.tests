// How a tab follows what the others save.
import random
import test_tabs { css, open_tab, wait }
import ./helpers {
  Act, SilentSpeaker, both_saved, bring_back, carry_out, chords_saved, chords_shown, link_to, play,
  store_song, stored_text,
}
import ./music/helpers as music_helpers { song_of }
import ./sound/speaker { Speaker }

with test_tabs, Speaker = SilentSpeaker {}

test "a tab that was left open doesn't save over the song that was made in another" {
  set_time_limit(120s)
  (older, newer) = (open_tab("/"), open_tab("/"))
  play(newer, "C F G7 C")
  newer.close()
  older.click("minor")
  older.reload()
  expect chords_shown(older) == "C F G7 C"
}

test "a tab that was asleep doesn't save over the song that was made in another" {
  tab = open_tab("/")
  tab.hide()
  store_song(tab, song_of("C F"), is_heard: false)
  tab.show()
  play(tab, "G")
  expect chords_saved(tab) == "C F G"
}

test "a tab follows another that takes back its change" {
  set_time_limit(120s)
  first = open_tab("/")
  first.press("q")
  second = open_tab("/")
  first.press("t")
  second.click("Undo")
  expect chords_shown(first) == "C" and first.count(css(".message")) == 0
}

test "a shared song stays open while your own changes, and Undo leads to your newest" {
  set_time_limit(120s)
  own = open_tab("/")
  play(own, "C F")
  listening = open_tab(link_to("Am E7"))
  play(own, "G")
  expect chords_shown(listening) == "Am E7"
  listening.click("Undo")
  expect chords_shown(listening) == "C F G" and chords_saved(own) == "C F G"
}

// Each step runs in Chromium, so this takes a few long walks in place of many generated ones.
test "in either tab, only an edit changes the saved chords, and one step takes that back" {
  set_time_limit(480s)
  tabs = [open_tab("/"), open_tab("/")]
  for letter in ["q", "r"] { tabs[0].press(letter) }
  var dice = random.new(each(1, 2))
  for _ in 0..50 {
    tab = tabs[dice.below(2)]
    act = Act.all[dice.below(Act.all.size)]
    before = both_saved(tab)
    carry_out(tab, act)
    after = both_saved(tab)
    expect tab.is_enabled(bring_back) == (after.1 is not none)
    if act is :open_link | :choose_key { expect after == before }
    if act == :press { expect after.0 == chords_shown(tab) }
    if after == before { continue }

    carry_out(tab, if act == :undo { :redo } else { :undo })
    expect both_saved(tab) == before
    carry_out(tab, if act == :undo { :undo } else { :redo })
    expect both_saved(tab) == after
  }
}

test "a tab that couldn't save follows another's save, says so, and keeps its changes for Undo" {
  set_time_limit(120s)
  first = open_tab("/")
  play(first, "C G")
  second = open_tab("/")
  first.set_storage_full(true)
  play(first, "Am Em")
  expect chords_shown(first) == "C G Am Em" and first.has_text(css(".message"), "couldn't be saved")
  first.set_storage_full(false)
  play(second, "F Dm G7 C")

  // The player may be a long time in the other tab.
  wait(1m)
  expect chords_shown(first) == "C G F Dm G7 C"
  expect first.has_text(css(".message"), "unsaved changes were set aside")
  first.click("Key of D major")
  expect first.count(css(".message")) == 0 and chords_shown(second) == "C G F Dm G7 C"
  second.reload()
  expect chords_shown(first) == "C G F Dm G7 C" and chords_shown(second) == "C G F Dm G7 C"
  for chords in ["C G F Dm G7 C", "C G F Dm G7", "C G F Dm", "C G F", "C G Am Em"] {
    first.click("Undo")
    expect chords_shown(first) == chords
  }

  expect chords_saved(second) == "C G Am Em"
}

test "a warning lasts 15 seconds, and the one about changes that were set aside outlasts a message" {
  set_time_limit(120s)
  first = open_tab("/")
  play(first, "C")
  first.visit("/#AAAAMD")
  wait(14s)
  expect first.has_text(css(".message"), "That link doesn't hold a song.")
  wait(2s)
  expect first.count(css(".message")) == 0 and first.has_text(css(".hint"), "Press another")

  second = open_tab("/")
  first.set_storage_full(true)
  play(first, "G Am F")
  first.set_storage_full(false)
  play(second, "F")
  for button in ["Share", "Copy a link"] { first.click(button) }
  expect first.texts(css(".message")) == ["The link to your song is copied."]
  wait(6s)
  expect first.has_text(css(".message"), "unsaved changes were set aside")
}

type Whereabouts = watching | asleep | on_a_link

test "whatever a tab failed to save, a later save stands, and Undo leads to the unsaved songs" {
  set_time_limit(480s)
  (whereabouts, failing) = (
    each(Whereabouts.watching, Whereabouts.asleep, Whereabouts.on_a_link),
    each([Act.press, :press], [Act.clear, :press], [Act.swap, :choose_key], [Act.undo, :undo]),
  )

  tab = open_tab("/")
  for button in ["Play Am", "Clear", "Play C", "Play F", "Play G"] { tab.click(button) }
  tab.set_storage_full(true)
  for act in failing { carry_out(tab, act) }
  unsaved = chords_shown(tab)
  expect tab.has_text(css(".message"), "couldn't be saved")
  tab.set_storage_full(false)
  if whereabouts == :on_a_link { carry_out(tab, :open_link) }

  for chords in ["Dm", "Dm G7"] {
    song = song_of(chords)
    if whereabouts == :asleep { tab.hide() }
    store_song(tab, song, is_heard: whereabouts != :asleep)
    if whereabouts == :asleep { tab.show() }
    expect tab.stored(:local, "song") == stored_text(song)
    expect chords_shown(tab) == if whereabouts == :on_a_link { "Am E7" } else { chords }
    expect tab.has_text(css(".message"), "unsaved changes were set aside")
  }

  carry_out(tab, :choose_key)
  expect both_saved(tab) == ("Dm G7", none)
  for _ in 0..3 { carry_out(tab, :undo) }
  expect chords_shown(tab) == unsaved and chords_saved(tab) == unsaved
  expect tab.is_enabled(bring_back) and tab.count(css(".message")) == 0
}

test "a tab never saves over a song that it hasn't heard of" {
  tab = open_tab("/")
  tab.press("q")
  store_song(tab, song_of("Dm G7"), is_heard: false)
  tab.press("t")
  expect chords_shown(tab) == "Dm G7" and chords_saved(tab) == "Dm G7"
  expect tab.has_text(css(".message"), "unsaved changes were set aside")
  tab.click("Undo")
  expect chords_shown(tab) == "C G"
}

test "a tab keeps its song when another saves text that can't be read, and copies that text" {
  tab = open_tab("/")
  tab.press("q")
  tab.store(:local, "song", "?", is_heard: each(true, false))
  tab.press("t")
  expect chords_saved(tab) == "C G" and tab.stored(:local, "song.unread") == "?"
}
