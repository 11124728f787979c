import json
import random
import test_tabs { BrowserTab, css, open_blank_tab, open_tab, wait }
import ./helpers {
  SilentSpeaker, address_in_rhythm, address_of, chords_shown, depth_of, open_device, play, ribbon,
  set_beats, song_saved, speed_shown, store_song, stored_text, version_saved,
}
import ./music/helpers as music_helpers { in_rhythm, rhythm_of, spelled }
import ./music/song { Song }
import ./music/voices { Voice }
import ./sound/speaker { Speaker }

with test_tabs, Speaker = SilentSpeaker {}

// Plays these chords in someone else's browser, and gives the address that they'd share.
fn link_to(chords: Str) -> Text {
  friend = open_tab("/", browser: "friend")
  play(friend, chords)
  link_from(friend)
}

fn link_from(tab: BrowserTab) -> Text {
  tab.click("Share")
  tab.click("Copy a link")
  link = tab.copied() else panic("nothing was copied")
  "/#{link.cut('#').1 else panic("the link has no song")}"
}

test "a reload keeps the chords, the melody, the pins and the key, but not what was undone" {
  tab = open_tab("/")
  play(tab, "C F")
  tab.click("Pin the soprano")
  tab.press_in("Melody note 1", "up")
  tab.click("minor")
  play(tab, "Fm")
  tab.click("Undo")
  tab.reload()
  expect chords_shown(tab) == "C F" and ribbon(tab, :soprano) == "D5 C5"
  expect tab.texts(css(".bead.pinned")) == ["C"] and tab.is_visible("Play Cm")
}

test "listening to a shared song doesn't replace your own" {
  set_time_limit(120s)
  link = link_to("Am E7")
  tab = open_tab("/")
  play(tab, "C F")
  tab.visit(link)
  expect chords_shown(tab) == "Am E7" and chords_shown(open_tab("/")) == "C F"
  tab.click("Undo")
  expect chords_shown(tab) == "C F"
}

test "coming back to a shared song by Undo or Redo doesn't replace your own either" {
  tab = open_tab("/")
  play(tab, "C F")
  for chords in ["Am E7", "Dm G"] { tab.visit(address_of(chords)) }

  for button in each("Undo", "Undo Undo Redo").split(' ') { tab.click(button) }
  tab.reload()
  expect chords_shown(tab) == "Am E7" and chords_shown(open_tab("/")) == "C F"
}

test "once a shared song has been changed, each Undo and Redo is saved" {
  set_time_limit(120s)
  tab = open_tab(address_of("Am E7"))
  play(tab, "F G")
  for (button, shown, kept) in [
    ("Undo", "Am E7 F", "Am E7 F"),
    ("Undo", "Am E7", ""),
    ("Redo", "Am E7 F", "Am E7 F"),
    ("Redo", "Am E7 F G", "Am E7 F G"),
  ] {
    tab.click(button)
    other = open_tab("/")
    expect chords_shown(tab) == shown and chords_shown(other) == kept
    other.close()
  }
}

test "a pad that's tried on a shared song and then undone leaves your own song saved" {
  set_time_limit(120s)
  play(open_tab("/"), "C F")
  tab = open_tab(link_to("Am E7"))
  play(tab, "G")
  tab.click("Undo")
  tab.reload()
  expect chords_shown(tab) == "Am E7" and chords_shown(open_tab("/")) == "C F"
}

test "looking at another key's pads doesn't put a shared song in place of your own" {
  set_time_limit(120s)
  play(open_tab("/"), "C F")
  tab = open_tab(link_to("Am E7"))
  tab.click("minor")
  expect tab.is_visible("Play Cm") and chords_shown(open_tab("/")) == "C F"
}

test "you're told when a shared song replaces your own, if you had one" {
  set_time_limit(120s)
  has_own = each(true, false)
  if has_own { play(open_tab("/"), "C F") }
  tab = open_tab(link_to("Am E7"))
  play(tab, "G")
  expect tab.has_text(css(".message"), "has replaced your own") == has_own
}

test "a shared song becomes yours once you add to it" {
  tab = open_tab(link_to("Am E7"))
  play(tab, "F")
  tab.reload()
  expect chords_shown(tab) == "Am E7 F" and tab.address() == "/"
}

test "a tab that was left open doesn't save over the song that was made in another" {
  set_time_limit(120s)
  (older, newer) = (open_tab("/"), open_tab("/"))
  play(newer, "C F G7 C")
  newer.close()
  older.click("minor")
  older.reload()
  expect chords_shown(older) == "C F G7 C"
}

test "nor does one that was asleep when the song was saved" {
  tab = open_tab("/")
  tab.hide()
  store_song(tab, music_helpers.song_of("C F"), is_heard: false)
  tab.show()
  play(tab, "G")
  expect chords_saved(tab) == "C F G"
}

test "a shared song stays open while your own changes, and Undo leads to your newest" {
  set_time_limit(120s)
  own = open_tab("/")
  play(own, "C F")
  listening = open_tab(link_to("Am E7"))
  play(own, "G")
  expect chords_shown(listening) == "Am E7"
  listening.click("Undo")
  expect chords_shown(listening) == "C F G" and chords_saved(own) == "C F G"
}

const bring_back = "Bring back my previous song"

test "a song that a shared one replaced can be brought back after a reload, and swapped again" {
  tab = open_tab("/")
  play(tab, "Am Dm")
  tab.click("Pin the alto")
  (notes, pins) = (Voice.all.map(voice => ribbon(tab, voice)), tab.texts(css(".bead.pinned")))
  tab.visit(address_of("C F G7 C"))
  play(tab, "Em")
  tab.reload()
  expect chords_shown(tab) == "C F G7 C Em"
  tab.click(bring_back)
  expect chords_shown(tab) == "Am Dm" and Voice.all.map(voice => ribbon(tab, voice)) == notes
  expect pins.size == 1 and tab.texts(css(".voice-alto.bead.pinned")) == pins
  tab.click(bring_back)
  expect chords_shown(tab) == "C F G7 C Em"
}

test "a cleared song can be brought back after a reload, and Undo puts both songs back" {
  tab = open_tab("/")
  expect tab.is_disabled(bring_back)
  play(tab, "C F")
  tab.click("Clear")
  play(tab, "G")
  tab.reload()
  for (button, shown) in [(bring_back, "C F"), ("Undo", "G"), (bring_back, "C F")] {
    tab.click(button)
    expect chords_shown(tab) == shown
  }
}

test "an empty song doesn't take the previous song's place" {
  tab = open_tab("/")
  play(tab, "C F")
  tab.click("Clear")
  tab.visit(address_of("Am Dm"))
  play(tab, "G")
  tab.reload()
  tab.click(bring_back)
  expect chords_shown(tab) == "C F"
}

test "the previous song comes back over a shared one, in its own key, and stops the playback" {
  tab = open_tab("/")
  tab.click("minor")
  play(tab, "Cm Fm")
  tab.click("Clear")
  tab.visit(address_of("Am E7"))
  tab.click("Play")
  tab.click(bring_back)
  expect chords_shown(tab) == "Cm Fm" and tab.is_visible("Play Cm") and tab.address() == "/"
  expect tab.is_visible("Play") and tab.is_disabled(bring_back)
}

test "clearing a shared song sets aside your own, and says how to get it back, in any tab" {
  set_time_limit(120s)
  (tab, other) = (open_tab("/"), open_tab("/"))
  play(tab, "C F")
  tab.visit(address_of("Am E7"))
  tab.click("Clear")
  expect tab.has_text(css(".message"), bring_back)
  other.click(bring_back)
  expect chords_shown(other) == "C F" and chords_shown(tab) == "C F" and tab.is_disabled(bring_back)
}

type Act = open_link | choose_key | press | clear | swap | undo | redo

fn carry_out(tab: BrowserTab, act: Act) {
  match act {
    :open_link => tab.visit(address_of("Am E7"))
    :choose_key => tab.click(css(".modes [aria-pressed=false]"))
    :press => tab.press("t")
    :clear => if tab.is_enabled("Clear") { tab.click("Clear") }
    :swap => if tab.is_enabled(bring_back) { tab.click(bring_back) }
    :undo => tab.press("ctrl+z")
    :redo => tab.press("ctrl+shift+z")
  }
}

fn chords_saved(tab: BrowserTab) -> Text { music_helpers.chords_of(song_saved(tab)) }

fn both_saved(tab: BrowserTab) -> (Text, Song?) {
  songs = version_saved(tab)
  (music_helpers.chords_of(songs.own), songs.previous)
}

// Each step runs in Chromium, so this takes a few long walks in place of many generated ones.
test "in either tab, only an edit changes the saved chords, and one step takes that back" {
  set_time_limit(480s)
  tabs = [open_tab("/"), open_tab("/")]
  for letter in ["q", "r"] { tabs[0].press(letter) }
  var dice = random.new(each(1, 2))
  for _ in 0..50 {
    tab = tabs[dice.below(2)]
    act = Act.all[dice.below(Act.all.size)]
    before = both_saved(tab)
    carry_out(tab, act)
    after = both_saved(tab)
    expect tab.is_enabled(bring_back) == (after.1 is not none)
    if act is :open_link | :choose_key { expect after == before }
    if act == :press { expect after.0 == chords_shown(tab) }
    if after == before { continue }

    carry_out(tab, if act == :undo { :redo } else { :undo })
    expect both_saved(tab) == before
    carry_out(tab, if act == :undo { :undo } else { :redo })
    expect both_saved(tab) == after
  }
}

test "Back leaves a shared song, and Forward returns to it" {
  tab = open_tab("/")
  play(tab, "Am Dm")
  tab.visit(address_of("C F G7 C"))
  tab.back()
  expect chords_shown(tab) == "Am Dm"
  tab.forward()
  expect chords_shown(tab) == "C F G7 C"
  tab.back()
  play(tab, "G")
  expect chords_shown(tab) == "Am Dm G" and tab.count(css(".message")) == 0
  expect tab.is_disabled(bring_back)
}

test "Back keeps your edits of a shared song" {
  tab = open_tab("/")
  play(tab, "Am Dm")
  tab.visit(address_of("C F"))
  play(tab, "G")
  tab.back()
  expect chords_shown(tab) == "C F G"
}

test "whatever came before, Back and Forward show the address's song, and save nothing" {
  set_time_limit(240s)
  tab = open_tab("/")
  tab.press("q")
  for address in [address_of("Am"), "/#AAAAMD", address_of("Dm"), address_of("Em")] {
    tab.visit(address)
  }

  acts: List<Act> =
    each([], [:choose_key], [:undo], [:press], [:press, :undo], [:clear, :swap, :undo])
  for is_back in [true, true, true, true, false, false, false, false] {
    for act in acts { carry_out(tab, act) }
    before = version_saved(tab)
    if is_back { tab.back() } else { tab.forward() }
    linked = song_code.decode(tab.address().cut('#').1 else "")
    expect chords_shown(tab) == music_helpers.chords_of(linked else before.own)
    expect version_saved(tab) == before
  }
}

test "a broken link says so, and the pads still work" {
  tab = open_tab("/#AAAAMD")
  expect tab.has_text(css(".message"), "That link doesn't hold a song.")
  play(tab, "G")
  expect chords_shown(tab) == "G"
}

test "a link whose melody clashes is refused, and your own song stays" {
  tab = open_tab("/")
  play(tab, "G")

  // Each link has one C chord. The first has C♯5 as its melody, and the second has D5.
  tab.visit("/#AACAMDdASQ")
  expect chords_shown(tab) == "G"
    and tab.has_text(css(".message"), "That link doesn't hold a song.")
  tab.visit("/#AACAMDdASg")
  expect chords_shown(tab) == "C" and ribbon(tab, :soprano) == "D5"
}

test "a saved song that can't be read is reported, and set aside before it's saved over" {
  // This is the clashing song from above, which an earlier version of the page would save.
  unreadable = json.encode("AACAMDdASQ")
  tab = open_blank_tab()
  tab.store(:local, "song", unreadable)
  tab.visit("/")
  play(tab, "G C")
  expect chords_saved(tab) == "G C" and tab.stored(:local, "song.unread") == unreadable
  expect tab.has_text(css(".message"), "Your saved song couldn't be read")
  tab.reload()
  expect tab.count(css(".message")) == 0
}

test "a link's greeting doesn't hide that the saved song can't be read" {
  tab = open_blank_tab()
  tab.store(:local, "song", "?")
  tab.visit(address_of("C"))
  expect tab.has_text(css(".message"), "Your saved song couldn't be read")
}

test "a message gives way to the hint, but a failed save is reported until one works" {
  tab = open_tab(address_of("C"))
  wait(4s)
  expect tab.has_text(css(".message"), "shared a song")
  wait(2s)
  expect tab.has_text(css(".hint"), "Press another")
  tab.set_storage_full(true)
  tab.press("q")
  wait(1m)
  expect tab.texts(css(".message")) == ["Your changes couldn't be saved on this device."]
  tab.set_storage_full(false)
  tab.press("q")
  expect tab.count(css(".message")) == 0
}

test "the pads still work when the browser can't save" {
  tab = open_tab("/")
  tab.set_storage_full(true)
  tab.press("q")
  tab.press("t")
  expect chords_shown(tab) == "C G"
}

test "a song that couldn't be saved is still there when you come back to its tab" {
  tab = open_tab("/")
  tab.press("q")
  tab.set_storage_full(true)
  tab.press("t")
  tab.hide()
  tab.show()
  expect chords_shown(tab) == "C G" and chords_saved(tab) == "C"
}

test "the MIDI file has the song, at the chosen speed" {
  tab = open_tab("/")
  play(tab, "C F")
  tab.type("Speed", "120")
  tab.click("Share")
  tab.click("Download as MIDI")
  [file] = tab.downloads() else panic("there should be one download")
  var song = music_helpers.song_of("C F")
  song.tempo = 120
  expect file.name == "chord-pads.mid" and file.body == midi.file_of(song)
}

fn song_shown(tab: BrowserTab) -> Song {
  song_code.decode(link_from(tab)[2..]) else panic("the link isn't a song")
}

fn midi_from(tab: BrowserTab) -> List<u8> {
  for button in ["Share", "Download as MIDI"] { tab.click(button) }
  tab.downloads().last()?.body else panic("nothing was downloaded")
}

test "a rhythm and a speed last through a reload, a link, MIDI, and edits of the notes" {
  set_time_limit(240s)
  tab = open_tab("/")
  tab.set_reduced_motion(true)
  play(tab, "C F G7")
  for at, beats in ["2", "½", "1½"] { set_beats(tab, at, "Length", beats) }
  set_beats(tab, 2, "Rest", "2")
  tab.type("Speed", "120")
  song = song_shown(tab)
  expect rhythm_of(song) == "2 0.5 1.5+2" and song.tempo == 120
  expect song.steps.map(step => spelled(step.voicing))
    == ["C3 G3 E4 C5", "F2 A3 F4 C5", "G2 G3 F4 B4"]
  expect midi_from(tab) == midi.file_of(song)
  tab.reload()
  link = link_from(tab)
  expect song_shown(tab) == song and song_shown(open_tab(link, browser: "friend")) == song
  for size in 3..link.size { expect song_code.decode(link[2..size]) is none }

  column = css(".column:nth-child(2)")
  tab.point_at(column, 40.0, depth_of(tab, "C5"))
  tab.pointer_down()
  tab.point_at(column, 40.0, depth_of(tab, "A4"))
  tab.pointer_up()
  tab.click("Pin the bass")
  expect ribbon(tab, :soprano).starts_with("C5 A4") and song_saved(tab).rhythms == song.rhythms
  for button in ["Chord 2: F", "Remove this chord", "Play C"] { tab.click(button) }
  expect chords_shown(tab) == "C G7 C" and rhythm_of(song_saved(tab)) == "2 1.5+2 1"
}

test "an old link opens as it sounded, and a new length makes it yours, but a new speed doesn't" {
  set_time_limit(120s)
  tab = open_tab("/")
  play(tab, "Am Dm")
  tab.type("Speed", "90")
  tab.visit("/#AAAAMDdASAADKTlBSAALKzdBRwAAMDdASA")
  expect song_shown(tab) == in_rhythm("C F G7 C", "1 1 1 2") and speed_shown(tab) == "60"
  tab.type("Speed", "100")
  tab.back()
  expect chords_shown(tab) == "Am Dm" and speed_shown(tab) == "90" and tab.is_disabled(bring_back)
  tab.forward()
  set_beats(tab, 1, "Length", "2")
  expect tab.has_text(css(".message"), "has replaced your own")
  tab.reload()
  expect song_shown(tab) == in_rhythm("C F G7 C", "1 2 1 2") and speed_shown(tab) == "60"
  tab.click(bring_back)
  expect chords_shown(tab) == "Am Dm" and speed_shown(tab) == "90"
}

test "you're warned when the song that replaces yours differed from it only in rhythm" {
  tab = open_tab("/")
  play(tab, "C F")
  tab.visit(address_in_rhythm("C F", "1 1+1"))
  play(tab, "G")
  expect tab.has_text(css(".message"), "has replaced your own")
}

test "both songs that an older build saved still open, and linger on their last chords" {
  tab = open_blank_tab()
  tab.store(:local, "song", json.encode("AAAAMDdASAADKTlBSA.AAAAMDdASA"))
  tab.visit("/")
  expect song_shown(tab) == in_rhythm("C F", "1 2")
  tab.click(bring_back)
  expect song_shown(tab) == in_rhythm("C", "2")
}

test "the longest song comes back from its link, and keeps its rhythms as it drops a chord" {
  set_time_limit(240s)
  song = in_rhythm("C ".repeat(128).trim(), "8+8 ".repeat(128).trim())
  tab = open_device("/#{song_code.encode(song)}", is_still: true)
  expect song_shown(tab) == song and midi_from(tab) == midi.file_of(song)
  set_beats(tab, 1, "Length", "3")
  play(tab, "G")
  expect rhythm_of(song_saved(tab)) == "3+8 {"8+8 ".repeat(126)}1"
}

test "a moved song is the same after a reload, in its link and in its MIDI file" {
  set_time_limit(120s)
  tab = open_tab(address_in_rhythm("C F G7", "2 0.5 1.5+2"))
  tab.type("Speed", "120")

  // Going lower takes the bass of F out of its range.
  (button, times, chords, bass) =
    each(("Higher", 1, "D♭ G♭ A♭7", "C#3 F#2 G#2"), ("Lower", 2, "B♭ E♭ F7", "Bb2 Eb3 F2"))
  for _ in 0..times { tab.click(button) }
  (song, ribbons) = (song_saved(tab), Voice.all.map(voice => ribbon(tab, voice)))
  expect rhythm_of(song) == "2 0.5 1.5+2" and ribbons[0] == bass
  expect midi_from(tab) == midi.file_of(song)
  friend = open_tab(link_from(tab), browser: "friend")
  tab.reload()
  for opened in [tab, friend] {
    expect chords_shown(opened) == chords and speed_shown(opened) == "120"
    expect Voice.all.map(voice => ribbon(opened, voice)) == ribbons
    expect link_from(opened) == "/#{song_code.encode(song)}"
  }
}

test "a move is an edit of a shared song, and doesn't move the previous one" {
  set_time_limit(120s)
  tab = open_tab("/")
  play(tab, "Am Dm")
  tab.visit("/#AAAAMDdASAADKTlBSAALKzdBRwAAMDdASA")
  tab.click("Higher")
  expect tab.has_text(css(".message"), "This song has replaced your own")
  tab.click("Higher")
  tab.reload()
  expect chords_shown(tab) == "D G A7 D" and rhythm_of(song_saved(tab)) == "1 1 1 2"
  tab.click("Bring back my previous song")
  expect chords_shown(tab) == "Am Dm"
  expect music_helpers.notes_of(song_saved(tab)) == "A2 A3 E4 C5, D3 A3 F4 D5"
  expect song_saved(tab).music_key.name() == "C major"
}

test "a move that's refused isn't an edit of a shared song" {
  var shared = music_helpers.song_of("C Em")
  expect shared.pin(:bass, 40)
  tab = open_tab("/")
  play(tab, "Am Dm")
  tab.visit("/#{song_code.encode(shared)}")
  tab.click("Lower")
  expect tab.has_text(css(".message"), "Can't go lower")
  expect song_saved(tab) == music_helpers.song_of("Am Dm")
}

// This is C F G7 C.
const old_link = "/#AAAAMDdASAADKTlBSAALKzdBRwAAMDdASA"

test "a shared song that Undo or Redo returns to has its link in the address, and outlasts a reload" {
  set_time_limit(120s)
  tab = open_tab("/")
  play(tab, "Am Dm")
  tab.visit(old_link)
  first = each("Key of D major", "Speed", "Higher", "Undo")
  if first == "Speed" { tab.type("Speed", "95") } else { tab.click(first) }
  tab.click(if first == "Undo" { "Redo" } else { "Undo" })
  expect tab.address() == old_link
  tab.reload()
  expect chords_shown(tab) == "C F G7 C" and chords_shown(open_tab("/")) == "Am Dm"

  // Neither Undo nor Redo has added a step for Back.
  tab.back()
  expect tab.address() == "/" and chords_shown(tab) == "Am Dm"
}

// A reload has only the address and the storage to go by.
fn song_after_reload(tab: BrowserTab) -> Song {
  song_code.decode(tab.address().cut('#').1 else "") else song_saved(tab)
}

test "whatever is done to a shared song, undone or redone, a reload would give what's showing" {
  set_time_limit(480s)
  (tab, other) = (open_tab("/"), open_tab("/"))
  for letter in ["q", "r"] { tab.press(letter) }
  actor = each(tab, other)
  for act in Act.all {
    for at, step in [Act.open_link, act, :undo, :undo, :redo, :redo] {
      carry_out(if at == 1 { actor } else { tab }, step)
      song = song_after_reload(tab)
      expect chords_shown(tab) == music_helpers.chords_of(song)
      if not song.steps.is_empty() { expect ribbon(tab, :soprano) == music_helpers.tune(song) }
    }
  }
}

test "hearing one example after another keeps the previous song" {
  set_time_limit(120s)
  tab = open_tab("/")
  play(tab, "Am Dm")
  tab.click("Clear")
  if each(true, false) {
    for button in ["A melody", "Clear", "Slow jazz"] { tab.click(button) }
    tab.reload()
    tab.click("Key of D major")
    tab.type("Speed", "90")
    tab.click("Clear")
    tab.reload()
  } else {
    tab.click("A pinned bass")
    tab.visit(old_link)
    tab.click("Higher")
    expect not tab.has_text(css(".hint"), "has replaced your own")
  }

  tab.click(bring_back)
  expect chords_shown(tab) == "Am Dm"
  expect music_helpers.notes_of(song_saved(tab)) == "A2 A3 E4 C5, D3 A3 F4 D5"
}

test "an example that you've edited is your song" {
  tab = open_tab("/")
  play(tab, "Am Dm")
  for button in ["Clear", "A melody", "Play C", "Clear", bring_back] { tab.click(button) }
  expect chords_shown(tab) == "C G Am Em F C F G C"
}

test "an example that's played from a link with no chords costs neither of your songs" {
  set_time_limit(120s)
  tab = open_tab("/")
  for button in ["Play Am", "Clear", "Play Dm"] { tab.click(button) }
  before = version_saved(tab)
  tab.visit("/#{song_code.encode(Song())}")
  tab.click("A melody")
  tab.reload()
  expect chords_shown(tab) == "C G Am Em F C F G" and version_saved(tab) == before
}

test "a tab that couldn't save follows another's save, says so, and keeps its changes for Undo" {
  set_time_limit(120s)
  first = open_tab("/")
  play(first, "C G")
  second = open_tab("/")
  first.set_storage_full(true)
  play(first, "Am Em")
  expect first.has_text(css(".message"), "couldn't be saved")
  first.set_storage_full(false)
  play(second, "F Dm G7 C")

  // The player may be a long time in the other tab.
  wait(1m)
  expect chords_shown(first) == "C G F Dm G7 C"
  expect first.has_text(css(".message"), "unsaved changes were set aside")
  first.click("Key of D major")
  expect first.count(css(".message")) == 0 and chords_shown(second) == "C G F Dm G7 C"
  second.reload()
  expect chords_shown(first) == "C G F Dm G7 C" and chords_shown(second) == "C G F Dm G7 C"
  for chords in ["C G F Dm G7 C", "C G F Dm G7", "C G F Dm", "C G F", "C G Am Em"] {
    first.click("Undo")
    expect chords_shown(first) == chords
  }

  expect chords_saved(second) == "C G Am Em"
}

type Whereabouts = watching | asleep | on_a_link

test "whatever a tab failed to save, a later save stands, and Undo leads to the unsaved songs" {
  set_time_limit(480s)
  (whereabouts, failing) = (
    each(Whereabouts.watching, Whereabouts.asleep, Whereabouts.on_a_link),
    each([Act.press, :press], [Act.clear, :press], [Act.swap, :choose_key], [Act.undo, :undo]),
  )

  tab = open_tab("/")
  for button in ["Play Am", "Clear", "Play C", "Play F", "Play G"] { tab.click(button) }
  tab.set_storage_full(true)
  for act in failing { carry_out(tab, act) }
  unsaved = chords_shown(tab)
  expect tab.has_text(css(".message"), "couldn't be saved")
  tab.set_storage_full(false)
  if whereabouts == :on_a_link { carry_out(tab, :open_link) }

  for chords in ["Dm", "Dm G7"] {
    song = music_helpers.song_of(chords)
    if whereabouts == :asleep { tab.hide() }
    store_song(tab, song, is_heard: whereabouts != :asleep)
    if whereabouts == :asleep { tab.show() }
    expect tab.stored(:local, "song") == stored_text(song)
    expect chords_shown(tab) == if whereabouts == :on_a_link { "Am E7" } else { chords }
    expect tab.has_text(css(".message"), "unsaved changes were set aside")
  }

  carry_out(tab, :choose_key)
  expect both_saved(tab) == ("Dm G7", none)
  for _ in 0..3 { carry_out(tab, :undo) }
  expect chords_shown(tab) == unsaved and chords_saved(tab) == unsaved
  expect tab.is_enabled(bring_back) and tab.count(css(".message")) == 0
}

test "a tab never saves over a song that it hasn't heard of" {
  tab = open_tab("/")
  tab.press("q")
  store_song(tab, music_helpers.song_of("Dm G7"), is_heard: false)
  tab.press("t")
  expect chords_shown(tab) == "Dm G7" and chords_saved(tab) == "Dm G7"
  expect tab.has_text(css(".message"), "unsaved changes were set aside")
  tab.click("Undo")
  expect chords_shown(tab) == "C G"
}

test "a tab follows another that takes back its change" {
  set_time_limit(120s)
  first = open_tab("/")
  first.press("q")
  second = open_tab("/")
  first.press("t")
  second.click("Undo")
  expect chords_shown(first) == "C" and first.count(css(".message")) == 0
}

test "a tab keeps its song when another saves text that can't be read, and copies that text" {
  tab = open_tab("/")
  tab.press("q")
  tab.store(:local, "song", "?", is_heard: each(true, false))
  tab.press("t")
  expect chords_saved(tab) == "C G" and tab.stored(:local, "song.unread") == "?"
}
