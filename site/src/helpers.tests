// Ways for a page test to play the page, and to read back what it draws.
import json
import test_tabs { BrowserTab, css, open_blank_tab, open_tab, role }
import ./music/helpers { chords_of, in_rhythm, name_of, note, song_of, spelled }
import ./music/song { Song }
import ./music/song_code
import ./music/version { Version }
import ./music/voices { Voice, Voicing }
import ./sound/speaker { Speaker }

pub data SilentSpeaker {}

pub SilentSpeaker is Speaker {
  fn sing(self, _voicing: Voicing) {}
  fn rest(self) {}
  fn click(self) {}
  fn wake(self) {}
}

pub fn sung() -> List<Text> { Speaker.sing.calls.map(call => spelled(call.args.voicing)) }

pub fn rests() -> Int { Speaker.rest.calls.size }

// Opens the page on a device that has been set up first. A still one has no glides or slow scrolls.
pub fn open_device(
  address: Str,
  size: (Int, Int)? = none,
  has_touch: Bool = false,
  is_still: Bool = false,
  saved: Song? = none,
) -> BrowserTab {
  tab = open_blank_tab()
  if has_touch { tab.add_touch_screen() }
  if is_still { tab.set_reduced_motion(true) }
  if size is some((width, height)) { tab.resize(width, height) }
  if saved is some(song) { store_song(tab, song) }
  tab.visit(address)
  tab
}

pub fn play(tab: BrowserTab, chords: Str) {
  for name in chords.split(' ') { tab.click("Play {name}") }
}

pub fn address_of(chords: Str) -> Text { "/#{song_code.encode(song_of(chords))}" }

pub fn address_in_rhythm(chords: Str, beats: Str) -> Text {
  "/#{song_code.encode(in_rhythm(chords, beats))}"
}

pub fn chords_shown(tab: BrowserTab) -> Text { tab.texts(css(".column .chord")).join(" ") }

pub fn ribbon(tab: BrowserTab, voice: Voice) -> Text {
  notes_along(tab, ".score .voice-{voice.name} .thread")
}

// Reads the notes off a line. Each curve ends at a chord, apart from one that leads out of a piece.
pub fn notes_along(tab: BrowserTab, selector: Str) -> Text {
  path = tab.attribute(css(selector), "d") else panic("that isn't a curve")
  var names = List<Text>()
  for piece in path.split('M').list()[1..] {
    curves = piece.split('C').list()
    for curve in curves[1..curves.size - 1] {
      y = curve.cut('H').0.trim().cut_last(',').1?.to_int() else panic("a curve has no end")
      names.push(name_of(83 - y / 10))
    }
  }

  names.join(" ")
}

// How many pixels below the top of a lane or a column a note is drawn.
pub fn depth_of(tab: BrowserTab, name: Str) -> F64 {
  tab.bounding_box(css(".voice-bass .track")).height * F64(83 - note(name)) / 45.0
}

// Moves the pointer to a note in a column, where the first is 0 and each has one beat.
pub fn point_to(tab: BrowserTab, at: Int, name: Str) {
  scrolled = tab.bounding_box(css("#scroller")).x - tab.bounding_box(css("#sheet")).x
  tab.point_at(css("#scroller"), middle_of(tab, at) - scrolled, depth_of(tab, name))
}

pub fn middle_of(tab: BrowserTab, at: Int) -> F64 {
  tab.bounding_box(css(".column:first-child")).width * (F64(at) + 0.5)
}

pub fn key_shown(tab: BrowserTab) -> Text {
  tab.texts(css(".key-picker [aria-pressed=true]")).join(" ")
}

pub fn speed_shown(tab: BrowserTab) -> Text { tab.texts(css(".speed b")).join("") }

// Sets a chord's "Length" or "Rest" from its name, where the first chord is 0.
pub fn set_beats(tab: BrowserTab, at: Int, title: Str, beats: Str) {
  tab.click(css(".column:nth-child({at + 1}) .chord"))
  tab.click(css("[role=menuitem]", showing: "{title}:"))
  tab.click(role(:menuitemradio, beats))
}

// What the storage holds for this song, if there's no previous one.
pub fn stored_text(song: Song) -> Text { json.encode(song_code.encode(song)) }

// Saves a song as another tab would. A tab that's asleep doesn't hear of it.
pub fn store_song(tab: BrowserTab, song: Song, is_heard: Bool = true) {
  tab.store(:local, "song", stored_text(song), is_heard: is_heard)
}

pub fn version_saved(tab: BrowserTab) -> Version {
  code = json.decode<Text>(tab.stored(:local, "song") else panic("nothing is saved"))
  Version.decode(code) else panic("what's saved isn't a song")
}

// What the page has saved as the player's own song.
pub fn song_saved(tab: BrowserTab) -> Song { version_saved(tab).own }

pub fn chords_saved(tab: BrowserTab) -> Text { chords_of(song_saved(tab)) }

pub fn both_saved(tab: BrowserTab) -> (Text, Song?) {
  songs = version_saved(tab)
  (chords_of(songs.own), songs.previous)
}

// This is C F G7 C, in a link from before there was rhythm.
pub const old_link = "/#AAAAMDdASAADKTlBSAALKzdBRwAAMDdASA"

pub fn link_from(tab: BrowserTab) -> Text {
  tab.click("Share")
  tab.click("Copy a link")
  link = tab.copied() else panic("nothing was copied")
  "/#{link.cut('#').1 else panic("the link has no song")}"
}

// Plays these chords in someone else's browser, and gives the address that they'd share.
pub fn link_to(chords: Str) -> Text {
  friend = open_tab("/", browser: "friend")
  play(friend, chords)
  link_from(friend)
}

pub fn song_shown(tab: BrowserTab) -> Song {
  song_code.decode(link_from(tab)[2..]) else panic("the link isn't a song")
}

pub const bring_back = "Bring back my previous song"

// What a player can do that bears on saving, for tests that try these in many orders.
pub type Act = open_link | choose_key | press | clear | swap | undo | redo

pub fn carry_out(tab: BrowserTab, act: Act) {
  match act {
    :open_link => tab.visit(address_of("Am E7"))
    :choose_key => tab.click(css(".modes [aria-pressed=false]"))
    :press => tab.press("t")
    :clear => if tab.is_enabled("Clear") { tab.click("Clear") }
    :swap => if tab.is_enabled(bring_back) { tab.click(bring_back) }
    :undo => tab.press("ctrl+z")
    :redo => tab.press("ctrl+shift+z")
  }
}
