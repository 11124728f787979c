// Opening a link, what makes a shared song yours, and how the address follows the song.
import test_tabs { BrowserTab, css, open_tab }
import ./helpers {
  Act, SilentSpeaker, address_in_rhythm, address_of, bring_back, carry_out, chords_saved,
  chords_shown, key_shown, link_to, old_link, play, ribbon, set_beats, song_saved, song_shown,
  speed_shown, version_saved,
}
import ./music/helpers as music_helpers { chords_of, in_rhythm, notes_of, rhythm_of, song_of, tune }
import ./music/song { Song }
import ./music/song_code
import ./sound/speaker { Speaker }

with test_tabs, Speaker = SilentSpeaker {}

// A reload has only the address and the storage to go by.
fn song_after_reload(tab: BrowserTab) -> Song {
  song_code.decode(tab.address().cut('#').1 else "") else song_saved(tab)
}

test "listening to a shared song doesn't replace your own" {
  set_time_limit(120s)
  link = link_to("Am E7")
  tab = open_tab("/")
  play(tab, "C F")
  tab.visit(link)
  expect chords_shown(tab) == "Am E7" and chords_shown(open_tab("/")) == "C F"
  tab.click("Undo")
  expect chords_shown(tab) == "C F"
}

test "a broken link says so, and the pads still work" {
  tab = open_tab("/#AAAAMD")
  expect tab.has_text(css(".message"), "That link doesn't hold a song.")
  play(tab, "G")
  expect chords_shown(tab) == "G"
}

test "a link whose melody clashes is refused, and your own song stays" {
  tab = open_tab("/")
  play(tab, "G")

  // Each link has one C chord. The first has C♯5 as its melody, and the second has D5.
  tab.visit("/#AACAMDdASQ")
  expect chords_shown(tab) == "G"
    and tab.has_text(css(".message"), "That link doesn't hold a song.")
  tab.visit("/#AACAMDdASg")
  expect chords_shown(tab) == "C" and ribbon(tab, :soprano) == "D5"
}

test "a new key and speed on a shared song go into a copied link, but aren't in the address or saved" {
  set_time_limit(120s)
  tab = open_tab("/")
  play(tab, "Am Dm")
  tab.visit(old_link)
  tab.click("Key of D major")
  tab.type("Speed", "95")
  expect tab.address() == old_link and key_shown(tab) == "D major" and tab.is_visible("Play F♯m")
  copied = song_shown(tab)
  expect chords_of(copied) == "C F G7 C" and copied.music_key.name() == "D major"
  expect copied.tempo == 95
  tab.reload()
  expect chords_shown(tab) == "C F G7 C" and key_shown(tab) == "C major"
  expect speed_shown(tab) == "60" and chords_saved(tab) == "Am Dm"
}

test "a move that's refused isn't an edit of a shared song" {
  var shared = song_of("C Em")
  expect shared.pin(:bass, 40)
  tab = open_tab("/")
  play(tab, "Am Dm")
  tab.visit("/#{song_code.encode(shared)}")
  tab.click("Lower")
  expect tab.has_text(css(".message"), "Can't go lower")
  expect song_saved(tab) == song_of("Am Dm")
}

test "an old link opens as it sounded, and a new length makes it yours, but a new speed doesn't" {
  set_time_limit(120s)
  tab = open_tab("/")
  play(tab, "Am Dm")
  tab.type("Speed", "90")
  tab.visit(old_link)
  expect song_shown(tab) == in_rhythm("C F G7 C", "1 1 1 2") and speed_shown(tab) == "60"
  tab.type("Speed", "100")
  tab.back()
  expect chords_shown(tab) == "Am Dm" and speed_shown(tab) == "90" and tab.is_disabled(bring_back)
  tab.forward()
  set_beats(tab, 1, "Length", "2")
  expect tab.has_text(css(".message"), "has replaced your own")
  tab.reload()
  expect song_shown(tab) == in_rhythm("C F G7 C", "1 2 1 2") and speed_shown(tab) == "60"
  tab.click(bring_back)
  expect chords_shown(tab) == "Am Dm" and speed_shown(tab) == "90"
}

test "a move is an edit of a shared song, and doesn't move the previous one" {
  set_time_limit(120s)
  tab = open_tab("/")
  play(tab, "Am Dm")
  tab.visit(old_link)
  tab.click("Higher")
  expect tab.has_text(css(".message"), "This song has replaced your own")
  tab.click("Higher")
  tab.reload()
  expect chords_shown(tab) == "D G A7 D" and rhythm_of(song_saved(tab)) == "1 1 1 2"
  tab.click(bring_back)
  expect chords_shown(tab) == "Am Dm"
  expect notes_of(song_saved(tab)) == "A2 A3 E4 C5, D3 A3 F4 D5"
  expect song_saved(tab).music_key.name() == "C major"
}

test "you're told when a shared song replaces your own, if you had one" {
  set_time_limit(120s)
  has_own = each(true, false)
  if has_own { play(open_tab("/"), "C F") }
  tab = open_tab(link_to("Am E7"))
  play(tab, "G")
  expect tab.has_text(css(".message"), "has replaced your own") == has_own
}

test "you're warned when the song that replaces yours differed from it only in rhythm" {
  tab = open_tab("/")
  play(tab, "C F")
  tab.visit(address_in_rhythm("C F", "1 1+1"))
  play(tab, "G")
  expect tab.has_text(css(".message"), "has replaced your own")
}

test "coming back to a shared song by Undo or Redo doesn't replace your own either" {
  tab = open_tab("/")
  play(tab, "C F")
  for chords in ["Am E7", "Dm G"] { tab.visit(address_of(chords)) }

  for button in each("Undo", "Undo Undo Redo").split(' ') { tab.click(button) }
  tab.reload()
  expect chords_shown(tab) == "Am E7" and chords_shown(open_tab("/")) == "C F"
}

test "once a shared song has been changed, each Undo and Redo is saved" {
  set_time_limit(120s)
  tab = open_tab(address_of("Am E7"))
  play(tab, "F G")
  for (button, shown, kept) in [
    ("Undo", "Am E7 F", "Am E7 F"),
    ("Undo", "Am E7", ""),
    ("Redo", "Am E7 F", "Am E7 F"),
    ("Redo", "Am E7 F G", "Am E7 F G"),
  ] {
    tab.click(button)
    other = open_tab("/")
    expect chords_shown(tab) == shown and chords_shown(other) == kept
    other.close()
  }
}

test "a shared song that Undo or Redo returns to has its link in the address, and outlasts a reload" {
  set_time_limit(120s)
  tab = open_tab("/")
  play(tab, "Am Dm")
  tab.visit(old_link)
  first = each("Key of D major", "Speed", "Higher", "Undo")
  if first == "Speed" { tab.type("Speed", "95") } else { tab.click(first) }
  tab.click(if first == "Undo" { "Redo" } else { "Undo" })
  expect tab.address() == old_link
  tab.reload()
  expect chords_shown(tab) == "C F G7 C" and chords_shown(open_tab("/")) == "Am Dm"

  // Neither Undo nor Redo has added a step for Back.
  tab.back()
  expect tab.address() == "/" and chords_shown(tab) == "Am Dm"
}

test "whatever is done to a shared song, undone or redone, a reload would give what's showing" {
  set_time_limit(480s)
  (tab, other) = (open_tab("/"), open_tab("/"))
  for letter in ["q", "r"] { tab.press(letter) }
  actor = each(tab, other)
  for act in Act.all {
    for at, step in [Act.open_link, act, :undo, :undo, :redo, :redo] {
      carry_out(if at == 1 { actor } else { tab }, step)
      song = song_after_reload(tab)
      expect chords_shown(tab) == chords_of(song)
      if not song.steps.is_empty() { expect ribbon(tab, :soprano) == tune(song) }
    }
  }
}

test "Back leaves a shared song, and Forward returns to it" {
  tab = open_tab("/")
  play(tab, "Am Dm")
  tab.visit(address_of("C F G7 C"))
  tab.back()
  expect chords_shown(tab) == "Am Dm"
  tab.forward()
  expect chords_shown(tab) == "C F G7 C"
  tab.back()
  play(tab, "G")
  expect chords_shown(tab) == "Am Dm G" and tab.count(css(".message")) == 0
  expect tab.is_disabled(bring_back)
}

test "Back keeps your edits of a shared song" {
  tab = open_tab("/")
  play(tab, "Am Dm")
  tab.visit(address_of("C F"))
  play(tab, "G")
  tab.back()
  expect chords_shown(tab) == "C F G"
}

test "whatever came before, Back and Forward show the address's song, and save nothing" {
  set_time_limit(240s)
  tab = open_tab("/")
  tab.press("q")
  for address in [address_of("Am"), "/#AAAAMD", address_of("Dm"), address_of("Em")] {
    tab.visit(address)
  }

  acts: List<Act> =
    each([], [:choose_key], [:undo], [:press], [:press, :undo], [:clear, :swap, :undo])
  for is_back in [true, true, true, true, false, false, false, false] {
    for act in acts { carry_out(tab, act) }
    before = version_saved(tab)
    if is_back { tab.back() } else { tab.forward() }
    linked = song_code.decode(tab.address().cut('#').1 else "")
    expect chords_shown(tab) == chords_of(linked else before.own)
    expect version_saved(tab) == before
  }
}
