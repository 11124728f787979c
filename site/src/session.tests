import test_tabs { css, open_tab, role, wait }
import ./helpers {
  SilentSpeaker, address_of, chords_shown, depth_of, key_shown, open_device, play, point_to, rests,
  ribbon, store_song, sung,
}
import ./music/helpers as music_helpers
import ./music/song_code
import ./sound/speaker { Speaker }

with test_tabs, Speaker = SilentSpeaker {}

test "Clear silences and empties the song, pins and all, and Undo brings it back" {
  tab = open_tab("/")
  expect tab.is_disabled("Undo") and tab.is_disabled("Redo") and tab.is_disabled("Clear")
  play(tab, "C F")
  tab.click("Pin the bass")
  tab.click("Clear")
  expect tab.count(css(".column, .pad[aria-disabled=true]")) == 0 and rests() == 1
  tab.click("Undo")
  expect chords_shown(tab) == "C F" and tab.texts(css(".bead.pinned")) == ["F"]
  tab.click("Undo")
  tab.click("Undo")
  expect chords_shown(tab) == "C"
  tab.click("Redo")
  expect chords_shown(tab) == "C F"
}

test "one Undo takes back one whole stroke of melody" {
  tab = open_tab("/")
  play(tab, "C G")
  for (first, second) in [("E5", "D5"), ("G5", "A5")] {
    point_to(tab, 0, first)
    tab.pointer_down()
    point_to(tab, 1, second)
    tab.pointer_up()
  }

  expect ribbon(tab, :soprano) == "G5 A5"
  tab.click("Undo")
  expect ribbon(tab, :soprano) == "E5 D5"
  tab.click("Undo")
  expect ribbon(tab, :soprano) == "C5 B4"
}

test "one Undo takes back one whole drag of a pin" {
  tab = open_tab("/")
  play(tab, "C")
  track = css(".voice-soprano .track")
  for (from, to) in [("E5", "G5"), ("G4", "E4")] {
    tab.point_at(track, 20.0, depth_of(tab, from))
    tab.pointer_down()
    tab.point_at(track, 20.0, depth_of(tab, to))
    tab.pointer_up()
  }

  tab.click("Undo")
  expect ribbon(tab, :soprano) == "G5"
}

test "a knob's drag goes on through a resize, and is still one Undo" {
  tab = open_device("/", size: (1280, 800), is_still: true)
  play(tab, "C")
  track = css(".voice-soprano .track")
  tab.hover("Soprano's note")
  tab.pointer_down()
  tab.point_at(track, 20.0, depth_of(tab, "E5"))
  expect ribbon(tab, :soprano) == "E5"
  tab.resize(1400, 800)
  tab.point_at(track, 20.0, depth_of(tab, "G5"))
  tab.pointer_up()
  expect ribbon(tab, :soprano) == "G5" and tab.texts(css(".bead.pinned")) == ["G"]
  tab.click("Undo")
  expect ribbon(tab, :soprano) == "C5" and tab.count(css(".bead.pinned")) == 0
}

test "a resize ends a drag of the melody" {
  tab = open_device("/", size: (1280, 800), is_still: true)
  play(tab, "C")
  point_to(tab, 0, "C5")
  tab.pointer_down()
  point_to(tab, 0, "E5")
  tab.resize(1400, 800)
  point_to(tab, 0, "G5")
  tab.pointer_up()
  expect ribbon(tab, :soprano) == "E5" and tab.texts(css(".drawn")) == ["E"]
}

test "a drag goes on through a new key, and its two parts are an Undo each" {
  tab = open_device("/", size: (1280, 800), is_still: true)
  play(tab, "C G")
  point_to(tab, 0, "C5")
  tab.pointer_down()
  point_to(tab, 0, "E5")
  tab.press_in("minor", "enter")
  point_to(tab, 0, "G5")
  tab.pointer_up()
  expect ribbon(tab, :soprano).starts_with("G5") and tab.texts(css(".drawn")) == ["G"]
  for mode in ["minor", "major"] {
    tab.click("Undo")
    expect ribbon(tab, :soprano).starts_with("E5") and tab.texts(css(".drawn")) == ["E"]
    expect key_shown(tab) == "C {mode}"
  }

  tab.click("Undo")
  expect chords_shown(tab) == "C G" and tab.count(css(".drawn")) == 0
}

test "Undo goes back exactly 200 steps" {
  set_time_limit(240s)
  tab = open_tab("/")
  play(tab, "C")
  for _ in 0..205 { tab.click(css(".modes [aria-pressed=false]")) }
  for _ in 0..200 { tab.click("Undo") }
  expect tab.is_disabled("Undo") and chords_shown(tab) == "C" and key_shown(tab) == "C minor"
}

test "a chord's menu unpins it, erases its melody note, and removes it" {
  tab = open_tab("/")
  play(tab, "C")
  tab.click("Pin the bass")
  play(tab, "F Am")
  tab.press_in("Melody note 1", "up")

  tab.click("Chord 1: C")
  tab.click("Unpin the bass here")
  expect tab.count(css(".bead.pinned")) == 2
  tab.click("Chord 1: C")
  tab.click("Erase the melody note")
  expect ribbon(tab, :soprano).starts_with("C5")
  tab.click("Chord 1: C")
  expect tab.texts(role(:menuitem)) == ["Length: 1 beat", "Rest: none", "Remove this chord"]
  tab.click("Remove this chord")
  expect chords_shown(tab) == "F Am" and ribbon(tab, :bass) == "C3 C3"
}

test "pads that are typed in the middle of a drag are kept, and can be drawn on" {
  tab = open_tab("/")
  play(tab, "C")
  tab.hover("Draw more melody")
  tab.pointer_down()
  point_to(tab, 1, "A4")
  tab.press("q")
  tab.press("r")
  for name in ["A4", "G4"] { point_to(tab, 3, name) }
  expect chords_shown(tab) == "C F C F" and ribbon(tab, :soprano) == "C5 A4 A4 G4"
}

test "no drag goes on once its song has been pulled from under it" {
  set_time_limit(120s)
  tab = open_tab("/")
  tab.set_reduced_motion(true)
  play(tab, "C F")
  tab.hover(each("Melody note 1", "Draw more melody", "Soprano's note"))
  tab.pointer_down()
  match each("undo", "move", "link", "another tab") {
    "undo" => tab.press("ctrl+z")
    "move" => tab.press_in("Higher", "enter")
    "link" => tab.visit(address_of("Am E7"))
    else => store_song(tab, music_helpers.song_of("Am E7"))
  }

  before = (ribbon(tab, :soprano), tab.stored(:local, "song"))
  point_to(tab, 0, "E4")
  expect (ribbon(tab, :soprano), tab.stored(:local, "song")) == before
}

test "the page draws, dims and plays back just what a song with pins and a melody holds" {
  voice = each(Voice.bass, Voice.tenor, Voice.alto, Voice.soprano)
  shared = music_helpers.played([
    :drag(from: 20, to: 80, note: 81),
    :choose(MusicKey { tonic: 3, mode: :minor }),
    :press(20),
    :pin(voice, 0),
  ])
  tab = open_tab("/#{song_code.encode(shared)}")
  for part in Voice.all {
    notes = shared.steps.map(step => music_helpers.name_of(step.voicing.get(part)))
    expect ribbon(tab, part) == notes.join(" ")
  }

  for place in 0..pad_count {
    expect tab.attribute(css(".pad:nth-child({place + 1})"), "aria-disabled")
      == "{shared.preview(place) is none}"
  }

  tab.click("Play")
  wait(1s * shared.steps.size - 500ms)
  expect sung() == shared.steps.map(step => music_helpers.spelled(step.voicing))
}
