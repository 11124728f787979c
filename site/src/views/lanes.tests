import test_tabs { BrowserTab, css, open_tab }
import ../helpers { SilentSpeaker, chords_shown, depth_of, play, ribbon, sung }
import ../sound/speaker { Speaker }

with test_tabs, Speaker = SilentSpeaker {}

fn open_pads(tab: BrowserTab) -> Text {
  tab.texts(css(".pad:not([aria-disabled=true]) .name")).join(" ")
}

test "a pinned voice holds its note, and the pads that can't have it are dimmed and say why" {
  tab = open_tab("/")
  expect tab.is_disabled("Pin the alto")
  play(tab, "C")
  tab.click("Pin the alto")
  expect open_pads(tab) == "C Em Am Cmaj7 Em7 Fmaj7 Am7 E7"
  expect tab.texts(css(".mood"))[..3] == ["home", "has no E", "wistful"]

  play(tab, "Fmaj7 E7 Am")
  expect ribbon(tab, :alto) == "E4 E4 E4 E4"
  expect tab.texts(css(".bead.pinned")) == ["E", "E", "E", "E"]

  tab.click("Pin the alto")
  expect tab.count(css(".pad[aria-disabled=true]")) == 0
  play(tab, "G")
  expect chords_shown(tab) == "C Fmaj7 E7 Am G"
}

test "a dimmed pad does nothing, by pointer or by key" {
  tab = open_tab("/")
  play(tab, "C")
  tab.click("Pin the alto")
  tab.hover("Play Dm")
  tab.pointer_down()
  tab.pointer_up()
  tab.press("w")
  expect chords_shown(tab) == "C" and sung().size == 1
}

test "a pad that has every pinned note is still dimmed if the free voices can't complete it" {
  tab = open_tab("/")
  play(tab, "C")
  tab.click("Pin the bass")
  tab.click("Pin the soprano")
  expect open_pads(tab) == "C F Am Cmaj7 Dm7 Am7 Csus2 D7 Fm Gsus4 A♭"
  expect tab.has_text("Play Fmaj7", "no room")
}

test "a pin outlasts a change of key" {
  tab = open_tab("/")
  play(tab, "C")
  tab.click("Pin the soprano")
  tab.click("Key of E major")
  expect open_pads(tab) == "G♯7 Am C"
  play(tab, "G♯7")
  expect ribbon(tab, :soprano) == "C5 C5"
}

test "dragging along a lane pins its voice there, until the pointer lifts" {
  tab = open_tab("/")
  play(tab, "C")
  track = css(".voice-soprano .track")
  tab.point_at(track, 20.0, depth_of(tab, "C5"))
  tab.pointer_down()
  tab.point_at(track, -200.0, depth_of(tab, "C3"))
  tab.pointer_up()
  tab.point_at(track, 20.0, depth_of(tab, "G5"))
  expect sung().last() == "C3 E3 G3 C4"
  expect tab.texts(css(".knob")) == ["C", "E", "G", "C"]
  expect tab.attribute("Pin the soprano", "aria-pressed") == "true"
}

test "two fingers can drag two voices at once, but not past each other" {
  tab = open_tab("/")
  play(tab, "C")
  (tenor, alto) = (css(".voice-tenor .track"), css(".voice-alto .track"))
  tab.finger_down(tenor, 20.0, depth_of(tab, "G3"))
  tab.finger_down(alto, 20.0, depth_of(tab, "E4"), finger: 2)
  tab.finger_move(tenor, 20.0, depth_of(tab, "G4"))
  tab.finger_move(alto, 20.0, depth_of(tab, "G3"), finger: 2)
  expect ribbon(tab, :tenor) == "C4" and ribbon(tab, :alto) == "E4"
}

test "the arrow keys move a voice through the chord's notes, and stop at the end of its range" {
  tab = open_tab("/")
  play(tab, "C")
  tab.press_in("Bass's note", "down")
  expect tab.attribute("Bass's note", "aria-valuetext") == "G2"
  tab.press("down")
  tab.press("down")
  expect ribbon(tab, :bass) == "E2"
}

test "a press on the edge of a knob pins its voice where it stands" {
  tab = open_tab("/")
  tab.resize(844, 390)
  play(tab, "C")
  tab.point_at("Alto's note", 16.0, 3.0)
  tab.pointer_down()
  tab.pointer_up()
  expect tab.texts(css(".bead.pinned")) == ["E"]
}

test "Undo in the middle of a knob's drag ends it, so that Redo still has what was undone" {
  tab = open_tab("/")
  play(tab, "C F")
  track = css(".voice-soprano .track")
  tab.point_at(track, 20.0, depth_of(tab, "F5"))
  tab.pointer_down()
  for _ in 0..2 { tab.press("ctrl+z") }
  tab.point_at(track, 21.0, depth_of(tab, "F5"))
  tab.pointer_up()
  expect ribbon(tab, :soprano) == "C5"
  tab.click("Redo")
  expect chords_shown(tab) == "C F"
}
