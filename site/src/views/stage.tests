import test_tabs { BrowserTab, css, open_blank_tab }
import ../helpers { SilentSpeaker, play }
import ../music/helpers as music_helpers
import ../sound/speaker { Speaker }

with test_tabs, Speaker = SilentSpeaker {}

// Names the note at which each match is drawn, measured `part` of the way down it.
fn heights(tab: BrowserTab, selector: Str, part: F64 = 0.5) -> Text {
  field = tab.bounding_box(css(".reveal svg"))
  names = tab.bounding_boxes(css(selector)).map(box => {
    semitones_down = (box.y + part * box.height - field.y) / field.height * 45.0
    music_helpers.name_of(83 - semitones_down.round().to_int_clamped(0, 45))
  })

  names.join(" ")
}

test "the beads, knobs, ranges and guides are all level with their notes on the ribbons" {
  tab = open_blank_tab()
  tab.set_reduced_motion(true)
  tab.visit("/")
  play(tab, "C F")
  expect heights(tab, ".bead") == "C3 G3 E4 C5 F2 A3 F4 C5"
  expect heights(tab, ".knob") == "F2 A3 F4 C5" and heights(tab, ".tail") == "F2 A3 F4 C5"
  expect heights(tab, ".range", part: 0.0) == "C4 G4 D5 A5"
  expect heights(tab, ".range", part: 1.0) == "E2 C3 G3 C4"
  tab.click("Key of G major")
  expect heights(tab, ".guides .home") == "G2 G3 G4 G5"
}
