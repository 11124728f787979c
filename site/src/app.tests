import test_tabs { css, open_tab }
import ./helpers { chords_shown, notes_along, open_device, play, point_to, ribbon, song_saved }
import ./music/helpers as music_helpers
import ./music/song_code

with test_tabs

test "the board follows the key" {
  tab = open_tab("/")
  expect tab.count(css(".pad")) == 21
  expect tab.texts(css(".pad .name"))[..7].join(" ") == "C Dm Em F G Am Bdim"
  tab.click("Key of D major")
  expect tab.texts(css(".pad .name"))[..7].join(" ") == "D Em F♯m G A Bm C♯dim"
  tab.click("minor")
  expect tab.texts(css(".pad .name"))[..7].join(" ") == "Dm Edim F Gm Am B♭ C"
  expect tab.texts(css(".key-picker [aria-pressed=true]")) == ["D", "minor"]
}

test "each press adds a chord, and the ribbons and beads show each voice's path" {
  tab = open_tab("/")
  play(tab, "C F G7 C")
  expect chords_shown(tab) == "C F G7 C"
  expect ribbon(tab, :soprano) == "C5 C5 B4 C5"
  expect ribbon(tab, :alto) == "E4 F4 F4 E4"
  expect ribbon(tab, :tenor) == "G3 A3 G3 G3"
  expect ribbon(tab, :bass) == "C3 F2 G2 C3"
  expect tab.texts(css(".column .voice-alto")) == ["E", "F", "F", "E"]
}

test "the README's first song goes as it says" {
  set_time_limit(120s)
  tab = open_device("/", is_still: true)
  play(tab, "C F G7 C")
  expect music_helpers.notes_of(song_saved(tab))
    == "C3 G3 E4 C5, F2 A3 F4 C5, G2 G3 F4 B4, C3 G3 E4 C5"
  tab.click("Pin the alto")
  expect tab.texts(css(".hint")) == ["Pinned: alto on E. 8 pads fit. Unpin to get the rest back."]
  expect tab.count(css(".pad[aria-disabled=true] .mood", text: "has no E")) == 21 - 8
  play(tab, "Am")
  expect music_helpers.notes_of(song_saved(tab)).ends_with(", A2 A3 E4 C5")
  point_to(tab, 0, "C5")
  tab.pointer_down()
  point_to(tab, 0, "D5")
  tab.pointer_up()
  expect ribbon(tab, :soprano) == "D5 C5 B4 C5 C5"
  tab.click("Play")
  expect tab.is_visible("Stop")
}

test "a bead spells its note as its own chord does" {
  tab = open_tab("/")
  play(tab, "E7 Fm")
  expect tab.texts(css(".column:nth-child(1) .bead")).has("G♯")
  expect tab.texts(css(".column:nth-child(2) .bead")).has("A♭")
}

test "an example plays at once, in the chosen key" {
  tab = open_tab("/")
  tab.click("Key of D major")
  tab.click("A pinned bass")
  expect chords_shown(tab) == "D G Gm Dmaj7 Em7 B♭ Asus4 D" and tab.is_visible("Stop")
  expect tab.texts(css(".voice-bass.bead.pinned")).join("") == "DDDDDDDD"
}

test "the hint moves on as the player does, and counts the pads that fit the pins" {
  tab = open_tab("/")
  expect tab.has_text(css(".hint"), "top row")
  play(tab, "C F G7 C")
  expect tab.has_text(css(".hint"), "Drag the gold ribbon")
  tab.click("Pin the alto")
  tab.click("Pin the tenor")
  expect tab.texts(css(".hint"))
    == ["Pinned: tenor on G, alto on E. 5 pads fit. Unpin to get the rest back."]
}

test "a pad shows where it would send the voices, and so does the stage while it's hovered" {
  tab = open_tab("/")
  play(tab, "C")
  tab.hover("Play F")
  expect notes_along(tab, ".sketch .voice-tenor") == "G3 A3"
  expect notes_along(tab, ".sketch .voice-bass") == "C3 F2"

  // The soprano stays level, and the tenor rises by two semitones.
  expect tab.attribute(css("[aria-label='Play F'] .voice-soprano"), "d") == "M2,6 C24,6 24,6 46,6"
  expect tab.attribute(css("[aria-label='Play F'] .voice-tenor"), "d") == "M2,24 C24,24 24,20 46,20"
  tab.hover("Clear")
  expect tab.count(css(".sketch")) == 0
}

test "the stage, the hint and every pad fit on a phone, either way up" {
  set_time_limit(120s)
  (short, long) = each((360, 640), (375, 667), (360, 700), (360, 780), (390, 844))
  (width, height) = each((short, long), (long, short))
  tab = open_device("/", size: (width, height), has_touch: true)
  tab.tap("Play Bm7♭5")
  corner = tab.bounding_box("Play B♭")
  expect chords_shown(tab) == "Bm7♭5" and not tab.overflows_horizontally(css("html"))
  expect corner.x + corner.width <= F64(width) and corner.y + corner.height <= F64(height)
  expect tab.bounding_box(css(".hint")).width >= 200.0
}

test "a narrow window chooses its key from a list" {
  tab = open_tab("/")
  tab.resize(390, 760)
  tab.type("Home note", "E♭")
  expect tab.is_visible("Play B♭sus4")
}

test "nothing that's pressed at random breaks the page" {
  set_time_limit(120s)
  tab = open_tab("/")
  tab.run_random_steps(60)
}

test "a full song says so, and can still be drawn on and added to" {
  set_time_limit(120s)
  full = music_helpers.song_of("C Am Dm7 G7 ".repeat(32).trim())
  tab = open_device("/#{song_code.encode(full)}", is_still: true)
  expect tab.has_text(css(".hint"), "The song is full")
  tab.press_in(css(".column:nth-child(127) .grip"), "up")
  expect tab.count(css(".column:nth-child(127) .drawn")) == 1
  tab.press("r")
  expect tab.count(css(".column:nth-child(126) .drawn")) == 1

  // A column that's far out of view shows no text, so the oldest is read by its label.
  expect tab.attribute(css(".column:first-child .chord"), "aria-label") == "Chord 1: Am"
  expect tab.count(css(".column")) == 128 and chords_shown(tab).ends_with("C Am Dm7 G7 F")
}
