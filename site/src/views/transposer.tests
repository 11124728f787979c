import codec
import test_tabs { BrowserTab, css, open_tab, wait }
import ../helpers {
  SilentSpeaker, chords_shown, key_shown, open_device, play, point_to, rests, ribbon, song_saved,
  sung,
}
import ../music/helpers as music_helpers { name_of, notes_of }
import ../music/voices { Voice }
import ../sound/speaker { Speaker }

with test_tabs, Speaker = SilentSpeaker {}

// The saved song has these notes, and the ribbons show them.
fn expect_notes(tab: BrowserTab, notes: Str) {
  song = song_saved(tab)
  expect notes_of(song) == notes
  for voice in Voice.all {
    expect ribbon(tab, voice) == song.steps.map(step => name_of(step.voicing.get(voice))).join(" ")
  }
}

test "Higher moves the song and the board, and each move is one Undo" {
  set_time_limit(120s)
  tab = open_tab("/")
  play(tab, "C F G7 C")
  tab.click("Higher")
  expect chords_shown(tab) == "D♭ G♭ A♭7 D♭"
  tab.click("Higher")
  expect key_shown(tab) == "D major" and chords_shown(tab) == "D G A7 D"
  expect_notes(tab, "D3 A3 F#4 D5, G2 B3 G4 D5, A2 A3 G4 C#5, D3 A3 F#4 D5")
  tab.click("Undo")
  expect key_shown(tab) == "D♭ major" and chords_shown(tab) == "D♭ G♭ A♭7 D♭"
  tab.click("Undo")
  expect key_shown(tab) == "C major" and chords_shown(tab) == "C F G7 C"
}

test "Lower sounds the latest chord briefly, and Higher gives the song back" {
  set_time_limit(120s)
  tab = open_tab("/")
  play(tab, "C G Am")
  wait(2s)
  tab.click("Lower")
  expect key_shown(tab) == "B major" and chords_shown(tab) == "B F♯ G♯m"
  expect_notes(tab, "B2 F#3 Eb4 B4, F#2 F#3 C#4 Bb4, G#2 Eb3 B3 G#4")
  expect sung()[3..] == ["G#2 Eb3 B3 G#4"] and rests() == 1
  wait(1s)
  expect rests() == 2 and tab.count(css(".sounding")) == 0
  tab.click("Higher")
  expect key_shown(tab) == "C major" and chords_shown(tab) == "C G Am"
  expect_notes(tab, "C3 G3 E4 C5, G2 G3 D4 B4, A2 E3 C4 A4")
}

test "pins and melody notes move too, and the board goes on from the moved pin" {
  set_time_limit(120s)
  tab = open_tab("/")
  tab.set_reduced_motion(true)
  play(tab, "C")
  tab.click("Pin the bass")
  play(tab, "F")
  point_to(tab, 0, "C5")
  tab.pointer_down()
  point_to(tab, 0, "D5")
  tab.pointer_up()
  for _ in 0..2 { tab.click("Higher") }
  expect chords_shown(tab) == "D G"
  expect_notes(tab, "D3 A3 F#4 E5, D3 B3 G4 D5")
  expect tab.texts(css(".bead.pinned")) == ["D", "D"] and tab.texts(css(".drawn")) == ["E"]
  expect tab.texts(css(".pad:nth-child(-n + 7)[aria-disabled=false] .name")) == ["D", "G", "Bm"]
  play(tab, "Bm")
  expect ribbon(tab, :bass) == "D3 D3 D3"
}

test "a song that changes key moves as a whole, and a new key still changes only the board" {
  set_time_limit(120s)
  tab = open_tab("/")
  play(tab, "C G")
  for button in ["Key of A major", "minor"] { tab.click(button) }
  play(tab, "Am E7")
  for _ in 0..2 { tab.click("Higher") }
  for home in ["B", "E"] {
    if home == "E" { tab.click("Key of E minor") }
    expect key_shown(tab) == "{home} minor" and chords_shown(tab) == "D A Bm F♯7"
    expect_notes(tab, "D3 A3 F#4 D5, A2 A3 E4 C#5, B2 F#3 D4 B4, Bb2 F#3 E4 C#5")
  }
}

test "a move that's refused says why, and is neither heard nor a step for Undo" {
  set_time_limit(120s)
  tab = open_tab("/")
  play(tab, "C F")
  tab.click("Pin the bass")
  for _ in 0..2 { tab.click("Lower") }
  expect tab.texts(css(".message"))
    == ["Can't go lower: the pinned bass is at its limit in chord 2 (E)."]
  expect chords_shown(tab) == "B E" and sung().size == 3
  tab.click("Undo")
  expect chords_shown(tab) == "C F"
  for _ in 0..10 { tab.click("Higher") }
  expect tab.texts(css(".message"))
    == ["Can't go higher: the soprano is at its limit in chord 1 (A)."]
  expect ribbon(tab, :soprano) == "A5 A5" and key_shown(tab) == "A major"
}

test "a chord whose pins leave the others no room is named too" {
  // It's G on B3 G4 B4 D5, with the bass and the alto pinned.
  tab = open_tab("/#{codec.base64_url([0, 0, 4, 128 + 59, 67, 128 + 71, 74])}")
  tab.click("Higher")
  expect tab.texts(css(".message")) == ["Can't go higher: the voices have no room in chord 1 (G)."]
}

test "each semitone is one press by finger, mouse or keyboard, with the stage in view" {
  set_time_limit(240s)
  (width, height) = each((1280, 800), (390, 844), (667, 375), (360, 640))
  means = each("finger", "mouse", "keyboard")
  tab = open_device("/", size: (width, height), has_touch: means == "finger", is_still: true)
  expect tab.is_disabled("Higher") and tab.is_disabled("Lower")
  play(tab, "C G Am")
  stage = tab.bounding_box(css(".stage"))
  for chords in ["D♭ A♭ B♭m", "D A Bm", "E♭ B♭ Cm"] {
    match means {
      "finger" => tab.tap("Higher")
      "mouse" => tab.click("Higher")
      else => if chords.starts_with("D♭") {
        tab.press_in("Higher", "enter")
      } else {
        tab.press("space")
      }
    }

    expect chords_shown(tab) == chords and tab.bounding_box(css(".stage")) == stage
  }

  page = tab.bounding_box(css("main"))
  expect page.y == 0.0
    and page.height <= F64(height)
    and not tab.overflows_horizontally(css("html"))
  others = tab.bounding_boxes(css("header, .stage, .key-picker > *, .hint, .board"))
  for box in tab.bounding_boxes(css(".transposer button")) {
    expect others.filter(other => other.overlaps(box)) == []
    if means == "finger" { expect box.width >= 44.0 and box.height >= 44.0 }
  }
}

test "the bass line survives four semitones down, and four back up" {
  set_time_limit(120s)
  tab = open_tab("/")
  play(tab, "C G Am F")
  for _ in 0..4 { tab.click("Lower") }
  expect chords_shown(tab) == "A♭ E♭ Fm D♭"
  expect_notes(tab, "G#2 Eb3 C4 G#4, Eb3 G3 Bb3 G4, F2 C3 G#3 F4, C#3 F3 G#3 F4")
  for _ in 0..4 { tab.click("Higher") }
  expect chords_shown(tab) == "C G Am F"
  expect_notes(tab, "C3 G3 E4 C5, G3 B3 D4 B4, A2 E3 C4 A4, F3 A3 C4 A4")
}
