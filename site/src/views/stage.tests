import test_tabs { BoundingBox, BrowserTab, css, open_tab, wait }
import ../helpers {
  SilentSpeaker, address_in_rhythm, chords_shown, depth_of, open_device, play, ribbon, set_beats,
  song_saved,
}
import ../music/board { Pad, pad_count }
import ../music/helpers as music_helpers { rhythm_of }
import ../music/keys { Mode }
import ../music/rhythm { Rhythm }
import ../music/song { Song }
import ../music/song_code
import ../sound/speaker { Speaker }

with test_tabs, Speaker = SilentSpeaker {}

// Names the note at which each match is drawn, measured `part` of the way down it.
fn heights(tab: BrowserTab, selector: Str, part: F64 = 0.5) -> Text {
  field = tab.bounding_box(css(".reveal svg"))
  names = tab.bounding_boxes(css(selector)).map(box => {
    semitones_down = (box.y + part * box.height - field.y) / field.height * 45.0
    music_helpers.name_of(83 - semitones_down.round().to_int_clamped(0, 45))
  })

  names.join(" ")
}

test "the beads, knobs, ranges and guides are all level with their notes on the ribbons" {
  tab = open_device("/", is_still: true)
  play(tab, "C F")
  expect heights(tab, ".bead") == "C3 G3 E4 C5 F2 A3 F4 C5"
  expect heights(tab, ".knob") == "F2 A3 F4 C5" and heights(tab, ".tail") == "F2 A3 F4 C5"
  expect heights(tab, ".range", part: 0.0) == "C4 G4 D5 A5"
  expect heights(tab, ".range", part: 1.0) == "E2 C3 G3 C4"
  tab.click("Key of G major")
  expect heights(tab, ".guides .home") == "G2 G3 G4 G5"
}

fn right_of(box: BoundingBox) -> F64 { box.x + box.width }

test "the stage shows the rhythm, and a melody can still be dragged" {
  set_time_limit(180s)
  (width, height) = each((1280, 800), (390, 844), (667, 375))
  tab = open_tab("/")
  tab.set_reduced_motion(true)
  tab.resize(width, height)
  play(tab, "C G C")
  set_beats(tab, 0, "Length", "8")
  set_beats(tab, 1, "Length", "½")
  set_beats(tab, 1, "Rest", "1")

  // G's column has its rest too.
  [long, short, plain] = tab.bounding_boxes(css(".column")) else panic("there are three chords")
  expect (long.width / plain.width - 3.8).abs() < 0.01
  expect (short.width / plain.width - (0.8 + 0.4)).abs() < 0.01
  names = tab.bounding_boxes(css(".chord"))
  expect right_of(names[0]) <= names[1].x and right_of(names[1]) <= names[2].x
  expect right_of(names[1]) <= short.x + 0.8 * plain.width

  // The drawing is as wide as the columns, and each ribbon stops at G's end, and starts again at C.
  expect (tab.bounding_box(css(".reveal svg")).width - 6.0 * plain.width).abs() < 1.0
  expect tab.attribute(css(".score .voice-soprano .thread"), "d")?.contains("460,120 M500,110")
    == true

  column = css(".column:nth-child(2)")
  x = each(0.4, 1.1) * plain.width
  tab.point_at(column, x, depth_of(tab, "B4"))
  tab.pointer_down()
  tab.point_at(column, x, depth_of(tab, "D5"))
  tab.pointer_up()
  expect ribbon(tab, :soprano).starts_with("C5 D5") and tab.texts(css(".drawn")) == ["D"]
  expect rhythm_of(song_saved(tab)) == "8 0.5+1 1"
}

test "the shortest chord has room for a finger, and for any name" {
  set_time_limit(180s)
  var song = Song(), names = Set<Text>()
  for mode in Mode.all {
    for tonic in 0..12 {
      song.music_key = MusicKey { tonic, mode }
      for place in 0..pad_count {
        chord = Pad { music_key: song.music_key, place }.chord()
        if chord.root.name().char_count() > 1
            and chord.quality.suffix.char_count() == 4
            and not names.has(chord.name()) {
          names.add(chord.name())
          expect song.press(place)
          song.set_rhythm(song.steps.size - 1, Rhythm { length: 1 })
        }
      }
    }
  }

  tab = open_tab("/#{song_code.encode(song)}")
  for width in [320, 800, 1099, 1100] {
    tab.resize(width, 800)
    room = tab.bounding_box(css(".column:last-child")).width
    expect tab.bounding_boxes(css(".chord")).all(name => 44.0 <= name.width <= room)
    expect not tab.overflows_horizontally(css(".chord"))
  }
}

test "the pencil draws on after a rest, and its chords have one beat" {
  tab = open_tab(address_in_rhythm("C", "2+3"))
  tab.set_reduced_motion(true)
  column = tab.bounding_box(css(".column")).width / 2.6
  expect tab.bounding_box(css(".tail.voice-bass")).x
    >= right_of(tab.bounding_box(css(".column"))) - 1.0
  tab.hover("Draw more melody")
  tab.pointer_down()
  for at, name in ["A4", "B4"] {
    tab.point_at(css("#scroller"), column * (3.1 + F64(at)), depth_of(tab, name))
  }

  expect chords_shown(tab) == "C F G" and rhythm_of(song_saved(tab)) == "2+3 1 1"
}

test "a new length ends a drag, since the chords shift under it" {
  tab = open_tab(address_in_rhythm("C G", "1 1"))
  tab.hover("Melody note 2")
  tab.pointer_down()
  tab.press_in("Chord 1: C", "enter")
  for key in ["right", "8", "enter"] { tab.press(key) }
  before = song_saved(tab)
  tab.point_at(css("#scroller"), 150.0, depth_of(tab, "E5"))
  expect rhythm_of(before) == "8 1" and song_saved(tab) == before
}

test "the notes of a chord that's wider than the stage stay in view as a phone turns" {
  set_time_limit(120s)
  tab = open_device(address_in_rhythm("C F G7", "4+1 0.5 8+8"), size: (844, 390), is_still: true)
  tab.resize(360, 640)
  wait(100ms)
  frame = tab.bounding_box(css("#scroller"))
  beads = tab.bounding_boxes(css(".column:last-child .bead"))
  expect beads.all(bead => frame.x <= bead.x and right_of(bead) <= right_of(frame))
}
