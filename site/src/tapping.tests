import test_tabs { BoundingBox, BrowserTab, css, open_tab, wait }
import ./helpers {
  SilentSpeaker, address_in_rhythm, address_of, chords_shown, open_device, play, rests, set_beats,
  song_saved, speed_shown, store_song, sung,
}
import ./music/helpers as music_helpers { in_rhythm, rhythm_of, song_of }

with test_tabs, Speaker = SilentSpeaker {}

fn open_song(chords: Str, beats: Str) -> BrowserTab {
  open_device("/", is_still: true, saved: in_rhythm(chords, beats))
}

// Begins the tapping, and presses each button at its time, in milliseconds.
fn tap_out(tab: BrowserTab, presses: [(Int, Str)]) {
  tab.click("Tap the rhythm")
  wait(300ms)
  var now = 0
  for (time, button) in presses {
    wait(1ms * (time - now))
    now = time
    tab.click(button)
  }
}

fn clicks() -> Int { Speaker.click.calls.size }

test "taps and rests set the rhythm, and one Undo takes it all back" {
  set_time_limit(120s)
  tab = open_tab("/")
  expect tab.is_disabled("Tap the rhythm")
  play(tab, "C G Am F")
  tab.type("Speed", "120")
  tap_out(tab, [
    (0, "Tap"), (700, "Tap"), (1050, "Tap"), (2100, "Tap"), (3050, "Rest"), (3950, "Tap"),
  ])
  expect rhythm_of(song_saved(tab)) == "1.5 0.5 2 2+2"
  wait(2100ms)
  expect tab.count(css(".tapper")) == 0
  expect sung()[4..] == sung()[..4] and song_saved(tab).steps == song_of("C G Am F").steps
  tab.click("Undo")
  expect rhythm_of(song_saved(tab)) == "1 1 1 1" and speed_shown(tab) == "120"
  tab.type("Speed", "60")
  tap_out(tab, [(0, "Tap"), (1800, "Tap"), (4200, "Tap"), (5800, "Tap"), (8200, "Tap")])
  expect rhythm_of(song_saved(tab)) == "2 2 2 2" and tab.count(css(".sounding")) == 0
}

test "Done keeps the rhythm of the chords that weren't finished, and a pad abandons the taps" {
  set_time_limit(120s)
  tab = open_tab("/")
  tab.set_reduced_motion(true)
  play(tab, "C G Am F")
  set_beats(tab, 2, "Length", "3")
  set_beats(tab, 2, "Rest", "1")
  tap_out(tab, [(0, "Tap"), (100, "Tap"), (12000, "Tap"), (13000, "Done")])
  expect rhythm_of(song_saved(tab)) == "0.5 8 3+1 1"
  tab.click("Undo")
  tap_out(tab, [(0, "Tap"), (100, "Tap"), (12000, "Tap"), (13000, "Play Em")])
  expect song_saved(tab) == in_rhythm("C G Am F Em", "1 1 3+1 1 1")
  expect tab.count(css(".tapper")) == 0 and tab.texts(css(".sounding .chord")) == ["Em"]
}

test "tapping stops the playback, and gives a click that the first tap restarts" {
  set_time_limit(120s)
  tab = open_song("C F", "1 1")
  tab.click("Play")
  tab.click("Tap the rhythm")
  expect tab.is_visible("Play") and rests() == 1 and clicks() == 1
  wait(1400ms)
  tab.click("Rest")
  expect clicks() == 2 and sung().size == 1
  tab.click("Tap")
  wait(950ms)
  expect clicks() == 3 and tab.texts(css(".sounding .chord")) == ["C"]
  wait(100ms)
  expect clicks() == 4
  tab.click("Rest")
  expect rests() == 2 and tab.count(css(".sounding")) == 0
  tab.click("Done")
  wait(2s)
  expect clicks() == 4 and tab.is_disabled("Undo")
}

test "Space taps once for each press, wherever the focus is" {
  set_time_limit(120s)
  tab = open_song("C F", "1 1")
  tab.press_in("Tap the rhythm", "space")
  expect tab.is_focused("Tap") and sung().is_empty()
  tab.focus(each("Tap", "Rest", "Done", "Melody note 2"))
  for time in [2s, 500ms] {
    tab.key_down("space")
    tab.key_repeat("space")
    wait(time)
    tab.key_up("space")
  }

  tab.press("space")
  expect rhythm_of(song_saved(tab)) == "2 0.5" and sung().size == 2
}

test "Enter works Tap and Rest too, and holding it taps only once" {
  set_time_limit(120s)
  tab = open_song("C", "1")
  tab.click("Tap the rhythm")
  tab.key_down("enter")
  tab.key_repeat("enter")
  tab.key_up("enter")
  for button in ["Rest", "Tap"] {
    wait(500ms)
    tab.press_in(button, "enter")
  }

  expect rhythm_of(song_saved(tab)) == "0.5+0.5"
}

type Upset = key | speed | pin | length | melody | play | undo | clear | link | other_tab

test "whatever changes the song or would stop the playback abandons the tapping" {
  set_time_limit(240s)
  tab = open_song("C F G7", "1 1 1")
  for upset in Upset.all {
    // Two taps mustn't finish the song, even after Clear.
    for _ in 0..2 { tab.press("q") }
    tap_out(tab, [(0, "Tap"), (100, "Tap")])
    match upset {
      :key => tab.click("minor")
      :speed => tab.type("Speed", "90")
      :pin => tab.click("Pin the bass")
      :length => set_beats(tab, 1, "Length", "2")
      :melody => tab.press_in("Melody note 1", "enter")
      :play => tab.click("Play")
      :undo => tab.click("Undo")
      :clear => tab.click("Clear")
      :link => tab.visit(address_of("Am E7"))
      :other_tab => store_song(tab, song_of("Dm"))
    }

    before = clicks()
    wait(1s)
    expect tab.count(css(".tapper")) == 0 and clicks() == before
    expect song_saved(tab).rhythms.all(rhythm => rhythm.length >= 2)
    expect tab.count(css(".sounding")) == (if upset == :play { 1 } else { 0 })
  }
}

test "a dimmed pad, Share and Help leave the tapping alone" {
  set_time_limit(120s)
  tab = open_device("/", is_still: true)
  play(tab, "C F")
  tab.click("Pin the soprano")
  tap_out(tab, [(0, "Tap")])
  expect tab.attribute("Play G", "aria-disabled") == "true"
  tab.hover("Play G")
  tab.pointer_down()
  tab.pointer_up()
  for button in ["Share", "Copy a link", "Help", "Close"] { tab.click(button) }
  for pause in [3s, 2s] {
    wait(pause)
    tab.click("Tap")
  }

  expect chords_shown(tab) == "C F" and rhythm_of(song_saved(tab)) == "3 2"
}

test "a shared song becomes yours only when the tapping finishes" {
  set_time_limit(120s)
  tab = open_song("Am Dm", "1 1")
  tab.visit(address_of("C F"))
  tap_out(tab, [(0, "Tap"), (500, "Tap")])
  expect song_saved(tab) == song_of("Am Dm")
  tab.click("Done")
  expect song_saved(tab) == in_rhythm("C F", "0.5 1")
  expect tab.has_text(css(".message"), "has replaced your own")
}

test "the buttons, the pads and the sounding chord are all in view, and the stage stays put" {
  set_time_limit(240s)
  (width, height) = each((1280, 800), (390, 844), (667, 375), (360, 640), (640, 360))
  address = address_in_rhythm("C G C", "8 0.5+1 1")
  tab = open_device(address, size: (width, height), has_touch: true, is_still: true)
  stage = tab.bounding_box(css(".stage"))
  tab.tap("Tap the rhythm")
  expect tab.bounding_box(css(".stage")) == stage and tab.bounding_box("Tap").height >= 70.0
  for box in tab.bounding_boxes(css(".tapper button, .pad")) {
    expect not box.overlaps(stage) and box.height >= 30.0 and box.width >= 40.0
    expect box.x + box.width <= F64(width) and box.y + box.height <= F64(height)
  }

  frame = tab.bounding_box(css("#scroller"))
  expect frame.overlaps(tab.bounding_box("Chord 1: C"))
  for _ in 0..3 {
    tab.tap("Tap")
    wait(500ms)
    beads = tab.bounding_boxes(css(".sounding .bead"))
    expect beads.all(bead => frame.x <= bead.x and bead.x + bead.width <= frame.x + frame.width)
  }

  // The pads come back under the finger, which mustn't press one as it lifts.
  tab.finger_down("Tap", 20.0, 20.0)
  wait(2100ms)
  tab.finger_up()
  expect chords_shown(tab) == "C G C" and rhythm_of(song_saved(tab)) == "0.5 0.5 0.5"
}

test "a move abandons the tapping, and is one Undo" {
  set_time_limit(120s)
  tab = open_song("C G Am", "1 1 1")
  tap_out(tab, [(0, "Tap"), (2000, "Tap"), (2100, "Higher")])
  expect tab.count(css(".tapper")) == 0 and chords_shown(tab) == "D♭ A♭ B♭m"
  expect rhythm_of(song_saved(tab)) == "1 1 1" and tab.texts(css(".sounding .chord")) == ["B♭m"]
  before = clicks()
  wait(2s)
  expect clicks() == before and tab.count(css(".sounding")) == 0
  tab.click("Undo")
  expect song_saved(tab) == song_of("C G Am")
}

test "a move that's refused leaves the tapping alone" {
  set_time_limit(120s)
  tab = open_song("C F", "1 1")
  for button in ["Pin the bass", "Lower"] { tab.click(button) }
  tap_out(tab, [(0, "Tap"), (1000, "Lower"), (2000, "Tap"), (2500, "Tap")])
  expect chords_shown(tab) == "B E" and rhythm_of(song_saved(tab)) == "2 0.5"
}

fn begin_by_touch(width: Int, height: Int) -> BrowserTab {
  tab = open_device("/", size: (width, height), has_touch: true)
  play(tab, "C G")
  tab.tap("Tap the rhythm")
  tab
}

// Touches whatever is now in the middle of this box.
fn touch(tab: BrowserTab, box: BoundingBox) {
  tab.finger_down(css("main"), box.x + box.width / 2.0, box.y + box.height / 2.0)
  tab.finger_up()
}

test "one tap too many adds no chord, and the pads are back two seconds after the last that counts" {
  set_time_limit(120s)
  tab = begin_by_touch(390, 844)
  spot = tab.bounding_box("Tap")
  for pause in [2s, 1s, 1s, 500ms, 0s] {
    touch(tab, spot)
    wait(pause)
  }

  expect chords_shown(tab) == "C G" and rhythm_of(song_saved(tab)) == "2 1"
  wait(300ms)
  expect tab.count(css(".tapper")) == 1
  wait(300ms)
  expect tab.count(css(".tapper, .cramped")) == 0
  tab.tap("Play Em")
  expect chords_shown(tab) == "C G Em"
  for _ in 0..2 { tab.tap("Undo") }
  expect song_saved(tab) == song_of("C G")
}

fn tap_to_the_finish(tab: BrowserTab) {
  for pause in [2s, 500ms, 0s] {
    tab.tap("Tap")
    wait(pause)
  }
}

test "after the finish, no late touch or key is heard or changes the song, in any window" {
  set_time_limit(240s)
  (width, height) = each((1280, 800), (390, 844), (667, 375), (360, 640), (640, 360))
  tab = begin_by_touch(width, height)
  spots = [tab.bounding_box("Tap"), tab.bounding_box("Rest")]
  layout = tab.bounding_boxes(css(".tapper button, .board"))
  tap_to_the_finish(tab)
  heard = (sung(), clicks())
  for spot in spots {
    touch(tab, spot)
    expect song_saved(tab) == in_rhythm("C G", "2 0.5")
  }

  for target in ["Tap", "Rest"] { tab.press_in(target, "enter") }
  for target in ["Tap", "Done", "Play Em", "Melody note 2"] { tab.press_in(target, "space") }
  wait(1500ms)
  expect song_saved(tab) == in_rhythm("C G", "2 0.5") and (sung(), clicks()) == heard
  expect tab.bounding_boxes(css(".tapper button, .board")) == layout
  expect tab.texts(css(".tapper [aria-disabled=true]")) == ["Finished", "Rest"]
  expect tab.has_text(css(".hint"), "That's your rhythm")
}

test "Done, or whatever would abandon the tapping, closes the finished buttons and keeps the rhythm" {
  set_time_limit(240s)
  tab = begin_by_touch(1280, 800)
  tap_to_the_finish(tab)
  tab.click(each("Done", "Play Em", "minor", "Play", "Higher", "Pin the bass"))
  expect tab.count(css(".tapper")) == 0 and rhythm_of(song_saved(tab)).starts_with("2 0.5")
}

test "tapping that begins again just after a finish isn't closed when the two seconds are up" {
  set_time_limit(120s)
  tab = begin_by_touch(1280, 800)
  tap_to_the_finish(tab)
  tap_out(tab, [(0, "Tap"), (3000, "Tap"), (4000, "Tap")])
  expect song_saved(tab) == in_rhythm("C G", "3 1")
}
