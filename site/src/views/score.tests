import random
import test_tabs { BrowserTab, css, open_tab, wait }
import ../helpers {
  SilentSpeaker, address_of, chords_shown, depth_of, middle_of, play, point_to, rests, ribbon,
  song_saved, sung,
}
import ../sound/speaker { Speaker }

with test_tabs, Speaker = SilentSpeaker {}

test "dragging the top ribbon draws a melody, the others make room, and each note is heard" {
  tab = open_tab("/")
  play(tab, "C G C")
  point_to(tab, 0, "C5")
  tab.pointer_down()
  point_to(tab, 0, "E5")
  point_to(tab, 1, "A4")
  point_to(tab, 2, "C4")
  tab.pointer_up()
  point_to(tab, 1, "G5")
  expect ribbon(tab, :soprano) == "E5 A4 C4" and chords_shown(tab) == "C G C"
  expect tab.texts(css(".bead.drawn")) == ["E", "A", "C"]
  expect sung()[3..].map(chord => chord[chord.size - 2..]) == ["C5", "E5", "A4", "C4"]
  expect sung().last() == "C3 E3 G3 C4"
}

test "dragging the pencil carries the melody on, with chords chosen for it" {
  tab = open_tab("/")
  play(tab, "C")
  tab.hover("Draw more melody")
  tab.pointer_down()
  for at, name in ["A4", "B4", "C5"] { point_to(tab, at + 1, name) }
  tab.pointer_up()
  expect ribbon(tab, :soprano) == "C5 A4 B4 C5" and chords_shown(tab) == "C F G C"
}

test "a pinned soprano stays put under a drag" {
  tab = open_tab("/")
  play(tab, "C F")
  tab.click("Pin the soprano")
  point_to(tab, 0, "G5")
  tab.pointer_down()
  point_to(tab, 1, "F5")
  expect ribbon(tab, :soprano) == "G5 C5"
}

test "a click below the top ribbon only sounds that chord" {
  tab = open_tab("/")
  play(tab, "C F")
  point_to(tab, 0, "E4")
  tab.pointer_down()
  tab.pointer_up()
  expect sung() == ["C3 G3 E4 C5", "F2 A3 F4 C5", "C3 G3 E4 C5"]
  expect tab.count(css(".drawn")) == 0
}

test "a touch that's interrupted keeps what it drew, and lets the chord go" {
  tab = open_tab("/")
  play(tab, "C G")
  tab.finger_down(css("#scroller"), middle_of(tab, 0), depth_of(tab, "C5"))
  tab.finger_move(css("#scroller"), middle_of(tab, 1), depth_of(tab, "D5"))
  tab.cancel_touch()
  wait(1s)
  expect ribbon(tab, :soprano) == "C5 D5" and rests() == 1 and tab.count(css(".dragging")) == 0
}

test "a note follows a finger that drifts inside its column, and one Undo takes it back" {
  tab = open_tab("/")
  tab.resize(390, 844)
  tab.set_reduced_motion(true)
  play(tab, "C F C")
  column = css(".column:nth-child(2)")
  middle = middle_of(tab, 0)
  tab.finger_down(column, middle, depth_of(tab, "C5"))
  tab.finger_move(column, middle + each(25.0, 12.0), depth_of(tab, "A5"))
  tab.finger_up()
  expect tab.attribute("Melody note 2", "aria-valuetext") == "A5"
  tab.click("Undo")
  expect ribbon(tab, :soprano) == "C5 C5 C5" and tab.count(css(".drawn")) == 0
}

test "a finger that draws slowly out of its column leaves its first note where it was" {
  tab = open_tab("/")
  tab.resize(390, 844)
  tab.set_reduced_motion(true)
  play(tab, "C G C")
  tab.finger_down(css(".column:nth-child(3)"), middle_of(tab, 0), depth_of(tab, "C5"))
  tab.finger_move(css(".column:nth-child(2)"), middle_of(tab, 0), depth_of(tab, "G5"))
  tab.finger_up()
  expect ribbon(tab, :soprano) == "C5 G5 C5"
}

test "the melody can be written with the keyboard" {
  tab = open_tab("/")
  play(tab, "C")
  tab.press_in("Melody note 1", "up")
  tab.press_in("Draw more melody", "enter")
  expect ribbon(tab, :soprano) == "D5 D5"
}

test "the keyboard can sound one chord without changing it" {
  tab = open_tab("/")
  play(tab, "C F")
  tab.press_in("Melody note 1", each("enter", "space"))
  expect sung() == ["C3 G3 E4 C5", "F2 A3 F4 C5", "C3 G3 E4 C5"]
  expect tab.count(css(".drawn")) == 0
}

test "the arrow keys steer the pencil, and get the chords that a drag does" {
  tab = open_tab("/")
  play(tab, "C")
  for arrow in ["down", "down", "up"] { tab.press_in("Draw more melody", arrow) }
  expect ribbon(tab, :soprano) == "C5 B4 A4 B4"

  mouse = open_tab("/", browser: "another")
  play(mouse, "C")
  mouse.hover("Draw more melody")
  mouse.pointer_down()
  for at, name in ["B4", "A4", "B4"] { point_to(mouse, at + 1, name) }
  expect chords_shown(tab) == chords_shown(mouse)
}

test "the stage scrolls to keep the latest chord in view" {
  tab = open_tab("/")
  tab.set_reduced_motion(true)
  for _ in 0..20 { tab.press("q") }
  wait(100ms)
  frame = tab.bounding_box(css("#scroller"))
  expect frame.overlaps(tab.bounding_box("Draw more melody"))
  expect not frame.overlaps(tab.bounding_box(css(".column:first-child")))
}

fn shows_latest(tab: BrowserTab) -> Bool {
  frame = tab.bounding_box(css("#scroller"))
  latest = tab.bounding_box(css(".column:last-child"))
  frame.x <= latest.x and latest.x + latest.width <= frame.x + frame.width
}

test "turning a phone upright keeps the latest chord in view" {
  set_time_limit(120s)
  tab = open_tab("/")
  tab.set_reduced_motion(each(true, false))
  tab.resize(844, 390)
  for _ in 0..17 { tab.press("q") }
  wait(each(0s, 2s))
  tab.resize(390, 844)
  wait(100ms)
  expect shows_latest(tab)
}

test "no change of size loses the latest chord, or takes you to it from elsewhere" {
  set_time_limit(240s)
  tab = open_tab("/")
  tab.set_reduced_motion(true)

  // A long song that takes a short one's place is shown from its start.
  if each(true, false) { tab.press("q") }
  tab.visit(address_of("C F ".repeat(20).trim()))
  var dice = random.new(1)
  for _ in 0..25 {
    if dice.below(3) == 0 {
      tab.scroll_by(css("#scroller"), [-9000.0, 9000.0][dice.below(2)], 0.0)
    }

    wait(100ms)
    was_in_view = shows_latest(tab)
    tab.resize(320 + dice.below(1400), 360 + dice.below(600))
    wait(100ms)
    expect shows_latest(tab) == was_in_view
  }
}

test "Undo in the middle of a drag ends it, even if it takes away the chord that was held" {
  tab = open_tab("/")
  play(tab, "C G")
  point_to(tab, 1, "B4")
  tab.pointer_down()
  tab.press("ctrl+z")
  tab.hover("Help")
  tab.pointer_up()
  point_to(tab, 0, "G5")
  expect ribbon(tab, :soprano) == "C5"
}

type Shift = wheel | other_finger | focus | resize | pad_on_a_full_song

test "whatever shifts the song under a finger, it draws only on the chord that it came down on" {
  set_time_limit(240s)
  shift = each(Shift.wheel, Shift.other_finger, Shift.focus, Shift.resize, Shift.pad_on_a_full_song)
  size = if shift == :pad_on_a_full_song { 128 } else { 16 }
  tab = open_tab(address_of("C F ".repeat(size / 2).trim()))
  tab.set_reduced_motion(true)
  scroller = css("#scroller")
  tab.finger_down(scroller, 700.0, depth_of(tab, "C5"))
  tab.finger_move(scroller, 700.0, depth_of(tab, "G5"))
  held = song_saved(tab).steps.find_where(step => step.request.melody is not none)
    else panic("nothing was drawn")
  match shift {
    :wheel => tab.scroll_by(scroller, -400.0, 0.0)
    :other_finger => {
      tab.finger_down(scroller, 100.0, depth_of(tab, "C3"), finger: 2)
      tab.finger_move(scroller, 500.0, depth_of(tab, "C3"), finger: 2)
    }
    :focus => tab.focus("Melody note 1")
    :resize => tab.resize(1700, 800)
    :pad_on_a_full_song => tab.press("q")
  }

  tab.finger_move(scroller, 700.0, depth_of(tab, "A5"))
  still_held = if shift == :pad_on_a_full_song { held - 1 } else { held }
  for at, step in song_saved(tab).steps {
    expect (step.request.melody is not none) == (at == still_held)
  }
}
