import test_tabs { css, open_tab }
import ../helpers { SilentSpeaker, address_of, chords_shown, play, speed_shown }
import ../sound/speaker { Speaker }

with test_tabs, Speaker = SilentSpeaker {}

test "the speed is saved, is kept by Clear and by an example, and comes back with its song" {
  tab = open_tab("/")
  play(tab, "C F")
  tab.type("Speed", "90")
  tab.reload()
  expect speed_shown(tab) == "90" and tab.value("Speed") == "90"
  tab.click("Clear")
  tab.click("Slow jazz")
  expect speed_shown(tab) == "90"
  tab.type("Speed", "160")
  tab.click("Bring back my previous song")
  expect chords_shown(tab) == "C F" and speed_shown(tab) == "90"
}

test "one slide of the speed is one Undo, and doesn't stop the playback" {
  tab = open_tab("/")
  play(tab, "C F")
  tab.click("Play")
  var speeds = List<Text>()
  for path in [[40.0, 60.0, 80.0], [70.0, 30.0, 10.0]] {
    speeds.push(speed_shown(tab))
    tab.point_at("Speed", path[0], 8.0)
    tab.pointer_down()
    for x in path[1..] { tab.point_at("Speed", x, 8.0) }
    tab.pointer_up()
  }

  expect tab.is_visible("Stop") and not speeds.has(speed_shown(tab))
  for speed in reverse speeds {
    tab.click("Undo")
    expect speed_shown(tab) == speed and chords_shown(tab) == "C F"
  }
}

test "an arrow key that's held on the speed makes one slide" {
  tab = open_tab("/")
  tab.press_in("Speed", "right")
  tab.key_down("right")
  for _ in 0..3 { tab.key_repeat("right") }
  tab.key_up("right")
  expect speed_shown(tab) == "65"
  tab.click("Undo")
  expect speed_shown(tab) == "61"
}

test "a new speed isn't an edit of a shared song" {
  tab = open_tab("/")
  play(tab, "Am Dm")
  tab.type("Speed", "90")
  tab.visit(address_of("C F"))
  expect speed_shown(tab) == "60"
  tab.type("Speed", "100")
  expect speed_shown(tab) == "100" and tab.has_text(css(".message"), "shared a song")
  tab.back()
  expect chords_shown(tab) == "Am Dm" and speed_shown(tab) == "90"
  expect tab.is_disabled("Bring back my previous song")
}
