import test_tabs { css, open_tab, role, wait }
import ../helpers { SilentSpeaker, address_of, open_device, play, set_beats, song_saved, sung }
import ../music/helpers as music_helpers { in_rhythm, rhythm_of }
import ../sound/speaker { Speaker }

with test_tabs, Speaker = SilentSpeaker {}

test "a chord's name shows and sets its length and its rest, and each is one Undo" {
  set_time_limit(120s)
  tab = open_tab("/")
  play(tab, "C F")
  set_beats(tab, 1, "Length", "½")
  set_beats(tab, 1, "Rest", "7½")
  expect song_saved(tab) == in_rhythm("C F", "1 0.5+7.5")
  tab.click("Chord 2: F")
  expect tab.texts(role(:menuitem))[..2] == ["Length: ½ beat", "Rest: 7½ beats"]
  tab.click("Rest: 7½ beats")
  expect tab.texts(role(:menuitemradio)).join(" ") == "0 ½ 1 1½ 2 2½ 3 3½ 4 4½ 5 5½ 6 6½ 7 7½ 8"
  expect tab.texts(css("[aria-checked=true]")) == ["7½"]
  for _ in 0..2 { tab.press("escape") }
  tab.click("Undo")
  expect rhythm_of(song_saved(tab)) == "1 0.5"
}

test "the keyboard can set a length, and a digit that's typed there pins nothing" {
  set_time_limit(120s)
  tab = open_tab("/")
  play(tab, "C")
  tab.press_in("Chord 1: C", "enter")
  for key in ["right", "3", "down", "enter"] { tab.press(key) }
  expect song_saved(tab) == in_rhythm("C", "3.5") and tab.is_focused("Chord 1: C")
}

test "a finger can reach every length and rest on a phone, either way up" {
  set_time_limit(120s)
  (width, height) = each((360, 640), (640, 360))
  tab = open_device(address_of("C F"), size: (width, height), has_touch: true)
  for row in ["Length: 1 beat", "Rest: none"] {
    for target in ["Chord 2: F", row] { tab.tap(target) }
    for box in tab.bounding_boxes(role(:menuitemradio)) {
      expect box.width >= 40.0 and 0.0 <= box.x and box.x + box.width <= F64(width)
      expect box.height >= 40.0 and 0.0 <= box.y and box.y + box.height <= F64(height)
    }

    tab.tap(role(:menuitemradio, "8"))
  }

  expect rhythm_of(song_saved(tab)) == "1 8+8"
}

test "a new length is heard without stopping the playback, and its menu stays still" {
  set_time_limit(120s)
  tab = open_tab(address_of("C F G7 C Am Dm"))
  tab.set_reduced_motion(true)
  tab.resize(390, 844)
  tab.click("Play")
  wait(100ms)
  tab.click("Chord 1: C")
  menu = tab.bounding_box(role(:menu))
  wait(5s)
  expect sung().size == 6 and tab.bounding_box(role(:menu)) == menu
  for target in ["Length: 1 beat", role(:menuitemradio, "3")] { tab.click(target) }
  wait(3500ms)
  expect sung().size == 7 and tab.is_visible("Stop")
  wait(500ms)
  expect sung().size == 8
}
