import test_tabs { css, open_tab, wait }
import ../helpers { SilentSpeaker, chords_shown, play, rests, sung }

with test_tabs, Speaker = SilentSpeaker {}

test "the voices sing what's drawn, and fade a moment after the last press" {
  tab = open_tab("/")
  play(tab, "C")
  wait(800ms)
  play(tab, "F")
  wait(800ms)
  expect sung() == ["C3 G3 E4 C5", "F2 A3 F4 C5"] and rests() == 0
  expect tab.texts(css(".lit .name")) == ["F"] and tab.texts(css(".sounding .chord")) == ["F"]
  wait(200ms)
  expect rests() == 1 and tab.count(css(".lit, .sounding")) == 0
}

test "a pad sounds for as long as it's held, even if the pointer slides off it" {
  tab = open_tab("/")
  tab.hover("Play C")
  tab.pointer_down()
  wait(10s)
  tab.hover("Play G")
  expect rests() == 0
  tab.pointer_up()
  wait(1s)
  expect rests() == 1 and chords_shown(tab) == "C"
}

test "letter keys play the pads, and a key that repeats adds nothing" {
  tab = open_tab("/")
  tab.key_down("q")
  tab.key_repeat("q")
  tab.key_up("q")
  for letter in ["u", "g", "m", "ctrl+r"] { tab.press(letter) }
  tab.press_in("Play Am", "enter")
  expect chords_shown(tab) == "C Bdim G7 B♭ Am"
}

test "with two fingers down, the chord lasts until the newer one goes" {
  tab = open_tab("/")
  tab.finger_down("Play C", 20.0, 20.0)
  tab.finger_down("Play F", 20.0, 20.0, finger: 2)
  tab.finger_up()
  wait(2s)
  expect rests() == 0 and chords_shown(tab) == "C F"
  tab.cancel_touch()
  wait(1s)
  expect rests() == 1
}

test "a chord isn't left droning when the player goes to another tab" {
  tab = open_tab("/")
  tab.key_down("q")
  tab.hide()
  wait(1s)
  expect rests() == 1
}

test "a key that's let go while the help is open still ends its chord" {
  tab = open_tab("/")
  tab.key_down("q")
  tab.click("Help")
  tab.key_up("q")
  wait(1s)
  expect rests() == 1
}

test "the speaker is woken when a finger lifts, since a phone allows no sound before that" {
  tab = open_tab("/")
  tab.tap("Play C")
  expect Speaker.wake.calls.size == 1 and chords_shown(tab) == "C"
}
