import test_tabs { css, open_tab, wait }
import ./helpers { SilentSpeaker, play, rests, sung }
import ./sound/speaker { Speaker }

with test_tabs, Speaker = SilentSpeaker {}

test "Play loops a chord a second, and Stop silences it" {
  tab = open_tab("/")
  expect tab.is_disabled("Play")
  play(tab, "C F G7")
  tab.click("Play")
  wait(500ms)
  for chord in ["C", "F", "G7", "C", "F"] {
    expect tab.texts(css(".sounding .chord")) == [chord]
    wait(1s)
  }

  expect sung()[3..6] == sung()[..3] and rests() == 0
  tab.click("Stop")
  wait(5s)
  expect sung().size == 9 and rests() == 1
}

test "Speed sets how many chords are sung in a minute" {
  tab = open_tab("/")
  play(tab, "C F G7 Am")
  tab.type("Speed", "120")
  tab.click("Play")
  wait(1250ms)
  expect tab.texts(css(".sounding .chord")) == ["G7"]
}

test "a pad, Undo or Clear stops the playback" {
  tab = open_tab("/")
  play(tab, "C F")
  tab.click("Play")
  wait(1500ms)
  tab.click(each("Play G", "Undo", "Clear"))
  heard = sung().size
  wait(5s)
  expect sung().size == heard and rests() == 1 and tab.is_visible("Play")
}

test "the playback goes on without gaps while the player is in another tab" {
  tab = open_tab("/")
  play(tab, "C")
  tab.click("Play")
  tab.hide()
  wait(3500ms)
  expect sung().size == 5 and rests() == 0
}
