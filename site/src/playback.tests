import test_tabs { BrowserTab, css, open_tab, wait }
import ./helpers { SilentSpeaker, chords_shown, play, rests, sung }
import ./music/helpers as music_helpers { in_rhythm }
import ./music/song { Song }
import ./music/song_code
import ./sound/speaker { Speaker }

with test_tabs, Speaker = SilentSpeaker {}

test "a chord has one beat however long its pad was held, and so has the last" {
  set_time_limit(120s)
  tab = open_tab("/")
  tab.set_reduced_motion(true)
  play(tab, "C")
  tab.hover("Play G")
  tab.pointer_down()
  wait(3s)
  tab.pointer_up()
  play(tab, "Am F")
  tab.click("Play")
  wait(5ms)
  for count in 6..=9 { expect_after(1s, count, 0) }
  expect sung()[4..] == sung()[..5]
}

test "Play loops a chord a second, and Stop silences it" {
  tab = open_tab("/")
  expect tab.is_disabled("Play")
  play(tab, "C F G7")
  tab.click("Play")
  wait(500ms)
  for chord in ["C", "F", "G7", "C", "F"] {
    expect tab.texts(css(".sounding .chord")) == [chord]
    wait(1s)
  }

  expect sung()[3..6] == sung()[..3] and rests() == 0
  tab.click("Stop")
  wait(5s)
  expect sung().size == 9 and rests() == 1
}

test "Speed sets how many chords are sung in a minute" {
  tab = open_tab("/")
  play(tab, "C F G7 Am")
  tab.type("Speed", "120")
  tab.click("Play")
  wait(1250ms)
  expect tab.texts(css(".sounding .chord")) == ["G7"]
}

test "a pad, Undo or Clear stops the playback" {
  tab = open_tab("/")
  play(tab, "C F")
  tab.click("Play")
  wait(1500ms)
  tab.click(each("Play G", "Undo", "Clear"))
  heard = sung().size
  wait(5s)
  expect sung().size == heard and rests() == 1 and tab.is_visible("Play")
}

test "the playback goes on through a new key and a pin, but a removal or Redo stops it" {
  set_time_limit(120s)
  tab = open_tab("/")
  play(tab, "C F")
  for button in ["Play", "minor", "Pin the bass", "Pin the bass"] {
    tab.click(button)
    expect tab.is_visible("Stop")
  }

  for button in ["Chord 2: F", "Remove this chord"] { tab.click(button) }
  expect chords_shown(tab) == "C" and tab.is_visible("Play")
  for button in ["Undo", "Play"] { tab.click(button) }
  expect chords_shown(tab) == "C F" and tab.is_visible("Stop")
  tab.click("Redo")
  expect chords_shown(tab) == "C" and tab.is_visible("Play")
}

test "the playback goes on without gaps while the player is in another tab" {
  tab = open_tab("/")
  play(tab, "C")
  tab.click("Play")
  tab.hide()
  wait(3500ms)
  expect sung().size == 5 and rests() == 0
}

// A hidden tab has no frames to draw, so a long wait is quick.
fn start_playing(song: Song) -> BrowserTab {
  tab = open_tab("/#{song_code.encode(song)}")
  tab.click("Play")
  tab.hide()
  tab
}

// Waits this long, and expects the count of chords and of rests to change only at the very end.
fn expect_after(time: Duration, chords: Int, let_go: Int) {
  before = (sung().size, rests())
  wait(time - 10ms)
  expect (sung().size, rests()) == before
  wait(10ms)
  expect (sung().size, rests()) == (chords, let_go)
}

test "each chord lasts its length, the voices let go in a rest, and 40 loops end on time" {
  set_time_limit(240s)
  var song = in_rhythm("C F G7", "2 0.5 1.5+2")
  song.tempo = 120
  _ = start_playing(song)
  wait(5ms)
  expect_after(1s, 2, 0)
  expect_after(250ms, 3, 0)
  expect_after(750ms, 3, 1)
  expect_after(1s, 4, 1)
  expect sung() == ["C3 G3 E4 C5", "F2 A3 F4 C5", "G2 G3 F4 B4", "C3 G3 E4 C5"]
  wait(116s)
  expect_after(1s, 121, 40)
}

test "the playback keeps time at a speed whose beat isn't a whole number of milliseconds" {
  set_time_limit(480s)
  var song = in_rhythm("C F", "0.5 0.5")
  song.tempo = 157
  _ = start_playing(song)
  wait(119_905ms)
  expect_after(100ms, 4 * 157 + 1, 0)
}

test "a new speed is heard within half a beat, even in a long chord" {
  tab = start_playing(in_rhythm("C F", "8 1"))
  wait(1905ms)
  tab.show()
  tab.type("Speed", "120")
  tab.hide()
  expect_after(3100ms, 2, 0)
}

test "a move keeps the beat, and is heard from the next chord" {
  set_time_limit(120s)
  var song = in_rhythm("C F G7", "2 0.5 1.5+2")
  song.tempo = 120
  tab = start_playing(song)
  wait(505ms)
  tab.show()
  tab.click("Higher")
  tab.hide()
  expect_after(500ms, 2, 0)
  expect_after(250ms, 3, 0)
  expect_after(750ms, 3, 1)
  expect_after(1s, 4, 1)
  expect sung() == ["C3 G3 E4 C5", "F#2 Bb3 F#4 C#5", "G#2 G#3 F#4 C5", "C#3 G#3 F4 C#5"]
}

test "a move in a rest makes no sound, and one that's refused doesn't stop the playback" {
  var song = in_rhythm("F", "1+2")
  expect song.pin(:bass, 41)
  tab = start_playing(song)
  wait(1505ms)
  tab.show()
  for _ in 0..2 { tab.click("Lower") }
  expect tab.has_text(css(".message"), "Can't go lower")
  tab.hide()
  expect_after(1500ms, 2, 1)
  expect sung()[1].starts_with("E2 ")
}
