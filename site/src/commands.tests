import test_tabs { css, open_tab }
import ./helpers { SilentSpeaker, chords_shown }
import ./sound/speaker { Speaker }

with test_tabs, Speaker = SilentSpeaker {}

test "Undo and Redo have their usual keys, which don't also play the pad on Z" {
  tab = open_tab("/")
  for keys in ["q", "z", "r", "ctrl+z", "ctrl+z", "ctrl+shift+z"] { tab.press(keys) }
  expect chords_shown(tab) == "C Csus2"
}

test "the digits pin the voices from the bass up, and P plays, even if the key is held" {
  tab = open_tab("/")
  for keys in ["1", "p", "q", "2"] { tab.press(keys) }
  for held in ["3", "p"] {
    tab.key_down(held)
    tab.key_repeat(held)
    tab.key_up(held)
  }

  expect tab.texts(css(".bead.pinned")) == ["G", "E"] and tab.is_visible("Stop")
}

test "help opens and closes, and the pads rest while it's open" {
  tab = open_tab("/")
  tab.press("?")
  tab.press("q")
  expect tab.has_text(css("dialog"), "Draw a melody")
  for words in [
    "set its length", "Tap the rhythm", "The speed", "Higher and Lower", "only the board",
  ] {
    expect tab.has_text(css("dialog"), words)
  }

  tab.click("Close")
  expect tab.count(css("dialog, .column")) == 0
}
