import test_tabs { BoundingBox, BrowserTab, css, open_blank_tab }
import ../helpers { point_to, ribbon }
import ../music/helpers as music_helpers { note, song_of }
import ../music/song_code

test "a full song says that it will lose its oldest chord, even while a voice is pinned" {
  var song = song_of("C ".repeat(128).trim())
  expect song.pin(:alto, note("E4"))
  expect hint(song, 8)
    == "The song is full, so each new chord pushes out the oldest. 8 pads fit the pins."
}

// Where everything is that a message has to leave alone.
fn layout_of(tab: BrowserTab) -> List<BoundingBox> {
  tab.bounding_boxes(css("header, .stage, .key-picker, .board"))
}

fn expect_readable(tab: BrowserTab, words: Str) {
  message = css(":not(:has(*))", showing: words)
  box = tab.bounding_box(message)
  expect layout_of(tab).filter(part => part.overlaps(box)) == []

  // This fails if that edge is cut off or covered.
  for y in [1.0, box.height - 1.0] { tab.point_at(message, box.width / 2.0, y) }
}

test "a link's greeting leaves the melody in sight, and in reach" with test_tabs {
  set_time_limit(120s)
  var song = song_of("C C C")
  for at in 0..3 { expect song.set_melody(at, note("E5")) }
  (width, height) = each((1280, 800), (390, 844), (667, 375))
  tab = open_blank_tab()
  tab.resize(width, height)
  tab.visit("/#{song_code.encode(song)}")
  expect_readable(tab, "Someone has shared a song with you. Press Play to hear it.")
  tab.hover("Draw more melody")
  point_to(tab, 1, "E5")
  tab.pointer_down()
  point_to(tab, 1, "C5")
  tab.pointer_up()
  expect ribbon(tab, :soprano) == "E5 C5 E5"
}
