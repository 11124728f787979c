import test_tabs { BoundingBox, BrowserTab, css }
import ../helpers { address_of, open_device, point_to, ribbon, store_song }
import ../music/helpers as music_helpers { note, song_of }
import ../music/song_code

test "a full song says that it will lose its oldest chord, even while a voice is pinned" {
  var song = song_of("C ".repeat(128).trim())
  expect song.pin(:alto, note("E4"))
  expect hint(song, 8)
    == "The song is full, so each new chord pushes out the oldest. 8 pads fit the pins."
}

// Where everything is that a message has to leave alone.
fn layout_of(tab: BrowserTab) -> List<BoundingBox> {
  tab.bounding_boxes(css("header, .stage, .transposer, .key-picker, .board"))
}

fn expect_readable(tab: BrowserTab, words: Str) {
  message = css(":not(:has(*))", showing: words)
  box = tab.bounding_box(message)
  expect layout_of(tab).filter(part => part.overlaps(box)) == []

  // This fails if that edge is cut off or covered.
  for y in [1.0, box.height - 1.0] { tab.point_at(message, box.width / 2.0, y) }
}

test "a link's greeting leaves the melody in sight, and in reach" with test_tabs {
  set_time_limit(120s)
  var song = song_of("C C C")
  for at in 0..3 { expect song.set_melody(at, note("E5")) }
  size = each((1280, 800), (390, 844), (667, 375))
  tab = open_device("/#{song_code.encode(song)}", size: size)
  expect_readable(tab, "Someone has shared a song with you. Press Play to hear it.")
  tab.hover("Draw more melody")
  point_to(tab, 1, "E5")
  tab.pointer_down()
  point_to(tab, 1, "C5")
  tab.pointer_up()
  expect ribbon(tab, :soprano) == "E5 C5 E5"
}

table Occasion | words: Str {
  shared       | "shared a song"
  replaced     | "replaced your own"
  broken_link  | "doesn't hold a song"
  copied       | "is copied"
  unreadable   | "couldn't be read"
  unsaved      | "couldn't be saved"
  set_aside    | "were set aside"
}

// These are phones both ways up, and the tightest window for each of the page's layouts.
const windows = [
  (320, 800), (360, 640), (390, 844), (640, 360), (667, 375), (760, 360), (860, 360), (900, 400),
  (640, 800), (980, 700), (1280, 800),
]

test "no message covers or shifts anything, or hides a full song's warning" with test_tabs {
  set_time_limit(480s)
  song = song_of("C ".repeat(each(3, 128)).trim())
  is_full = song.steps.size == 128
  tab = open_device("/", has_touch: each(true, false), is_still: true, saved: song)
  layouts = windows.map(((width, height)) => {
    tab.resize(width, height)
    layout_of(tab)
  })

  for occasion in Occasion.all {
    match occasion {
      :shared => tab.visit(address_of("F ".repeat(song.steps.size).trim()))
      :replaced => tab.press("t")
      :broken_link => tab.visit("/#AAAAMD")
      :copied => for button in ["Share", "Copy a link"] { tab.click(button) }
      :unreadable => tab.store(:local, "song", "?")
      :unsaved => {
        tab.set_storage_full(true)
        tab.press("q")
        tab.set_storage_full(false)
      }
      :set_aside => store_song(tab, song)
    }

    for at, (width, height) in windows {
      // A full song is slow to lay out, so only its longest message is tried in every window.
      if is_full and occasion != :replaced and at > 0 { break }

      tab.resize(width, height)
      expect_readable(tab, occasion.words)
      expect layout_of(tab) == layouts[at]
      if width > 320 { expect not tab.overflows_horizontally(css("html")) }
    }

    expect tab.has_text(css(".hint"), "The song is full") == is_full
  }
}

test "the longest refusal of a move fits beside a full song's warning" with test_tabs {
  set_time_limit(240s)
  var song = song_of("C ".repeat(127) + "Bm7♭5")
  song.transpose(:higher)
  song.transpose(:higher)
  expect song.pin(:tenor, note("G4"))
  tab = open_device("/#{song_code.encode(song)}", has_touch: true, is_still: true)
  tab.click("Higher")
  for (width, height) in windows {
    tab.resize(width, height)
    expect_readable(tab, "the pinned tenor is at its limit in chord 128 (C♯m7♭5).")
  }
}
