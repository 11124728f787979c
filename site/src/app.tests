import test_tabs { css, open_tab }

with test_tabs

test "the board follows the key" {
  tab = open_tab("/")
  expect tab.count(css(".pad")) == 21
  expect tab.texts(css(".pad .name"))[..7].join(" ") == "C Dm Em F G Am Bdim"
  tab.click("Key of D major")
  expect tab.texts(css(".pad .name"))[..7].join(" ") == "D Em F♯m G A Bm C♯dim"
  tab.click("minor")
  expect tab.texts(css(".pad .name"))[..7].join(" ") == "Dm Edim F Gm Am B♭ C"
  expect tab.texts(css(".key-picker [aria-pressed=true]")) == ["D", "minor"]
}
