import test_tabs { css, open_tab }

with test_tabs

test "the page opens on fluorite, and the shelf swaps it for another specimen" {
  tab = open_tab("/")
  expect tab.texts(css(".stage h2")) == ["Fluorite"]
  expect tab.texts(css(".euler")) == ["24 corners − 36 edges + 14 faces = 2"]
  tab.click("Pyrite")
  expect tab.texts(css(".stage h2")) == ["Pyrite"]
  expect tab.texts(css(".euler")) == ["20 corners − 30 edges + 12 faces = 2"]
  expect tab.count(css(".specimen polygon")) == 12 and tab.count(css(".specimen .front")) == 6
  expect tab.texts(css(".shelf [aria-pressed=true]")) == ["Pyrite"]
}
