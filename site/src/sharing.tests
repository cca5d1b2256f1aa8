import test_tabs { css, open_tab, wait }
import ./views/driving { octahedron }

with test_tabs

test "a crystal outlasts a reload, and its link opens it in another browser" {
  tab = open_tab("/")
  tab.type(octahedron, "120")
  wait(400ms)
  tab.reload()
  tab.click("Green")
  tab.click("Copy link")
  link = "/?crystal=oh.cube.green.1_0_0_60.1_1_1_120"
  expect tab.copied() is some(copied) and copied.ends_with(link)
  friend = open_tab(link, browser: "friend")
  expect friend.texts(css(".euler")) == ["12 corners − 24 edges + 14 faces = 2"]
}

test "a damaged link says so" {
  tab = open_tab("/?crystal=oh.cube.green.1_0")
  expect tab.is_visible("That link's crystal couldn't be read, so here's fluorite.")
  expect tab.texts(css(".stage h2")) == ["Fluorite"]
}

test "a damaged link stays in the address until the crystal changes" {
  tab = open_tab("/?crystal=oh.cube.green.1_0")
  wait(1s)
  expect tab.texts(css(".stage h2")) == ["Fluorite"]
  expect tab.address() == "/?crystal=oh.cube.green.1_0"
  for (button, tint) in [("Green", "green"), ("Undo", "violet")] {
    tab.click(button)
    wait(400ms)
    expect tab.address() == "/?crystal=oh.cube.{tint}.1_0_0_60.1_1_1_140"
  }
}

test "a link from before names and own axes opens with the net that it had" {
  tab = open_tab("/?crystal=d4h.anatase.blue.1_0_1_53.0_0_1_39")
  expect tab.texts(css(".stage h2")) == ["Anatase"]
  expect tab.texts(css(".tally")) == ["1 piece and 11 tabs, on 1 sheet"]
  expect tab.attribute(css(".preview .folds"), "d")
    == "M114.95,18.81L107.36,63.15M70.65,41.95L105.26,13.21M125.96,16.75L149.04,55.37"
      + "M132.99,8.03L175.64,22.35M107.36,63.15L70.65,41.95M63.06,86.29L70.65,41.95"
      + "M28.97,49.73L70.65,41.95M107.36,63.15L72.76,91.89M107.36,63.15L121.46,103.13"
      + "M52.05,88.35L28.97,49.73M2.38,82.75L28.97,49.73M45.02,97.07L2.38,82.75"
      + "M105.26,13.21L114.95,18.81M114.95,18.81L125.96,16.75M110.86,3.51L120.55,9.11"
      + "M105.26,13.21L110.86,3.51M72.76,91.89L63.06,86.29M67.16,101.59L57.46,95.99"
      + "M63.06,86.29L52.05,88.35M72.76,91.89L67.16,101.59"
}
