import test_tabs { css, open_tab, wait }

with test_tabs

test "a crystal outlasts a reload, and its link opens it in another browser" {
  tab = open_tab("/")
  tab.type("Distance of octahedron 111", "120")
  wait(400ms)
  tab.reload()
  tab.click("Green")
  tab.click("Copy link")
  link = "/?crystal=oh.cube.green.1_0_0_60.1_1_1_120"
  expect tab.copied() is some(copied) and copied.ends_with(link)
  friend = open_tab(link, browser: "friend")
  expect friend.texts(css(".euler")) == ["12 corners − 24 edges + 14 faces = 2"]
}

test "a damaged link says so" {
  tab = open_tab("/?crystal=oh.cube.green.1_0")
  expect tab.is_visible("That link's crystal couldn't be read, so here's fluorite.")
  expect tab.texts(css(".stage h2")) == ["Fluorite"]
}
