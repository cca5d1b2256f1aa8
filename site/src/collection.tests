import test_tabs { css, open_tab, wait }

with test_tabs

test "crystals kept in two tabs share one shelf, and can be taken off it" {
  (tab, other) = (open_tab("/"), open_tab("/"))
  expect tab.is_disabled("Keep on the shelf")
  tab.click("Remove cube 100")
  other.click("Remove octahedron 111")
  tab.click("Keep on the shelf")
  other.click("Keep on the shelf")
  tab.reload()
  expect tab.texts(css(".shelf .name"))[..3] == ["Cube", "Octahedron", "Fluorite"]
  tab.click(css(".niche", text: "Cube"))
  tab.click("Take off the shelf")
  wait(100ms)
  expect other.texts(css(".shelf .name"))[..2] == ["Octahedron", "Fluorite"]
  expect tab.texts(css(".stage h2")) == ["Cube"]
}
