import test_tabs { css, open_tab }

with test_tabs

test "a suggested family bevels the crystal, and isn't offered again" {
  tab = open_tab("/")
  tab.click("Remove octahedron 111")
  expect tab.has_text(css(".controls"), "One family keeps its shape")
  tab.click("Add a family")
  expect tab.texts(css(".choice-name"))[..2] == ["Rhombic dodecahedron", "Octahedron"]
  tab.click(css(".choice:first-child"))
  expect tab.texts(css(".euler")) == ["32 corners − 48 edges + 18 faces = 2"]
  tab.click("Add a family")
  expect not tab.texts(css(".choice-name")).has("Rhombic dodecahedron")
}

test "typed indices are refused with a reason, until they're right" {
  tab = open_tab("/")
  tab.click("Add a family")
  bad_number = "Type three whole numbers, from -9 to 9."
  for (h, k, l, reason) in [
    ("1", "", "2", bad_number),
    ("1.5", "x", "2", bad_number),
    ("10", "1", "0", bad_number),
    ("-9223372036854775808", "1", "0", bad_number),
    ("0", "0", "0", "0 0 0 doesn't face any way. Change one of them."),
    ("0", "-2", "0", "That face belongs to the cube, which you already have."),
  ] {
    for (field, text) in [("h", h), ("k", k), ("l", l)] { tab.type(field, text) }
    tab.click("Add")
    expect tab.texts(css("form [role=alert]")) == [reason]
  }

  tab.type("h", " 7 ")
  tab.click("Add")
  expect tab.texts(css(".form-name")) == ["Cube", "Octahedron", "Tetrahexahedron"]
  expect tab.texts(css(".family .barred")) == ["2"]
}

test "there's room for eight families" {
  tab = open_tab("/")
  tab.click("Amazonite")
  for _ in 0..2 {
    tab.click("Add a family")
    tab.click(css(".choice:first-child"))
  }

  expect tab.count(css(".family")) == 8 and tab.is_disabled("Add a family")
}

test "a prism with no ends says that it's open, and can be closed" {
  tab = open_tab("/")
  tab.click("Remove octahedron 111")
  tab.type("System", "Hexagonal")
  expect tab.is_visible("These faces don't close") and tab.count(css(".euler")) == 0
  tab.click("Add faces that close it")
  expect tab.texts(css(".form-name")) == ["Hexagonal prism", "Pinacoid"]
  expect tab.texts(css(".euler")) == ["12 corners − 18 edges + 8 faces = 2"]
}

test "with every family removed, the page offers a plain shape" {
  tab = open_tab("/")
  tab.click("Remove octahedron 111")
  tab.click("Remove cube 100")
  expect tab.is_visible("No faces yet")
  tab.click("Add faces that close it")
  expect tab.texts(css(".stage h2")) == ["Cube"]
}
