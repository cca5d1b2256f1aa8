import test_tabs { BrowserTab, css, open_tab }

with test_tabs

fn add_indices(tab: BrowserTab, h: Str, k: Str, l: Str) {
  for (field, text) in [("h", h), ("k", k), ("l", l)] { tab.type(field, text) }
  tab.click("Add")
}

test "a suggested family bevels the crystal, and isn't offered again" {
  tab = open_tab("/")
  tab.click("Remove octahedron 111")
  expect tab.has_text(css(".controls"), "One family keeps its shape")
  tab.click("Add a family")
  expect tab.texts(css(".choice-name"))[..2] == ["Rhombic dodecahedron", "Octahedron"]
  tab.click(css(".choice:first-child"))
  expect tab.texts(css(".euler")) == ["32 corners − 48 edges + 18 faces = 2"]
  tab.click("Add a family")
  expect not tab.texts(css(".choice-name")).has("Rhombic dodecahedron")
}

test "typed indices are refused with a reason, until they're right" {
  tab = open_tab("/")
  tab.click("Add a family")
  bad_number = "Type three whole numbers, from -9 to 9."
  for (h, k, l, reason) in [
    ("1", "", "2", bad_number),
    ("1.5", "x", "2", bad_number),
    ("10", "1", "0", bad_number),
    ("-9223372036854775808", "1", "0", bad_number),
    ("0", "0", "0", "0 0 0 doesn't face any way. Change one of them."),
    ("0", "-2", "0", "That face belongs to the cube, which you already have."),
  ] {
    add_indices(tab, h, k, l)
    expect tab.texts(css("form [role=alert]")) == [reason]
  }

  tab.type("h", " 7 ")
  tab.click("Add")
  expect tab.texts(css(".form-name")) == ["Cube", "Octahedron", "Tetrahexahedron"]
  expect tab.texts(css(".family .barred")) == ["2"]
}

test "typed indices are taken in lowest terms, even if they're over 9 as they're typed" {
  tab = open_tab("/")
  tab.click("Add a family")
  add_indices(tab, "18", "9", "0")
  expect tab.texts(css(".family h3"))[2] == "Tetrahexahedron \{210}"
  expect tab.texts(css(".euler")) == ["72 corners − 108 edges + 38 faces = 2"]
}

test "a crystal with four axes takes three indices, and shows all four" {
  tab = open_tab("/")
  tab.click("Emerald")
  tab.click("Add a family")
  expect tab.is_visible(
    "Leave out the third of the four indices, which follows from the first two."
  )
  add_indices(tab, "2", "1", "1")
  expect tab.texts(css(".family h3"))[4] == "Dihexagonal dipyramid \{2131}"
  expect tab.texts(css(".family:last-child .barred")) == ["3"]
  expect tab.texts(css(".share"))[4].starts_with("24 faces")
}

test "there's room for eight families" {
  tab = open_tab("/")
  tab.click("Amazonite")
  for _ in 0..2 {
    tab.click("Add a family")
    tab.click(css(".choice:first-child"))
  }

  expect tab.count(css(".family")) == 8 and tab.is_disabled("Add a family")
}

test "a prism with no ends says that it's open, and can be closed" {
  tab = open_tab("/")
  tab.click("Remove octahedron 111")
  tab.type("System", "Hexagonal")
  expect tab.is_visible("These faces don't close") and tab.count(css(".euler")) == 0
  tab.click("Add faces that close it")
  expect tab.texts(css(".form-name")) == ["Hexagonal prism", "Pinacoid"]
  expect tab.texts(css(".euler")) == ["12 corners − 18 edges + 8 faces = 2"]
}

test "an open crystal has no shares and no net, and can't be kept" {
  tab = open_tab("/?crystal=d6h.beryl.green.1_0_0_60")
  expect tab.texts(css(".share")) == ["Not closed yet"]
  expect tab.texts(css(".paper .hint")) == ["The net will be here once the faces close."]
  expect tab.is_disabled("Keep on the shelf")
}

test "eight prisms can be closed once one of them is removed" {
  families = "1_0_0_60.1_1_0_90.2_1_0_140.3_1_0_200.3_2_0_220.4_1_0_260.4_3_0_310.5_1_0_320"
  tab = open_tab("/?crystal=d4h.zircon.red.{families}")
  expect tab.is_visible("Remove a family, to make room for those that would close it.")
  expect tab.is_visible("A crystal can have 8 families. Remove one to add another.")
  expect not tab.is_visible("Add faces that close it")
  tab.click("Remove ditetragonal prism 510")
  tab.click("Add faces that close it")
  expect tab.texts(css(".form-name"))[7] == "Pinacoid"
  expect tab.texts(css(".euler")) == ["24 corners − 36 edges + 14 faces = 2"]
}

test "with every family removed, the page offers a plain shape" {
  tab = open_tab("/")
  tab.click("Remove octahedron 111")
  tab.click("Remove cube 100")
  expect tab.is_visible("No faces yet")
  tab.click("Add faces that close it")
  expect tab.texts(css(".stage h2")) == ["Cube"]
}
