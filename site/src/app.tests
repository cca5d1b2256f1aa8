import test_tabs { css, open_tab }
import ./views/driving { octahedron }

with test_tabs

test "the page opens on fluorite, and the shelf swaps it for another specimen" {
  tab = open_tab("/")
  expect tab.texts(css(".stage h2")) == ["Fluorite"]
  expect tab.texts(css(".euler")) == ["24 corners − 36 edges + 14 faces = 2"]
  tab.click("Pyrite")
  expect tab.texts(css(".stage h2")) == ["Pyrite"]
  expect tab.texts(css(".euler")) == ["20 corners − 30 edges + 12 faces = 2"]
  expect tab.count(css(".specimen polygon")) == 12 and tab.count(css(".specimen .front")) == 6
  expect tab.texts(css(".shelf [aria-pressed=true]")) == ["Pyrite"]
}

test "the README's example goes as it says" {
  tab = open_tab("/")
  expect tab.texts(css(".family h3")) == ["Cube \{100}", "Octahedron \{111}"]
  expect tab.texts(css(".euler")) == ["24 corners − 36 edges + 14 faces = 2"]
  tab.press_in(octahedron, "end")
  expect tab.texts(css(".stage h2")) == ["Cube"] and tab.texts(css(".share"))[1] == "Grown out"
  tab.press("home")
  expect tab.texts(css(".stage h2")) == ["Octahedron"]
  expect tab.texts(css(".euler")) == ["6 corners − 12 edges + 8 faces = 2"]
  expect tab.texts(css(".tally")) == ["1 piece and 5 tabs, on 1 sheet"]
  expect tab.is_enabled("Print") and tab.is_visible("80 mm from tip to tip")
  tab.set_printing(true)
  expect tab.texts(css(".printout .title")) == ["Octahedron, 80 mm · sheet 1 of 1"]
  expect tab.count(css(".printout .panels polygon")) == 8 and tab.is_visible("50 mm")
}

test "one slider turns a cube into an octahedron" {
  tab = open_tab("/")
  tab.type(octahedron, "180")
  expect tab.texts(css(".stage h2")) == ["Cube"]
  expect tab.texts(css(".share")) == ["6 faces, 100% of the surface", "Grown out"]
  expect tab.texts(css(".distance")) == ["at 1.00", "at 1.73"]

  // A cuboctahedron's squares have 6 parts of its area, and its triangles 2√3.
  tab.type(octahedron, "120")
  expect tab.texts(css(".euler")) == ["12 corners − 24 edges + 14 faces = 2"]
  expect tab.texts(css(".share")) == ["6 faces, 63% of the surface", "8 faces, 37% of the surface"]
  expect tab.is_visible("Modified by an octahedron.")

  tab.type(octahedron, "61")
  expect tab.texts(css(".stage h2")) == ["Octahedron"] and tab.is_visible("Modified by a cube.")
  expect tab.texts(css(".share"))[0] == "6 faces, under 1% of the surface"
  tab.type(octahedron, "60")
  expect tab.texts(css(".euler")) == ["6 corners − 12 edges + 8 faces = 2"]
}

// The other tests of cutting run as native code. A fourth index of 17 makes the largest products.
test "the steepest faces at their farthest are cut exactly in the browser too" {
  tab = open_tab("/?crystal=d6h.beryl.green.9_8_1_2434")
  expect tab.texts(css(".distance")) == ["at 2.50"]
  expect tab.texts(css(".euler")) == ["14 corners − 36 edges + 24 faces = 2"]
}

test "clicking and typing at random breaks nothing" {
  set_time_limit(120s)
  tab = open_tab("/")
  tab.set_frame_rate(2)
  tab.run_random_steps(60)
}
