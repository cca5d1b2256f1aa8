import test_tabs { BrowserTab, css, open_tab }
import ./views/driving { octahedron }

with test_tabs

test "the page opens on fluorite, and the shelf swaps it for another specimen" {
  tab = open_tab("/")
  expect tab.texts(css(".stage h2")) == ["Fluorite"]
  expect tab.texts(css(".euler")) == ["24 corners − 36 edges + 14 faces = 2"]
  tab.click("Pyrite")
  expect tab.texts(css(".stage h2")) == ["Pyrite"]
  expect tab.texts(css(".euler")) == ["20 corners − 30 edges + 12 faces = 2"]
  expect tab.count(css(".specimen polygon")) == 12 and tab.count(css(".specimen .front")) == 6
  expect tab.texts(css(".shelf [aria-pressed=true]")) == ["Pyrite"]
}

test "one slider turns a cube into an octahedron" {
  tab = open_tab("/")
  tab.type(octahedron, "180")
  expect tab.texts(css(".stage h2")) == ["Cube"]
  expect tab.texts(css(".share")) == ["6 faces, 100% of the surface", "Grown out"]
  expect tab.texts(css(".distance")) == ["at 1.00", "at 1.73"]

  // A cuboctahedron's squares have 6 parts of its area, and its triangles 2√3.
  tab.type(octahedron, "120")
  expect tab.texts(css(".euler")) == ["12 corners − 24 edges + 14 faces = 2"]
  expect tab.texts(css(".share")) == ["6 faces, 63% of the surface", "8 faces, 37% of the surface"]
  expect tab.is_visible("Modified by an octahedron.")

  tab.type(octahedron, "61")
  expect tab.texts(css(".stage h2")) == ["Octahedron"] and tab.is_visible("Modified by a cube.")
  expect tab.texts(css(".share"))[0] == "6 faces, under 1% of the surface"
  tab.type(octahedron, "60")
  expect tab.texts(css(".euler")) == ["6 corners − 12 edges + 8 faces = 2"]
}

// The other tests of cutting run as native code. A fourth index of 17 makes the largest products.
test "the steepest faces at their farthest are cut exactly in the browser too" {
  tab = open_tab("/?crystal=d6h.beryl.green.9_8_1_2434")
  expect tab.texts(css(".distance")) == ["at 2.50"]
  expect tab.texts(css(".euler")) == ["14 corners − 36 edges + 24 faces = 2"]
}

test "the page fits a phone" {
  tab = open_tab("/")
  tab.resize(360, 740)
  tab.click("Quartz")
  expect not tab.overflows_horizontally(css("html"))
}

test "in a narrow window, a control that the Tab key reaches isn't left behind the crystal" {
  tab = open_tab("/")
  tab.resize(375, 667)
  tab.focus("Print")
  while not tab.is_focused("Distance of cube 100") { tab.press("shift+tab") }
  expect not tab.bounding_box("Distance of cube 100").overlaps(tab.bounding_box(css(".stage")))
}

// `point_at` fails if anything else is at the point.
fn expect_focus_in_sight(tab: BrowserTab, window_height: Int) {
  box = tab.bounding_box(css(":focus"))

  // The net's preview can be taller than the window.
  (top, bottom) = (max(box.y, 0.0), min(box.y + box.height, F64(window_height)))
  expect bottom - top >= min(box.height, F64(window_height)) / 2.0
  if tab.is_focused(css(".specimen")) {
    tab.point_at(css(":focus"), 0, 0)
  } else {
    tab.point_at(css(":focus"), box.width / 2.0, (top + bottom) / 2.0 - box.y)
  }

  expect tab.bounding_box(css(":focus")) == box
}

test "in a window of any shape, each of the Tab key's stops is in sight, forward and back" {
  set_time_limit(120s)
  (width, height) = each((375, 667), (640, 320), (700, 500), (800, 600), (1280, 800))
  tab = open_tab("/")
  tab.set_frame_rate(2)
  tab.click("Spin")
  tab.resize(width, height)
  tab.focus("System")
  for (key, last) in [("tab", "Zoom in"), ("shift+tab", "System")] {
    while not tab.is_focused(last) {
      tab.press(key)
      expect_focus_in_sight(tab, height)
    }
  }
}

test "clicking and typing at random breaks nothing" {
  set_time_limit(120s)
  tab = open_tab("/")
  tab.set_frame_rate(2)
  tab.run_random_steps(60)
}
