import test_tabs { BrowserTab, css, open_tab, wait }
import ./views/driving { octahedron }

with test_tabs

test "the page opens on fluorite, and the shelf swaps it for another specimen" {
  tab = open_tab("/")
  expect tab.texts(css(".stage h2")) == ["Fluorite"]
  expect tab.texts(css(".euler")) == ["24 corners − 36 edges + 14 faces = 2"]
  tab.click("Pyrite")
  expect tab.texts(css(".stage h2")) == ["Pyrite"]
  expect tab.texts(css(".euler")) == ["20 corners − 30 edges + 12 faces = 2"]
  expect tab.count(css(".specimen polygon")) == 12 and tab.count(css(".specimen .front")) == 6
  expect tab.texts(css(".shelf [aria-pressed=true]")) == ["Pyrite"]
}

test "one slider turns a cube into an octahedron" {
  tab = open_tab("/")
  tab.type(octahedron, "180")
  expect tab.texts(css(".stage h2")) == ["Cube"]
  expect tab.texts(css(".share")) == ["6 faces, 100% of the surface", "Grown out"]
  expect tab.texts(css(".distance")) == ["at 1.00", "at 1.73"]

  // A cuboctahedron's squares have 6 parts of its area, and its triangles 2√3.
  tab.type(octahedron, "120")
  expect tab.texts(css(".euler")) == ["12 corners − 24 edges + 14 faces = 2"]
  expect tab.texts(css(".share")) == ["6 faces, 63% of the surface", "8 faces, 37% of the surface"]
  expect tab.is_visible("Modified by an octahedron.")

  tab.type(octahedron, "61")
  expect tab.texts(css(".stage h2")) == ["Octahedron"] and tab.is_visible("Modified by a cube.")
  expect tab.texts(css(".share"))[0] == "6 faces, under 1% of the surface"
  tab.type(octahedron, "60")
  expect tab.texts(css(".euler")) == ["6 corners − 12 edges + 8 faces = 2"]
}

// The other tests of cutting run as native code. A fourth index of 17 makes the largest products.
test "the steepest faces at their farthest are cut exactly in the browser too" {
  tab = open_tab("/?crystal=d6h.beryl.green.9_8_1_2434")
  expect tab.texts(css(".distance")) == ["at 2.50"]
  expect tab.texts(css(".euler")) == ["14 corners − 36 edges + 24 faces = 2"]
}

test "a slider's dashes start where its family grows out" {
  tab = open_tab("/")

  // That's at √3, on a slider that goes from 0.25 to 2.5.
  expect (tab.attribute(css(".family:nth-child(2)"), "style") else "").contains("65.9%")
}

test "a lower symmetry keeps only the faces that it relates" {
  tab = open_tab("/")
  tab.type("Class", "Hextetrahedral (-43m)")
  expect tab.texts(css(".form-name")) == ["Cube", "Tetrahedron"]
  expect tab.texts(css(".euler")) == ["16 corners − 24 edges + 10 faces = 2"]
  tab.type("System", "Tetragonal")
  expect tab.texts(css(".form-name")) == ["Tetragonal prism", "Tetragonal dipyramid"]
  expect tab.value("Class") == "d4h" and tab.value("Axes") == "zircon"
}

test "other axes reshape the crystal" {
  tab = open_tab("/")
  tab.click("Anatase")
  expect tab.texts(css(".euler")) == ["12 corners − 20 edges + 10 faces = 2"]

  // On zircon's squat axes, the tips are only 0.81 from the center, short of the pinacoid at 1.2.
  tab.type("Axes", "Of zircon")
  expect tab.texts(css(".euler")) == ["6 corners − 12 edges + 8 faces = 2"]
}

test "two families that a higher symmetry merges make their faces once" {
  tab = open_tab("/")
  tab.click("Sphalerite")
  tab.type("Class", "Hexoctahedral (m-3m)")
  expect tab.texts(css(".share"))
    == ["8 faces, 98% of the surface", "Repeats another family", "6 faces, 2% of the surface"]
}

test "resting on a family's name dims the other faces" {
  tab = open_tab("/")
  tab.hover(css(".form-name", text: "Cube"))
  expect tab.count(css(".specimen .dimmed")) == 8
  tab.hover(css("h1"))
  expect tab.count(css(".specimen .dimmed")) == 0
}

test "so does going to its name with the Tab key" {
  tab = open_tab("/")
  tab.press_in("Distance of cube 100", "tab")
  expect tab.count(css(".specimen .dimmed")) == 6
  tab.press("tab")
  expect tab.count(css(".specimen .dimmed")) == 0
}

// The positions of the specimen's faces that are dimmed.
fn dimmed(tab: BrowserTab) -> List<Int> {
  List
    .filled_by(tab.count(css(".specimen polygon")), i => i)
    .filter(i => tab.count(css(".specimen polygon.dimmed:nth-child({i + 1})")) == 1)
}

test "whatever the pointer picks out from any part of a row, so does one of the Tab key's stops" {
  set_time_limit(120s)
  tab = open_tab("/")
  tab.click("Spin")
  tab.click(each("Sphalerite", "Amazonite"))
  rows = tab.count(css(".family"))
  var by_pointer = Set<List<Int>>(), by_keys = Set<List<Int>>()
  for row in 1..=rows {
    for part in 1..=tab.count(css(".family:nth-child({row}) > *")) {
      tab.hover(css(".family:nth-child({row}) > :nth-child({part})"))
      by_pointer.add(dimmed(tab))
    }
  }

  tab.hover(css("h1"))
  tab.focus("Class")
  while not tab.is_focused("Add a family") {
    tab.press("tab")
    by_keys.add(dimmed(tab))
  }

  expect by_pointer.size == rows + 1 and by_keys == by_pointer
}

test "a whole drag of a slider is one step to undo" {
  tab = open_tab("/")
  tab.point_at(octahedron, 60, 10)
  tab.pointer_down()
  tab.point_at(octahedron, 90, 10)
  tab.point_at(octahedron, 250, 10)
  tab.pointer_up()
  tab.click("Remove cube 100")
  expect tab.texts(css(".stage h2")) == ["Octahedron"]
  tab.click("Undo")
  expect tab.texts(css(".stage h2")) == ["Cube"]
  tab.press("ctrl+z")
  expect tab.value(octahedron) == "140" and tab.is_disabled("Undo")
  tab.click("Redo")
  expect tab.texts(css(".stage h2")) == ["Cube"]
}

const dodecahedron = "Distance of rhombic dodecahedron 110"

// How far a slider's thumb is from its left end, in pixels. The thumb is 16 wide.
fn thumb_of(tab: BrowserTab, slider: Str) -> F64 {
  [least, most, now] = [
    tab.attribute(slider, "min"),
    tab.attribute(slider, "max"),
    tab.value(slider),
  ].filter_map(it => it?.to_float()) else panic("a slider has three numbers")
  8.0 + (tab.bounding_box(slider).width - 16.0) * (now - least) / (most - least)
}

test "a slider that's let go where it started leaves the net as it was" {
  tab = open_tab("/")
  tab.click("Garnet")
  (before, thumb) = (tab.texts(css(".tally")), thumb_of(tab, dodecahedron))
  tab.point_at(dodecahedron, thumb, 10)
  tab.pointer_down()
  tab.point_at(dodecahedron, thumb + 30.0, 10)
  expect tab.texts(css(".tally")) != before
  tab.point_at(dodecahedron, thumb, 10)
  tab.pointer_up()
  expect tab.texts(css(".stage h2")) == ["Garnet"] and tab.texts(css(".tally")) == before
}

type Gesture = mouse | mouse_let_go_outside | finger | finger_interrupted

test "however and wherever a slide ends, the net is the one that the crystal's link gives" {
  set_time_limit(120s)
  tab = open_tab("/")
  tab.set_frame_rate(2)
  tab.click("Garnet")
  start = thumb_of(tab, dodecahedron)
  for gesture in Gesture.all {
    for end in [start + 2.0, start] {
      slide(tab, gesture, start, start + 30.0, end)
      tab.click("Copy link")
      friend = open_tab(tab.address(), browser: "friend")
      cuts = [tab, friend].map(it => it.attribute(css(".printout svg:first-child .cuts"), "d"))
      expect (gesture, cuts[0] == cuts[1]) == (gesture, true)
      friend.close()
      tab.click("Garnet")
    }
  }
}

fn slide(tab: BrowserTab, gesture: Gesture, from: F64, by_way_of: F64, to: F64) {
  if gesture is :mouse | :mouse_let_go_outside {
    tab.point_at(dodecahedron, from, 10)
    tab.pointer_down()
    tab.point_at(dodecahedron, by_way_of, 10)
    tab.point_at(dodecahedron, to, if gesture == :mouse { 10.0 } else { 200.0 })
    tab.pointer_up()
  } else {
    tab.finger_down(dodecahedron, from, 10)
    tab.finger_move(dodecahedron, by_way_of, 10)
    tab.finger_move(dodecahedron, to, 10)
    if gesture == :finger { tab.finger_up() } else { tab.cancel_touch() }
  }
}

test "a slider follows its family when the row above it is removed" {
  tab = open_tab("/")
  tab.resize(1280, 800)
  tab.type(octahedron, "250")
  tab.click("Remove cube 100")
  expect tab.bounding_box(octahedron).width > 0.0 and tab.value(octahedron) == "250"
}

test "playing a family goes to the octahedron and back to the cube, and is undone in one step" {
  set_time_limit(120s)
  tab = open_tab("/")
  tab.set_frame_rate(5)
  tab.click("Play octahedron 111")
  var counts = List<Text>()
  for _ in 0..40 {
    wait(200ms)
    counts.extend(tab.texts(css(".euler b:nth-of-type(3)")))
  }

  counts.dedup()
  expect counts == ["14", "8", "14", "6", "14"]
  tab.click("Pause octahedron 111")
  paused_at = tab.value(octahedron)
  wait(1s)
  expect tab.value(octahedron) == paused_at
  tab.click("Undo")
  expect tab.value(octahedron) == "140" and tab.is_disabled("Undo")
}

test "any other change stops a family that's playing" {
  set_time_limit(120s)
  tab = open_tab("/")
  tab.set_frame_rate(5)
  tab.click("Play octahedron 111")
  wait(1s)
  tab.click(each("Remove cube 100", "Remove octahedron 111", "Quartz", "Undo", "Add a family"))
  before = tab.texts(css(".distance"))
  wait(1s)
  expect tab.texts(css(".distance")) == before and tab.count(css("[data-tip=Pause]")) == 0
}

test "the page fits a phone" {
  tab = open_tab("/")
  tab.resize(360, 740)
  tab.click("Quartz")
  expect not tab.overflows_horizontally(css("html"))
}

test "in a narrow window, a control that the Tab key reaches isn't left behind the crystal" {
  tab = open_tab("/")
  tab.resize(375, 667)
  tab.focus("Print")
  while not tab.is_focused("Distance of cube 100") { tab.press("shift+tab") }
  expect not tab.bounding_box("Distance of cube 100").overlaps(tab.bounding_box(css(".stage")))
}

// `point_at` fails if anything else is at the point.
fn expect_focus_in_sight(tab: BrowserTab, window_height: Int) {
  box = tab.bounding_box(css(":focus"))

  // The net's preview can be taller than the window.
  (top, bottom) = (max(box.y, 0.0), min(box.y + box.height, F64(window_height)))
  expect bottom - top >= min(box.height, F64(window_height)) / 2.0
  if tab.is_focused(css(".specimen")) {
    tab.point_at(css(":focus"), 0, 0)
  } else {
    tab.point_at(css(":focus"), box.width / 2.0, (top + bottom) / 2.0 - box.y)
  }

  expect tab.bounding_box(css(":focus")) == box
}

test "in a window of any shape, each of the Tab key's stops is in sight, forward and back" {
  set_time_limit(120s)
  (width, height) = each((375, 667), (640, 320), (700, 500), (800, 600), (1280, 800))
  tab = open_tab("/")
  tab.set_frame_rate(2)
  tab.click("Spin")
  tab.resize(width, height)
  tab.focus("System")
  for (key, last) in [("tab", "Zoom in"), ("shift+tab", "System")] {
    while not tab.is_focused(last) {
      tab.press(key)
      expect_focus_in_sight(tab, height)
    }
  }
}

test "clicking and typing at random breaks nothing" {
  set_time_limit(120s)
  tab = open_tab("/")
  tab.set_frame_rate(2)
  tab.run_random_steps(60)
}
