// A family's row and its play button. Drags and keys on its slider are in slider.tests.
import test_tabs { BrowserTab, css, open_tab, wait }
import ./driving { octahedron }

with test_tabs

test "a slider's dashes start where its family grows out" {
  tab = open_tab("/")

  // That's at √3, on a slider that goes from 0.25 to 2.5.
  expect (tab.attribute(css(".family:nth-child(2)"), "style") else "").contains("65.9%")
}

test "resting on a family's name dims the other faces" {
  tab = open_tab("/")
  tab.hover(css(".form-name", text: "Cube"))
  expect tab.count(css(".specimen .dimmed")) == 8
  tab.hover(css("h1"))
  expect tab.count(css(".specimen .dimmed")) == 0
}

test "going to a family's name with the Tab key dims the other faces" {
  tab = open_tab("/")
  tab.press_in("Distance of cube 100", "tab")
  expect tab.count(css(".specimen .dimmed")) == 6
  tab.press("tab")
  expect tab.count(css(".specimen .dimmed")) == 0
}

// The positions of the specimen's faces that are dimmed.
fn dimmed(tab: BrowserTab) -> List<Int> {
  List
    .filled_by(tab.count(css(".specimen polygon")), i => i)
    .filter(i => tab.count(css(".specimen polygon.dimmed:nth-child({i + 1})")) == 1)
}

test "whatever the pointer picks out from any part of a row, so does one of the Tab key's stops" {
  set_time_limit(120s)
  tab = open_tab("/")
  tab.click("Spin")
  tab.click(each("Sphalerite", "Amazonite"))
  rows = tab.count(css(".family"))
  var by_pointer = Set<List<Int>>(), by_keys = Set<List<Int>>()
  for row in 1..=rows {
    for part in 1..=tab.count(css(".family:nth-child({row}) > *")) {
      tab.hover(css(".family:nth-child({row}) > :nth-child({part})"))
      by_pointer.add(dimmed(tab))
    }
  }

  tab.hover(css("h1"))
  tab.focus("Class")
  while not tab.is_focused("Add a family") {
    tab.press("tab")
    by_keys.add(dimmed(tab))
  }

  expect by_pointer.size == rows + 1 and by_keys == by_pointer
}

test "a slider follows its family when the row above it is removed" {
  tab = open_tab("/")
  tab.resize(1280, 800)
  tab.type(octahedron, "250")
  tab.click("Remove cube 100")
  expect tab.bounding_box(octahedron).width > 0.0 and tab.value(octahedron) == "250"
}

test "playing a family goes to the octahedron and back to the cube, and is undone in one step" {
  set_time_limit(120s)
  tab = open_tab("/")
  tab.set_frame_rate(5)
  tab.click("Play octahedron 111")
  var counts = List<Text>()
  for _ in 0..40 {
    wait(200ms)
    counts.extend(tab.texts(css(".euler b:nth-of-type(3)")))
  }

  counts.dedup()
  expect counts == ["14", "8", "14", "6", "14"]
  tab.click("Pause octahedron 111")
  paused_at = tab.value(octahedron)
  wait(1s)
  expect tab.value(octahedron) == paused_at
  tab.click("Undo")
  expect tab.value(octahedron) == "140" and tab.is_disabled("Undo")
}

test "any other change stops a family that's playing" {
  set_time_limit(120s)
  tab = open_tab("/")
  tab.set_frame_rate(5)
  tab.click("Play octahedron 111")
  wait(1s)
  tab.click(each("Remove cube 100", "Remove octahedron 111", "Quartz", "Undo", "Add a family"))
  before = tab.texts(css(".distance"))
  wait(1s)
  expect tab.texts(css(".distance")) == before and tab.count(css("[data-tip=Pause]")) == 0
}
