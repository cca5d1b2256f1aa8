// What a finger, the mouse and the keys do to the page's sliders, and to Undo.
import test_tabs { BrowserTab, css, open_blank_tab, wait }

with test_tabs

const octahedron = "Distance of octahedron 111"
const fluorite = "/?crystal=oh.cube.violet.1_0_0_60.1_1_1_140"

fn open_phone() -> BrowserTab {
  tab = open_blank_tab()
  tab.add_touch_screen()
  tab.resize(390, 800)
  tab.set_frame_rate(2)
  tab.visit(fluorite)
  tab
}

// Puts a finger `along` a slider, from 0 to 1, moves it by `right` and `down` pixels, and leaves it
// there. Returns whether the page scrolled.
fn touch(tab: BrowserTab, slider: Str, along: F64, right: F64, down: F64) -> Bool {
  box = tab.bounding_box(slider)
  (x, y) = (box.width * along, box.height / 2.0)
  tab.finger_down(slider, x, y)
  top = tab.bounding_box(css("h1")).y
  if right != 0.0 or down != 0.0 { tab.finger_move(slider, x + right, y + down) }
  tab.bounding_box(css("h1")).y != top
}

fn scroll_from(tab: BrowserTab, slider: Str) {
  expect touch(tab, slider, 0.8, 0.0, -150.0)
  tab.finger_up()
}

fn distances(tab: BrowserTab) -> List<Text> { tab.texts(css(".distance")) }

test "a swipe that scrolls from a slider leaves the crystal, its size and its folding alone" {
  set_time_limit(120s)
  tab = open_phone()
  scroll_from(tab, octahedron)
  wait(1s)
  expect tab.value(octahedron) == "140" and distances(tab) == ["at 1.00", "at 1.35"]
  expect tab.texts(css(".share"))[1].starts_with("8 faces")
  expect tab.address() == fluorite and tab.is_disabled("Undo")
  scroll_from(tab, "How far unfolded")
  expect tab.value("How far unfolded") == "0" and tab.is_enabled("Spin")
  scroll_from(tab, "Model size")
  expect tab.value("Model size") == "80" and tab.is_visible("80 mm from tip to tip")
}

test "a sideways drag or a tap is one step, and a scroll takes nothing from Redo" {
  set_time_limit(120s)
  tab = open_phone()
  expect not touch(tab, octahedron, 0.5, -60.0, 0.0)
  dragged = distances(tab)
  expect dragged == ["at 1.00", "at 0.97"]
  tab.finger_up()
  tab.click("Undo")
  expect distances(tab) == ["at 1.00", "at 1.35"] and tab.is_disabled("Undo")
  scroll_from(tab, octahedron)
  tab.click("Redo")
  expect distances(tab) == dragged

  expect not touch(tab, octahedron, 0.8, 0.0, 0.0)
  tab.finger_up()
  expect distances(tab) == ["at 1.00", "at 2.09"]
  tab.click("Undo")
  expect distances(tab) == dragged
}
