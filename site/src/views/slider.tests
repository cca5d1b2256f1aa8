// What a finger, the mouse and the keys do to the page's sliders, and to Undo.
import random
import test_tabs { BrowserTab, css, open_blank_tab, open_tab, wait }
import ./driving { octahedron, rename }

with test_tabs

const fluorite = "/?crystal=oh.cube.violet.1_0_0_60.1_1_1_140"

fn open_phone() -> BrowserTab {
  tab = open_blank_tab()
  tab.add_touch_screen()
  tab.resize(390, 800)
  tab.set_frame_rate(2)
  tab.visit(fluorite)
  tab
}

// Puts a finger `along` a slider, from 0 to 1, moves it by `right` and `down` pixels, and leaves it
// there. Returns whether the page scrolled.
fn touch(tab: BrowserTab, slider: Str, along: F64, right: F64, down: F64) -> Bool {
  box = tab.bounding_box(slider)
  (x, y) = (box.width * along, box.height / 2.0)
  tab.finger_down(slider, x, y)
  top = tab.bounding_box(css("h1")).y
  if right != 0.0 or down != 0.0 { tab.finger_move(slider, x + right, y + down) }
  tab.bounding_box(css("h1")).y != top
}

fn scroll_from(tab: BrowserTab, slider: Str) {
  expect touch(tab, slider, 0.8, 0.0, -150.0)
  tab.finger_up()
}

fn distances(tab: BrowserTab) -> List<Text> { tab.texts(css(".distance")) }

test "a swipe that scrolls from a slider leaves the crystal, its size and its folding alone" {
  set_time_limit(120s)
  tab = open_phone()
  scroll_from(tab, octahedron)
  wait(1s)
  expect tab.value(octahedron) == "140" and distances(tab) == ["at 1.00", "at 1.35"]
  expect tab.texts(css(".share"))[1].starts_with("8 faces")
  expect tab.address() == fluorite and tab.is_disabled("Undo")
  scroll_from(tab, "How far unfolded")
  expect tab.value("How far unfolded") == "0" and tab.is_enabled("Spin")
  scroll_from(tab, "Model size")
  expect tab.value("Model size") == "80" and tab.is_visible("80 mm from tip to tip")
}

test "a sideways drag or a tap is one step, and a scroll takes nothing from Redo" {
  set_time_limit(120s)
  tab = open_phone()
  expect not touch(tab, octahedron, 0.5, -60.0, 0.0)
  dragged = distances(tab)
  expect dragged == ["at 1.00", "at 0.97"]
  tab.finger_up()
  tab.click("Undo")
  expect distances(tab) == ["at 1.00", "at 1.35"] and tab.is_disabled("Undo")
  scroll_from(tab, octahedron)
  tab.click("Redo")
  expect distances(tab) == dragged

  expect not touch(tab, octahedron, 0.8, 0.0, 0.0)
  tab.finger_up()
  expect distances(tab) == ["at 1.00", "at 2.09"]
  tab.click("Undo")
  expect distances(tab) == dragged
}

const sliders = ["Distance of cube 100", octahedron, "How far unfolded", "Model size"]

data Swipe { along: F64, right: F64, down: F64 }

// The first lifts the slider well clear of the window's foot, and the rest go down and up in turn.
const swipes = [
  Swipe { along: 0.02, right: 0.0, down: -150.0 },
  Swipe { along: 0.5, right: 0.0, down: 90.0 },
  Swipe { along: 0.35, right: 40.0, down: -90.0 },
  Swipe { along: 0.98, right: -40.0, down: 90.0 },
  Swipe { along: 0.8, right: -78.0, down: -80.0 },
  Swipe { along: 0.1, right: 78.0, down: 80.0 },
]

test "no touch that scrolls changes anything, from any part of any slider, in any direction" {
  set_time_limit(120s)
  tab = open_phone()
  expect tab.count(css("[type=range]")) == sliders.size
  (slider, has_history) = (each(sliders), each(false, true))
  if has_history {
    for button in ["Green", "Blue", "Undo"] { tab.click(button) }
  }

  wait(1s)
  before = tab.screen()
  for Swipe { along, right, down } in swipes {
    expect touch(tab, slider, along, right, down)

    // The address follows a crystal that has stopped changing.
    wait(500ms)
    tab.finger_up()
    wait(500ms)
    expect tab.screen() == before
  }

  if has_history {
    for (button, tint) in [("Redo", "blue"), ("Undo", "green"), ("Undo", "violet")] {
      tab.click(button)
      wait(500ms)
      expect tab.address() == fluorite.replace("violet", tint)
    }

    expect tab.is_disabled("Undo")
  }
}

test "a swipe on an exact diagonal either scrolls or slides, and never both" {
  set_time_limit(120s)
  tab = open_phone()
  has_scrolled = touch(tab, octahedron, 0.8, -80.0, -80.0)
  tab.finger_up()
  expect has_scrolled == (tab.value(octahedron) == "140")
}

test "a drag that the browser takes away is put back, with its link, and costs no step" {
  set_time_limit(120s)
  tab = open_phone()
  if each(false, true) {
    for button in ["Green", "Undo"] { tab.click(button) }
  }

  wait(1s)
  before = tab.screen()
  for slider in sliders {
    expect not touch(tab, slider, 0.9, -40.0, 0.0)
    wait(500ms)
    expect tab.screen() != before
    tab.cancel_touch()
    wait(500ms)
    expect tab.screen() == before
  }
}

test "a scroll from a slider doesn't stop what's moving by itself" {
  set_time_limit(120s)
  tab = open_phone()
  tab.click("Play octahedron 111")
  wait(1s)
  scroll_from(tab, each("Distance of cube 100", octahedron))
  tab.click("Pause octahedron 111")
  tab.click("Undo")
  expect distances(tab) == ["at 1.00", "at 1.35"] and tab.is_disabled("Undo")
  tab.click("Unfold")
  wait(1s)
  scroll_from(tab, "How far unfolded")
  wait(3s)
  expect tab.value("How far unfolded") == "500"
}

test "a tap or a sideways drag sets any slider, even after a scroll, and so does a key" {
  set_time_limit(120s)
  tab = open_phone()
  slider = each(sliders)
  scroll_from(tab, slider)
  expect not touch(tab, slider, 0.99, 0.0, 0.0)
  tab.finger_up()
  expect tab.value(slider) == tab.attribute(slider, "max")
  least = tab.attribute(slider, "min") else "0"
  expect not touch(tab, slider, 0.5, -tab.bounding_box(slider).width / 2.0, 10.0)
  expect tab.value(slider) == least
  tab.finger_up()
  expect touch(tab, slider, 0.5, 0.0, 90.0)
  tab.finger_up()
  expect tab.value(slider) == least
  tab.press_in(slider, "end")
  expect tab.value(slider) == tab.attribute(slider, "max")
}

test "a whole drag of a slider is one step to undo" {
  tab = open_tab("/")
  tab.point_at(octahedron, 60, 10)
  tab.pointer_down()
  tab.point_at(octahedron, 90, 10)
  tab.point_at(octahedron, 250, 10)
  tab.pointer_up()
  tab.click("Remove cube 100")
  expect tab.texts(css(".stage h2")) == ["Octahedron"]
  tab.click("Undo")
  expect tab.texts(css(".stage h2")) == ["Cube"]
  tab.press("ctrl+z")
  expect tab.value(octahedron) == "140" and tab.is_disabled("Undo")
  tab.click("Redo")
  expect tab.texts(css(".stage h2")) == ["Cube"]
}

const dodecahedron = "Distance of rhombic dodecahedron 110"

// How far a slider's thumb is from its left end, in pixels. The thumb is 16 wide.
fn thumb_of(tab: BrowserTab, slider: Str) -> F64 {
  [least, most, now] = [
    tab.attribute(slider, "min"),
    tab.attribute(slider, "max"),
    tab.value(slider),
  ].filter_map(it => it?.to_float()) else panic("a slider has three numbers")
  8.0 + (tab.bounding_box(slider).width - 16.0) * (now - least) / (most - least)
}

test "a slider that's let go where it started leaves the net as it was" {
  tab = open_tab("/")
  tab.click("Garnet")
  (before, thumb) = (tab.texts(css(".tally")), thumb_of(tab, dodecahedron))
  tab.point_at(dodecahedron, thumb, 10)
  tab.pointer_down()
  tab.point_at(dodecahedron, thumb + 30.0, 10)
  expect tab.texts(css(".tally")) != before
  tab.point_at(dodecahedron, thumb, 10)
  tab.pointer_up()
  expect tab.texts(css(".stage h2")) == ["Garnet"] and tab.texts(css(".tally")) == before
}

type Gesture = mouse | mouse_let_go_outside | finger | finger_interrupted

test "however and wherever a slide ends, the net is the one that the crystal's link gives" {
  set_time_limit(120s)
  tab = open_tab("/")
  tab.set_frame_rate(2)
  tab.click("Garnet")
  start = thumb_of(tab, dodecahedron)
  for gesture in Gesture.all {
    for end in [start + 2.0, start] {
      drag_dodecahedron(tab, gesture, start, start + 30.0, end)
      tab.click("Copy link")
      friend = open_tab(tab.address(), browser: "friend")
      cuts = [tab, friend].map(it => it.attribute(css(".printout svg:first-child .cuts"), "d"))
      expect (gesture, cuts[0] == cuts[1]) == (gesture, true)
      friend.close()
      tab.click("Garnet")
    }
  }
}

fn drag_dodecahedron(tab: BrowserTab, gesture: Gesture, from: F64, by_way_of: F64, to: F64) {
  if gesture is :mouse | :mouse_let_go_outside {
    tab.point_at(dodecahedron, from, 10)
    tab.pointer_down()
    tab.point_at(dodecahedron, by_way_of, 10)
    tab.point_at(dodecahedron, to, if gesture == :mouse { 10.0 } else { 200.0 })
    tab.pointer_up()
  } else {
    tab.finger_down(dodecahedron, from, 10)
    tab.finger_move(dodecahedron, by_way_of, 10)
    tab.finger_move(dodecahedron, to, 10)
    if gesture == :finger { tab.finger_up() } else { tab.cancel_touch() }
  }
}

fn hold(tab: BrowserTab, key: Str, repeats: Int) {
  tab.key_down(key)
  for _ in 0..repeats { tab.key_repeat(key) }
}

test "a key that's held to a slider's end is one step, and the crystals before it are still there" {
  set_time_limit(5m)
  tab = open_tab("/")
  tab.set_frame_rate(2)
  rename(tab, "Mine")
  tab.click("Garnet")
  tab.focus("Distance of trapezohedron 211")
  hold(tab, "right", 204)
  expect distances(tab)[1] == "at 2.45"
  for _ in 0..10 { tab.key_repeat("right") }
  tab.key_up("right")
  expect distances(tab)[1] == "at 2.50"
  tab.click("Undo")
  expect distances(tab)[1] == "at 1.05" and tab.texts(css(".stage h2")) == ["Garnet"]
  tab.click("Undo")
  expect tab.texts(css(".stage h2")) == ["Mine"]
  tab.click("Redo")
  tab.click("Redo")
  expect distances(tab)[1] == "at 2.50" and tab.is_disabled("Redo")
}

test "Undo takes back a key that's still held, and letting go of it then changes nothing" {
  tab = open_tab("/")
  tab.focus(octahedron)
  hold(tab, "right", 4)
  expect tab.value(octahedron) == "145"
  tab.press("ctrl+z")
  expect tab.value(octahedron) == "140" and tab.is_disabled("Undo")
  tab.key_up("right")
  expect tab.value(octahedron) == "140" and tab.is_disabled("Undo")
  tab.click("Redo")
  expect tab.value(octahedron) == "145"
}

test "separate presses of a key are separate steps" {
  tab = open_tab("/")
  for _ in 0..3 { tab.press_in(octahedron, "right") }
  expect tab.value(octahedron) == "143" and distances(tab)[1] == "at 1.38"
  tab.click("Undo")
  expect tab.value(octahedron) == "142" and distances(tab)[1] == "at 1.37"
  tab.click("Undo")
  tab.click("Undo")
  expect tab.texts(css(".stage h2")) == ["Fluorite"] and tab.is_disabled("Undo")
}

fn layers(tab: BrowserTab) -> List<Text> { sliders[..2].map(it => tab.value(it)) }

const keys = ["left", "right", "up", "down", "home", "end"]

// Holds any key on either family's slider, perhaps with another pressed meanwhile, and ends by
// letting go or by leaving the slider.
fn hold_at_random(tab: BrowserTab, edit rng: random.Rng) {
  (key, meanwhile) = (keys[rng.below(6)], (keys[..] + ["shift"])[rng.below(7)])
  tab.focus(sliders[rng.below(2)])
  hold(tab, key, rng.below(3))
  if meanwhile != key and rng.chance(0.4) { tab.press(meanwhile) }
  for _ in 0..rng.below(3) { tab.key_repeat(key) }
  match rng.below(4) {
    0 => tab.press("tab")
    1 => tab.click(css("h1"))
    else => {}
  }

  tab.key_up(key)
}

test "however a key is held, it's one step if it changes the crystal, and else none" {
  set_time_limit(120s)
  var rng = random.new(each(0..4))
  tab = open_tab("/")
  tab.set_frame_rate(2)
  var crystals = List.filled(1, layers(tab)), now = 0
  for _ in 0..40 {
    match rng.below(5) {
      0 => {
        tab.press("ctrl+z")
        now = max(now - 1, 0)
      }
      1 => {
        tab.press("ctrl+shift+z")
        now = min(now + 1, crystals.size - 1)
      }
      else => {
        hold_at_random(tab, edit rng)
        if layers(tab) != crystals[now] {
          now += 1
          crystals.truncate(now)
          crystals.push(layers(tab))
        }
      }
    }

    expect layers(tab) == crystals[now]
    expect (tab.is_enabled("Undo"), tab.is_enabled("Redo")) == (now > 0, now < crystals.size - 1)
  }

  for earlier in reverse crystals[..now] {
    tab.click("Undo")
    expect layers(tab) == earlier
  }

  expect tab.is_disabled("Undo")
}

test "Page Up or Page Down, held on a slider, is one step" {
  tab = open_tab("/")
  tab.set_frame_rate(2)
  tab.focus(octahedron)
  for key in ["pageup", "pagedown"] {
    hold(tab, key, 2)
    tab.key_up(key)
    expect tab.value(octahedron) != "140"
    tab.press("ctrl+z")
    expect tab.value(octahedron) == "140" and tab.is_disabled("Undo")
  }
}

test "a press that changes nothing is no step, and takes nothing from Redo" {
  tab = open_tab("/?crystal=oh.cube.violet.1_0_0_15.1_1_1_140")
  for button in ["Green", "Undo"] { tab.click(button) }
  tab.press_in("Distance of cube 100", "left")
  expect tab.is_disabled("Undo") and tab.is_enabled("Redo")
}

test "a key's net is the full one, while it's held and after" {
  tab = open_tab("/")
  tab.click("Garnet")
  tab.focus("Distance of trapezohedron 211")
  hold(tab, "right", 2)
  held = tab.attribute(css(".preview .cuts"), "d")
  tab.key_up("right")
  expect tab.attribute(css(".preview .cuts"), "d") == held
  wait(1s)
  tab.reload()
  expect tab.attribute(css(".preview .cuts"), "d") == held
}

test "two fingers that drag two sliders at once make at most a step each" {
  set_time_limit(120s)
  tab = open_phone()

  // This brings both into sight, so that the page doesn't move under the first finger.
  tab.focus(octahedron)
  for i, slider in sliders[..2] { tab.finger_down(slider, 150, 12, finger: i + 1) }
  for x in [180.0, 210.0] {
    for i, slider in sliders[..2] { tab.finger_move(slider, x, 12, finger: i + 1) }
  }

  for finger in [1, 2] { tab.finger_up(finger: finger) }
  expect layers(tab) == ["97", "168"]
  for _ in 0..2 { tab.press("ctrl+z") }
  expect layers(tab) == ["60", "140"] and tab.is_disabled("Undo")
}

test "a slide stops a family that's playing, and each of them is a step" {
  set_time_limit(120s)
  tab = open_tab("/")
  tab.set_frame_rate(5)
  tab.click("Play octahedron 111")
  wait(1s)
  tab.type("Distance of cube 100", "70")
  stopped_at = tab.value(octahedron)
  wait(1s)
  expect stopped_at != "140" and layers(tab) == ["70", stopped_at]
  tab.click("Undo")
  expect layers(tab) == ["60", stopped_at]
  tab.click("Undo")
  expect tab.texts(css(".stage h2")) == ["Fluorite"] and tab.is_disabled("Undo")
}

test "Undo keeps the last 200 steps" {
  set_time_limit(120s)
  tab = open_tab("/?crystal=oh.cube.violet.1_1_1_26")
  tab.set_frame_rate(2)
  tab.focus(octahedron)
  for _ in 0..201 { tab.press("right") }
  for _ in 0..200 { tab.press("ctrl+z") }
  expect tab.value(octahedron) == "27" and tab.is_disabled("Undo")
}
