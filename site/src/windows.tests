// What stays in sight, in windows of each size and shape.
import test_tabs { BrowserTab, css, open_tab }
import ./views/driving { angle_row, open_still }

with test_tabs

test "the page fits a phone" {
  tab = open_tab("/")
  tab.resize(360, 740)
  tab.click("Quartz")
  expect not tab.overflows_horizontally(css("html"))
}

test "in a narrow window, a control that the Tab key reaches isn't left behind the crystal" {
  tab = open_tab("/")
  tab.resize(375, 667)
  tab.focus("Print")
  while not tab.is_focused("Distance of cube 100") { tab.press("shift+tab") }
  expect not tab.bounding_box("Distance of cube 100").overlaps(tab.bounding_box(css(".stage")))
}

// `point_at` fails if anything else is at the point.
fn expect_focus_in_sight(tab: BrowserTab, window_height: Int) {
  box = tab.bounding_box(css(":focus"))

  // The net's preview can be taller than the window.
  (top, bottom) = (max(box.y, 0.0), min(box.y + box.height, F64(window_height)))
  expect bottom - top >= min(box.height, F64(window_height)) / 2.0
  if tab.is_focused(css(".specimen")) {
    tab.point_at(css(":focus"), 0, 0)
  } else {
    tab.point_at(css(":focus"), box.width / 2.0, (top + bottom) / 2.0 - box.y)
  }

  expect tab.bounding_box(css(":focus")) == box
}

test "in a window of any shape, each of the Tab key's stops is in sight, forward and back" {
  set_time_limit(120s)
  (width, height) = each((375, 667), (640, 320), (700, 500), (800, 600), (1280, 800))
  tab = open_tab("/")
  tab.set_frame_rate(2)
  tab.click("Spin")
  tab.resize(width, height)
  tab.focus("System")
  for (key, last) in [("tab", "Zoom in"), ("shift+tab", "System")] {
    while not tab.is_focused(last) {
      tab.press(key)
      expect_focus_in_sight(tab, height)
    }
  }
}

test "in a window of any shape, the crystal is in sight beside each row that's tabbed to" {
  set_time_limit(120s)
  (width, height) = each((375, 667), (800, 600), (1150, 720), (1280, 800))
  tab = open_still()
  tab.resize(width, height)
  tab.click("Quartz")
  tab.focus(angle_row(1))
  for key in List.filled(12, "tab") + List.filled(12, "shift+tab") {
    tab.press(key)
    boxes = [":focus", ".specimen", ".angles thead"].map(it => tab.bounding_box(css(it)))
    expect boxes.all(it => it.y > -1.0 and it.y + it.height < F64(height + 1))
    expect not boxes[0].overlaps(boxes[1]) and boxes[0].y > boxes[2].y + boxes[2].height - 1.0
  }

  expect tab.is_focused(angle_row(1)) and not tab.overflows_horizontally(css(".angle-table"))
}

// Each part is wholly in the window, and the paper hasn't slid over it.
fn expect_in_sight(tab: BrowserTab, parts: [Text], window_height: Int) {
  paper = tab.bounding_box(css(".paper"))
  for part in parts {
    box = tab.bounding_box(part)
    is_inside = box.y > -1.0 and box.y + box.height < F64(window_height + 1)
    expect (part, is_inside and box.y + box.height < paper.y + 1.0) == (part, true)
  }
}

fn stage_parts() -> List<Text> {
  [css(".stage h2"), css(".specimen"), css(".euler"), "Spin", "Indices", "Unfold"]
}

test "in a small window, the page opens with the title, crystal, counts and buttons in sight" {
  set_time_limit(120s)
  (width, height) = each((1024, 768), (1024, 640), (800, 600))
  tab = open_still()
  tab.resize(width, height)
  expect_in_sight(tab, stage_parts(), height)
}

test "at 1024 by 768, the whole stage stays in sight as the angles are tabbed to, from either side" {
  set_time_limit(120s)
  (mineral, rows) = each(("Garnet", 3), ("Quartz", 13))
  tab = open_still()
  tab.resize(1024, 768)
  tab.click(mineral)
  tab.focus(css(".angle-table"))
  for number in 1..=rows {
    tab.press("tab")
    expect tab.is_focused(angle_row(number))
    expect_in_sight(tab, stage_parts() + [angle_row(number)], 768)
  }

  tab.press("tab")
  expect tab.is_focused("Print")
  tab.focus("Zoom in")
  while not tab.is_focused(angle_row(rows)) { tab.press("shift+tab") }
  expect_in_sight(tab, stage_parts() + [angle_row(rows)], 768)
}
