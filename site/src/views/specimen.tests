import test_tabs { BrowserTab, css, open_tab, wait }
import ../crystal/samples { mineral, solid_of }
import ../drawing/camera { Camera }
import ./driving { open_still }
import ./reading { expect_points, points_of, strokes_of }

with test_tabs

fn edges(tab: BrowserTab, kind: Str) -> Text {
  tab.attribute(css(".specimen .{kind}-edges"), "d") else ""
}

test "a cube has three hidden edges, and labels the three faces that show" {
  tab = open_still()
  tab.click("Remove octahedron 111")
  expect edges(tab, "hidden").bytes.count(it => it == 'M') == 3
  expect edges(tab, "seen").bytes.count(it => it == 'M') == 9
  expect tab.count(css(".specimen text")) == 0
  tab.click("Indices")
  expect tab.texts(css(".specimen text")).sorted() == ["001", "010", "100"]
  expect tab.count(css(".specimen .barred")) == 0

  // From below, the top gives way to the bottom, whose index has a bar.
  for _ in 0..4 { tab.press_in(css(".specimen"), "up") }
  expect tab.count(css(".specimen .barred")) == 1
}

test "as a mineral is turned, its faces are drawn in place, with dashes for its hidden edges" {
  set_time_limit(120s)
  name = each("Sphalerite", "Quartz", "Amazonite")
  model = solid_of(mineral(name))
  tab = open_still()
  tab.click(name)
  for (keys, turn, tilt) in [(["right", "right"], -2.0, 16.0), (["up", "up"], -2.0, -4.0)] {
    for key in keys { tab.press_in(css(".specimen"), key) }
    drawn = Picture(model, Camera { turn, tilt })
    for (kind, lines) in [("hidden", drawn.hidden_edges), ("seen", drawn.seen_edges)] {
      path = ".specimen .{kind}-edges"
      expect_points(strokes_of(tab, path), lines.flat_map(it => [it.from, it.to]))
      expect (tab.attribute(css(path), "stroke-dasharray") == "1.4 1.8") == (kind == "hidden")
    }

    for i, pane in drawn.panes {
      expect_points(points_of(tab, ".specimen polygon:nth-child({i + 1})", "points"), pane.points)
    }
  }
}

test "an arrow key turns the crystal, but not with Alt" {
  tab = open_still()
  at_first = edges(tab, "seen")
  tab.press_in(css(".specimen"), "alt+right")
  expect edges(tab, "seen") == at_first
  tab.press("right")
  expect edges(tab, "seen") != at_first
}

test "the crystal spins until it's dragged, and then stays where it's let go" {
  tab = open_tab("/")
  at_first = edges(tab, "seen")
  wait(200ms)
  expect edges(tab, "seen") != at_first
  tab.point_at(css(".specimen"), 100, 100)
  tab.pointer_down()
  at_press = edges(tab, "seen")
  tab.point_at(css(".specimen"), 160, 120)
  tab.pointer_up()
  let_go = edges(tab, "seen")
  tab.point_at(css(".specimen"), 40, 40)
  wait(200ms)
  expect let_go != at_press and edges(tab, "seen") == let_go
}

test "the crystal waits to be asked before it spins, for someone who prefers less motion" {
  tab = open_still()
  at_first = edges(tab, "seen")
  wait(200ms)
  expect edges(tab, "seen") == at_first
  tab.click("Spin")
  wait(200ms)
  expect edges(tab, "seen") != at_first
}

test "the crystal unfolds by itself, and can be turned back or stopped partway" {
  tab = open_tab("/")
  tab.set_frame_rate(10)
  tab.click("Unfold")
  wait(3s)
  expect tab.value("How far unfolded") == "500" and tab.count(css(".leaves .front")) == 14
  tab.click("Fold up")
  wait(500ms)
  tab.click("Unfold")
  tab.type("How far unfolded", "300")
  tab.click("Pyrite")
  wait(1s)
  expect tab.value("How far unfolded") == "300" and tab.count(css(".leaves polygon")) == 12
  tab.click("Fold up")
  wait(3s)
  expect tab.count(css(".leaves")) == 0 and edges(tab, "hidden") != ""
}
