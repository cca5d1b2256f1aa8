import test_tabs { BrowserTab, css, open_blank_tab, open_tab, wait }
import ../paper/polygon { V2 }
import ./driving { octahedron }
import ./reading { points_of }

with test_tabs

test "a cube's net has six squares of the right size, and seven numbered pairs" {
  tab = open_tab("/")
  tab.type(octahedron, "180")
  expect tab.texts(css(".tally")) == ["1 piece and 7 tabs, on 1 sheet"]
  expect tab.count(css(".preview .panels polygon")) == 6
    and tab.count(css(".preview .glue-tab")) == 7
  for numbers in [".preview .tab-numbers text", ".preview .edge-numbers text"] {
    expect tab.texts(css(numbers)).sorted() == ["1", "2", "3", "4", "5", "6.", "7"]
  }

  expect tab.texts(css(".preview .title")) == ["Cube, 80 mm · sheet 1 of 1"]
  square = points_of(tab, ".preview .panels polygon:first-child", "points")
  expect (square[0] - square[1]).length().is_near(46.19, 0.02)
  expect (tab.attribute(css(".preview .folds"), "d") else "").bytes.count(it => it == 'M') == 12
  expect (tab.attribute(css(".preview .cuts"), "d") else "").bytes.count(it => it == 'M') == 28
}

test "a large model runs over several sheets, and the preview copes when it shrinks again" {
  tab = open_tab("/")
  tab.type(octahedron, "180")
  tab.type("Model size", "160")
  expect tab.texts(css(".tally")) == ["3 pieces and 9 tabs, on 3 sheets"]
  var faces = tab.texts(css(".preview .face-label"))
  for _ in 0..2 {
    tab.click("Next sheet")
    faces.extend(tab.texts(css(".preview .face-label")))
  }

  // Opposite faces differ only by a bar, which isn't part of the text.
  expect faces.sorted() == ["(001)", "(001)", "(010)", "(010)", "(100)", "(100)"]
  expect tab.texts(css(".preview .title")) == ["Cube, 160 mm · sheet 3 of 3"]
  expect tab.is_disabled("Next sheet")
  tab.type("Model size", "40")
  expect tab.texts(css(".preview .title")) == ["Cube, 40 mm · sheet 1 of 1"]
}

test "the sheets can be leafed through both ways, and sizing or unfolding is no step for Undo" {
  tab = open_tab("/?crystal=oh.cube.red.1_1_0_85.2_1_1_155")
  tab.type("Model size", "160")
  tab.type("How far unfolded", "250")
  expect tab.is_disabled("Undo") and tab.is_disabled("Previous sheet")
  for button in ["Next sheet", "Next sheet", "Previous sheet"] { tab.click(button) }
  expect tab.is_visible("Sheet 2 of 3")
  expect tab.texts(css(".preview .title")) == ["Garnet, 160 mm · sheet 2 of 3"]
}

test "edges that are too short to fold get a warning" {
  tab = open_tab("/")

  // The little triangles have sides of 2.8 mm at first, and then of 4.2.
  tab.type(octahedron, "175")
  expect tab.is_visible(css(".fiddly"))
  tab.type("Model size", "120")
  expect not tab.is_visible(css(".fiddly"))
}

fn depth_of(corners: [V2]) -> F64 {
  fold = corners[1] - corners[0]
  depths = corners.map(it => fold.cross(it - corners[0]).abs() / fold.length())
  depths.max() else panic("a tab has corners")
}

// Leafs through the sheets, and returns how many tabs they have, and how many of them are under 3
// mm deep or have a number under 1.8 mm.
fn measure_tabs(tab: BrowserTab) -> (Int, Int) {
  var count = 0, short = Set<Text>()
  loop {
    for kind in ["tab", "edge"] {
      for i, number in tab.texts(css(".preview .{kind}-numbers text")) {
        size = tab.attribute(css(".preview .{kind}-numbers text:nth-child({i + 1})"), "font-size")
        if (size?.to_float() else panic("a number has a size")) < 1.8 { short.add(number) }
        if kind == "edge" { continue }

        count += 1
        points = points_of(tab, ".preview .glue-tab:nth-child({i + 1})", "points")
        if depth_of(points) < 3.0 { short.add(number) }
      }
    }

    if not tab.is_visible("Next sheet") or tab.is_disabled("Next sheet") { break }
    tab.click("Next sheet")
  }

  (count, short.size)
}

test "the tabs of an emerald and of a large zircon can be glued, and their numbers read" {
  set_time_limit(120s)
  (mineral, size, tabs_less_pieces) = each(("Emerald", "80", 58), ("Zircon", "160", 48))
  tab = open_tab("/")
  tab.click(mineral)
  tab.type("Model size", size)
  pieces = tab.texts(css(".tally"))[0].cut(' ').0.to_int() else panic("the pieces come first")
  expect measure_tabs(tab) == (tabs_less_pieces + pieces, 0)
  expect not tab.is_visible(css(".fiddly"))
}

test "edges of 4.2 mm have room for full tabs and numbers" {
  tab = open_tab("/?crystal=oh.cube.violet.1_0_0_60.1_1_1_175")
  tab.type("Model size", "120")
  expect measure_tabs(tab) == (24, 0) and not tab.is_visible(css(".fiddly"))
}

test "edges of 0.55 mm still print, and the warning counts their tabs" {
  tab = open_tab("/?crystal=oh.cube.violet.1_0_0_60.1_1_1_179")
  expect tab.count(css(".preview .panels polygon")) == 14

  // Each of the eight triangles hangs by one side, and has two that are cut.
  expect measure_tabs(tab) == (23, 16)
  expect tab.texts(css(".fiddly")) == [
    "16 tabs are under 3 mm deep or have numbers under 1.8 mm. Some edges are under 3 mm, and will be hard to fold. Try a larger model, or let the smallest faces grow out.",
  ]
}

test "a face that's too small for its numbers gets a warning, though no edge is short" {
  tab = open_tab("/")
  tab.click("Gypsum")
  tab.type("Model size", "35")
  (_, short) = measure_tabs(tab)
  expect tab.texts(css(".fiddly")) == [
    "{short} tabs are under 3 mm deep or have numbers under 1.8 mm. Try a larger model, or let the smallest faces grow out.",
  ]

  tab.click("Sulfur")
  tab.type("Model size", "45")
  expect measure_tabs(tab).1 == 1
  expect tab.texts(css(".fiddly"))[0].starts_with("1 tab is under 3 mm deep or has a number under")
}

test "the net can be left white, and an open crystal can't be printed" {
  tab = open_tab("/")
  tab.click("Remove octahedron 111")
  first_face = css(".preview .panels polygon:first-child")
  tab.click("Green")
  expect tab.attribute(first_face, "fill") == "hsl(146 60% 85%)"
  tab.click("In color")
  expect tab.attribute(first_face, "fill") == "hsl(146 60% 100%)" and not tab.is_disabled("Print")
  tab.click("Remove cube 100")
  expect tab.is_disabled("Print")
}

test "on paper there's nothing but the sheets, at their true size" {
  tab = open_tab("/")
  tab.type(octahedron, "180")
  tab.type("Model size", "160")
  expect tab.is_visible(css("h1")) and not tab.is_visible(css(".printout"))
  tab.set_printing(true)
  expect not tab.is_visible(css("h1")) and tab.count(css(".printout .glue-tab")) == 9

  // At 96 pixels to the inch, 190 by 250 mm is 718 by 945.
  boxes = tab.bounding_boxes(css(".printout svg"))
  expect boxes.map(it => (it.width.round(), it.height.round())) == List.filled(3, (718.0, 945.0))
}

test "a tab's number and its partner are in different places" {
  tab = open_tab("/")
  tab.type(octahedron, "180")
  var places = Set<Text>()
  for kind in ["tab", "edge"] {
    for i in 1..=7 {
      places.add(
        tab.attribute(css(".preview .{kind}-numbers text:nth-child({i})"), "transform") else ""
      )
    }
  }

  expect places.size == 14
}

test "the zoom buttons cover neither the ruler nor any other part of the sheet" {
  tab = open_blank_tab()
  (width, height) = each((360, 740), (1280, 800))
  if width == 360 { tab.add_touch_screen() }
  tab.visit("/")
  tab.resize(width, height)
  expect tab.bounding_box("Zoom in").overlaps(tab.bounding_box(css(".preview")))
  for part in [".preview .ruler", ".preview .sheet-of-paper"] {
    for button in ["Zoom in", "Zoom out", "Show all"] {
      expect not tab.bounding_box(button).overlaps(tab.bounding_box(css(part)))
    }
  }
}

const side_in = "Printed side in"

const fold_back =
  "Cut the solid lines and fold the dashed ones back. Glue each tab under the edge with its number."

const fold_toward_you = "Cut the solid lines. Fold the dashed ones toward you. Glue each tab inside the edge with its number."

fn instructions(tab: BrowserTab, within: Str) -> List<Text> {
  tab.texts(css("{within} .legend text:nth-child(2)"))
}

fn expect_side_in(tab: BrowserTab) {
  expect tab.is_checked(side_in) and instructions(tab, ".preview") == [fold_toward_you]
}

// The lines and the words of a net that has one sheet.
fn sheet_in(tab: BrowserTab, within: Str) -> (List<Text?>, List<Text>) {
  lines = [".cuts", ".folds"].map(it => tab.attribute(css("{within} {it}"), "d"))
  (lines, tab.texts(css("{within} text")))
}

test "Printed side in changes fluorite's sheet but not its counts, and switching back restores it" {
  tab = open_tab("/")
  before = sheet_in(tab, ".preview")
  expect not tab.is_checked(side_in) and instructions(tab, ".preview") == [fold_back]
  tab.click(side_in)
  expect_side_in(tab)
  expect tab.texts(css(".tally")) == ["1 piece and 23 tabs, on 1 sheet"]
  after = sheet_in(tab, ".preview")
  expect after.0 != before.0 and not after.1.has(fold_back)
  tab.set_printing(true)
  expect sheet_in(tab, ".printout") == after
  tab.set_printing(false)
  tab.click(side_in)
  expect sheet_in(tab, ".preview") == before
}

test "garnet has the same counts and warning whichever side is in" {
  set_time_limit(120s)
  tab = open_tab("/")
  tab.click("Garnet")
  if each(false, true) { tab.click(side_in) }
  tab.type("Model size", "60")
  expect tab.texts(css(".fiddly"))[0].starts_with("2 tabs are under") and measure_tabs(tab).1 == 2
  tab.type("Model size", "80")
  expect not tab.is_visible(css(".fiddly"))
  expect tab.texts(css(".tally")) == ["6 pieces and 66 tabs, on 2 sheets"]
}

test "Printed side in outlasts other changes, but isn't in Undo, a link, the shelf or a reload" {
  set_time_limit(120s)
  tab = open_tab("/")
  tab.set_frame_rate(2)
  tab.click("Copy link")
  link = tab.copied()
  tab.click(side_in)
  tab.click("Copy link")
  expect tab.is_disabled("Undo") and link is not none and tab.copied() == link
  for step in ["Garnet", "Undo", "Green", "Keep on the shelf", "In color"] {
    tab.click(step)
    expect_side_in(tab)
  }

  expect tab.attribute(css(".preview .panels polygon:first-child"), "fill")?.ends_with(" 100%)")
    == true
  tab.type("Model size", "100")
  expect_side_in(tab)
  wait(1s)
  tab.reload()
  tab.click(css(".shelf li:first-child .niche"))
  expect not tab.is_checked(side_in) and instructions(tab, ".preview") == [fold_back]
}

test "Printed side in is still on when a net that was lost comes back" {
  tab = open_tab("/")
  tab.click(side_in)
  tab.click("Remove cube 100")
  tab.click("Remove octahedron 111")
  expect tab.is_disabled("Print") and tab.count(css(".sheet-of-paper")) == 0
  tab.click("Undo")
  expect_side_in(tab)
  expect not tab.is_disabled("Print") and tab.count(css(".preview .panels polygon")) == 8
}

// The outline of each of quartz's faces on the screen, and then its table of angles.
fn quartz_on_screen(tab: BrowserTab) -> (List<Text?>, List<Text>) {
  faces = List.filled_by(30, i => css(".specimen > g > polygon:nth-of-type({i + 1})"))
  (faces.map(it => tab.attribute(it, "points")), tab.texts(css(".angles td")))
}

test "Printed side in changes neither the crystal, nor how it unfolds, nor its angles" {
  set_time_limit(120s)
  tab = open_tab("/")
  tab.click("Spin")
  tab.click("Quartz")
  tab.type("How far unfolded", each("0", "250", "500"))
  before = quartz_on_screen(tab)
  tab.click(side_in)
  expect quartz_on_screen(tab) == before and before.0.all(it => it is not none)
}

test "the paper's two switches fit side by side, on a phone and in the narrowest drawer" {
  (width, height) = each((320, 640), (1280, 800))
  tab = open_tab("/")
  tab.resize(width, height)
  [color, side] = tab.bounding_boxes(css(".switches label")) else panic("there are two switches")
  expect color.y == side.y and not color.overlaps(side)
  expect not tab.overflows_horizontally(css(".switches"))
}
