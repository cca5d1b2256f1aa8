import test_tabs { css, open_tab }

with test_tabs

const octahedron = "Distance of octahedron 111"

fn corners_of(points: Str) -> List<(F64, F64)> {
  points.split(' ').list().filter_map(pair => {
    (x, y) = pair.cut(',')
    (try x.to_float(), try (try y).to_float())
  })
}

test "a cube's net has six squares of the right size, and seven numbered pairs" {
  tab = open_tab("/")
  tab.type(octahedron, "180")
  expect tab.texts(css(".tally")) == ["1 piece and 7 tabs, on 1 sheet"]
  expect tab.count(css(".preview .panels polygon")) == 6
    and tab.count(css(".preview .glue-tab")) == 7
  for numbers in [".preview .tab-numbers text", ".preview .edge-numbers text"] {
    expect tab.texts(css(numbers)).sorted() == ["1", "2", "3", "4", "5", "6.", "7"]
  }

  expect tab.texts(css(".preview .title")) == ["Cube, 80 mm · sheet 1 of 1"]
  square = corners_of(tab.attribute(css(".preview .panels polygon:first-child"), "points") else "")
  expect (square[0].0 - square[1].0).hypot(square[0].1 - square[1].1).is_near(46.19, 0.02)
  expect (tab.attribute(css(".preview .folds"), "d") else "").bytes.count(it => it == 'M') == 12
  expect (tab.attribute(css(".preview .cuts"), "d") else "").bytes.count(it => it == 'M') == 28
}

test "a large model runs over several sheets, and the preview copes when it shrinks again" {
  tab = open_tab("/")
  tab.type(octahedron, "180")
  tab.type("Model size", "160")
  expect tab.texts(css(".tally")) == ["3 pieces and 9 tabs, on 3 sheets"]
  var faces = tab.texts(css(".preview .face-label"))
  for _ in 0..2 {
    tab.click("Next sheet")
    faces.extend(tab.texts(css(".preview .face-label")))
  }

  // Opposite faces differ only by a bar, which isn't part of the text.
  expect faces.sorted() == ["(001)", "(001)", "(010)", "(010)", "(100)", "(100)"]
  expect tab.texts(css(".preview .title")) == ["Cube, 160 mm · sheet 3 of 3"]
  expect tab.is_disabled("Next sheet")
  tab.type("Model size", "40")
  expect tab.texts(css(".preview .title")) == ["Cube, 40 mm · sheet 1 of 1"]
}

test "edges that are too short to fold get a warning" {
  tab = open_tab("/")

  // The little triangles have sides of 2.8 mm at first, and then of 4.2.
  tab.type(octahedron, "175")
  expect tab.is_visible(css(".fiddly"))
  tab.type("Model size", "120")
  expect not tab.is_visible(css(".fiddly"))
}

test "the net can be left white, and an open crystal can't be printed" {
  tab = open_tab("/")
  tab.click("Remove octahedron 111")
  first_face = css(".preview .panels polygon:first-child")
  tab.click("Green")
  expect tab.attribute(first_face, "fill") == "hsl(146 60% 85%)"
  tab.click("In color")
  expect tab.attribute(first_face, "fill") == "hsl(146 60% 100%)" and not tab.is_disabled("Print")
  tab.click("Remove cube 100")
  expect tab.is_disabled("Print")
}

test "on paper there's nothing but the sheets, at their true size" {
  tab = open_tab("/")
  tab.type(octahedron, "180")
  tab.type("Model size", "160")
  expect tab.is_visible(css("h1")) and not tab.is_visible(css(".printout"))
  tab.set_printing(true)
  expect not tab.is_visible(css("h1")) and tab.count(css(".printout .glue-tab")) == 9

  // At 96 pixels to the inch, 190 by 250 mm is 718 by 945.
  boxes = tab.bounding_boxes(css(".printout svg"))
  expect boxes.map(it => (it.width.round(), it.height.round())) == List.filled(3, (718.0, 945.0))
}

test "a tab's number and its partner are in different places" {
  tab = open_tab("/")
  tab.type(octahedron, "180")
  var places = Set<Text>()
  for kind in ["tab", "edge"] {
    for i in 1..=7 {
      places.add(
        tab.attribute(css(".preview .{kind}-numbers text:nth-child({i})"), "transform") else ""
      )
    }
  }

  expect places.size == 14
}
