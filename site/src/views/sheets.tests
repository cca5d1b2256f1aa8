// The tests in paper/ show that a Net is right. These show that it's what gets printed.
import test_tabs { BrowserTab, css, open_tab, wait }
import vectors { vec2 }
import ../crystal/code
import ../crystal/miller { Miller }
import ../crystal/samples { mineral, solid_of }
import ../paper/gauges { ink, shared_area }
import ../paper/mirror { mirrored }
import ../paper/net { Net }
import ../paper/polygon { Polygon, V2 }
import ../paper/stencil { ModelSize }
import ./driving { rename }
import ./reading { expect_points, number_in, points_of, strokes_of }

with test_tabs

// Opens a mineral at a size, and returns the net that the page should have.
fn open_mineral(name: Str, size: ModelSize) -> (BrowserTab, Net) {
  crystal = mineral(name)
  tab = open_tab("/?crystal={code.write(crystal)}")
  tab.type("Model size", "{size}")
  (tab, Net(solid_of(crystal), size))
}

fn expect_polygons(tab: BrowserTab, selector: Str, wanted: [List<V2>]) {
  expect tab.count(css(selector)) == wanted.size
  for i, points in wanted {
    expect_points(points_of(tab, "{selector}:nth-of-type({i + 1})", "points"), points)
  }
}

fn expect_marks(tab: BrowserTab, selector: Str, wanted: [Mark]) {
  expect tab.texts(css(selector)).map(it => it.replace(".", "")) == wanted.map(it => "{it.number}")
  for i, mark in wanted {
    text = css("{selector}:nth-child({i + 1})")
    transform = (tab.attribute(text, "transform") else "").replace("(", " ").replace(")", " ")
    ["translate", x, y, "rotate", degrees] = transform.words().list() else panic("{transform}")
    expect_points([vec2(number_in(x), number_in(y))], [mark.at])
    expect number_in(degrees).is_near(mark.degrees, 0.0501)
    expect number_in(tab.attribute(text, "font-size") else "").is_near(mark.size, 0.00501)
  }
}

fn expect_drawn(tab: BrowserTab, svg: Str, paper: Sheet) {
  // The faces and tabs are opaque, so they'd hide any line or number that came before them.
  expect tab.count(css("{svg} > :is(path, .tab-numbers, .edge-numbers) ~ :is(.panels, .glue-tab)"))
    == 0
  expect tab.attribute(css(svg), "viewBox") == "-2 -2 190 250"
  expect_polygons(tab, "{svg} .panels polygon", paper.panels.map(it => it.points))
  expect_polygons(tab, "{svg} .glue-tab", paper.tabs)
  expect_points(strokes_of(tab, "{svg} .cuts"), paper.cuts.flat_map(it => [it.from, it.to]))
  expect_points(strokes_of(tab, "{svg} .folds"), paper.folds.flat_map(it => [it.from, it.to]))
  expect tab.attribute(css("{svg} .cuts"), "stroke-dasharray") is none
  expect tab.attribute(css("{svg} .folds"), "stroke-dasharray") == "1.4 1.1"
  expect_marks(tab, "{svg} .tab-numbers text", paper.tab_marks)
  expect_marks(tab, "{svg} .edge-numbers text", paper.edge_marks)
}

test "the preview has every face, tab, line and number of the net, each in its place" {
  set_time_limit(120s)
  (name, size) = each(("Fluorite", 80), ("Quartz", 160), ("Gypsum", 35))
  (tab, pattern) = open_mineral(name, size)
  for i, paper in pattern.sheets {
    if i > 0 { tab.click("Next sheet") }
    expect_drawn(tab, ".preview .sheet-of-paper", paper)
  }
}

test "each face has its own indices at its center, and its family's color" {
  (tab, pattern) = open_mineral("Fluorite", 80)
  labels = tab.texts(css(".preview .face-label"))
  expect labels.size == 14
  for i, panel in pattern.sheets[0].panels {
    Miller { h, k, l } = panel.facet.plane.facing
    label = ".preview .face-label:nth-of-type({i + 1})"
    expect labels[i] == "({h.abs()}{k.abs()}{l.abs()})"
    for place, index in [h, k, l] {
      expect tab.count(css("{label} .barred:nth-child({place + 2})")) == Int(index < 0)
    }

    at = ["x", "y"].map(it => number_in(tab.attribute(css(label), it) else ""))
    expect_points([vec2(at[0], at[1])], [Polygon(panel.points).center()])
    fill = tab.attribute(css(".preview .panels polygon:nth-of-type({i + 1})"), "fill")
    expect fill == if h * k * l == 0 { "hsl(272 62% 85%)" } else { "hsl(250 62% 85%)" }
  }
}

test "Print stops a family that's playing, and has the full net and not the draft" {
  set_time_limit(120s)
  tab = open_tab("/")
  tab.set_frame_rate(5)
  tab.click("Garnet")
  tab.click("Play trapezohedron 211")
  wait(600ms)
  tab.click("Print")
  wait(1s)
  crystal = code.parse(tab.address().cut('=').1 else "") else panic("the address has the crystal")
  model = solid_of(crystal)
  expect Net(model, 80).tabs != Net(model, 80, is_draft: true).tabs
  expect_drawn(tab, ".preview .sheet-of-paper", Net(model, 80).sheets[0])
}

// Where the browser has put something, in millimeters.
data Place { low: V2, high: V2 }

fn Place.middle(self) -> V2 { @low.mix(@high, 0.5) }

fn Place.size(self) -> V2 { @high - @low }

// Measures from the corner of the sheet's room, which is 2 mm in. An inch is 96 pixels.
fn places(tab: BrowserTab, svg: Str, selector: Str) -> List<Place> {
  page = tab.bounding_box(css(svg))
  tab.bounding_boxes(css("{svg} {selector}")).map(box => {
    low = vec2(box.x - page.x, box.y - page.y) * (25.4 / 96.0) - vec2(2.0, 2.0)
    Place { low, high: low + vec2(box.width, box.height) * (25.4 / 96.0) }
  })
}

fn expect_covers(place: Place, points: [V2]) {
  var low = points[0], high = points[0]
  for point in points { (low, high) = (low.min(point), high.max(point)) }
  expect (place.low - low).length() < 0.05 and (place.high - high).length() < 0.05
}

fn expect_laid_out(tab: BrowserTab, svg: Str, paper: Sheet) {
  faces = places(tab, svg, ".panels polygon")
  for i, panel in paper.panels { expect_covers(faces[i], panel.points) }
  tabs = places(tab, svg, ".glue-tab")
  for i, points in paper.tabs { expect_covers(tabs[i], points) }
  expect_covers(places(tab, svg, ".cuts")[0], paper.cuts.flat_map(it => [it.from, it.to]))
  expect_covers(places(tab, svg, ".folds")[0], paper.folds.flat_map(it => [it.from, it.to]))

  // A line of type is a little taller than its size, by how much depending on the font.
  numbers = places(tab, svg, ":is(.tab-numbers, .edge-numbers) text")
  for i, mark in paper.tab_marks + paper.edge_marks {
    expect (numbers[i].middle() - mark.at).length() < 0.2 * mark.size
    expect mark.size <= numbers[i].size().max_abs_component() < 2.5 * mark.size
  }

  expect places(tab, svg, ".ruler")[0].size().x.is_near(50.0, 0.05)
  legend = places(tab, svg, ".legend")[0]
  expect legend.low.y > 236.0 and legend.high.y < 248.0 and legend.high.x < 188.0
}

test "on paper, every sheet is there, with a millimeter of the net to a millimeter" {
  set_time_limit(120s)
  (tab, pattern) = open_mineral("Amazonite", 130)
  tab.set_printing(true)
  expect pattern.sheets.size > 1 and tab.count(css(".printout svg")) == pattern.sheets.size
  for i, paper in pattern.sheets {
    svg = ".printout svg:nth-child({i + 1})"
    expect_laid_out(tab, svg, paper)
    expect_drawn(tab, svg, paper)
    expect tab.texts(css("{svg} .title"))
      == ["Amazonite, 130 mm · sheet {i + 1} of {pattern.sheets.size}"]
  }
}

test "on paper, no face's indices run into a number" {
  set_time_limit(120s)
  (name, size) = each(("Tourmaline", 90), ("Quartz", 150))
  (tab, pattern) = open_mineral(name, size)
  tab.set_printing(true)
  for i, paper in pattern.sheets {
    for Place { low, high } in places(tab, ".printout svg:nth-child({i + 1})", ".face-label") {
      label = Polygon([low, vec2(high.x, low.y), high, vec2(low.x, high.y)])
      expect paper.edge_marks.filter(it => shared_area(ink(it), label) > 0.0).map(it => it.number)
        == []
    }
  }
}

test "a bar stops at the end of its index, and doesn't run on over the bracket" {
  tab = open_tab("/?crystal=s6.quartz.red.5_5_9_700")
  tab.type("Model size", "160")
  expect tab.texts(css(".preview .face-label")).has("(5 5 10 9)")
  expect Set.of(tab.texts(css(".preview .barred"))) == Set.of(["0", "1", "5", "9"])
}

test "on paper, any name is whole on every sheet, clear of the net, the ruler and the margins" {
  set_time_limit(120s)
  (name, least_size) = each(
    ("Mine", 4.2),
    ("W".repeat(40), 3.0),
    ("💎".repeat(40), 2.5),
    ("‱".repeat(40), 1.8),
    ("W{" ".repeat(38)}W", 4.2),
  )
  (tab, pattern) = open_mineral("Garnet", 160)
  rename(tab, name)
  tab.set_printing(true)
  expect pattern.sheets.size > 1
  for number in 1..=pattern.sheets.size {
    svg = ".printout svg:nth-child({number})"
    title = places(tab, svg, ".title")[0]
    expect tab.texts(css("{svg} .title")).map(it => it.replace(" ", ""))
      == ["{name}, 160 mm · sheet {number} of {pattern.sheets.size}".replace(" ", "")]
    expect number_in(tab.attribute(css("{svg} .title"), "font-size") else "") >= least_size
    expect title.low.x > -0.5 and title.high.x < 186.0 and title.low.y > 236.0
    expect places(tab, svg, ".legend > :not(.title)").all(it => it.low.y > title.high.y)
  }
}

test "a name from right to left stays to the left of the model's size" {
  tab = open_tab("/?crystal={"בדולח".percent_encode()}~oh.cube.red.1_0_0_60")
  tab.set_printing(true)
  [line, name] =
    places(tab, ".printout svg", ":is(.title, .title tspan)") else panic("there's a title")
  expect name.low.x.is_near(line.low.x, 0.5) and name.size().x < line.size().x / 2.0
}

test "with the printed side in, the preview and the paper both have quartz's mirrored sheets" {
  set_time_limit(120s)
  (tab, pattern) = open_mineral("Quartz", 160)
  tab.click("Printed side in")
  backs = pattern.sheets.map(mirrored)
  expect backs.size > 1
  for i, paper in backs {
    if i > 0 { tab.click("Next sheet") }
    expect_drawn(tab, ".preview .sheet-of-paper", paper)
  }

  tab.set_printing(true)
  expect tab.count(css(".printout svg")) == backs.size
  for i, paper in backs {
    expect_laid_out(tab, ".printout svg:nth-child({i + 1})", paper)
    expect_drawn(tab, ".printout svg:nth-child({i + 1})", paper)
  }
}

test "with the printed side in, a cube prints six squares of 46.19 mm and seven numbered pairs" {
  tab = open_tab("/?crystal=oh.cube.violet.1_0_0_60")
  tab.click("Printed side in")
  tab.set_printing(true)
  expect tab.count(css(".printout polygon")) == 6 + 7 and tab.count(css(".printout .glue-tab")) == 7
  for face in 1..=6 {
    square = Polygon(points_of(tab, ".printout .panels polygon:nth-child({face})", "points"))
    expect square.points.size == 4 and square.area().sqrt().is_near(46.19, 0.02)
    for side in 0..4 { expect square.length(side).is_near(46.19, 0.02) }
  }

  for numbers in [".printout .tab-numbers text", ".printout .edge-numbers text"] {
    expect tab.texts(css(numbers)).sorted() == ["1", "2", "3", "4", "5", "6.", "7"]
  }

  expect places(tab, ".printout svg", ".ruler")[0].size().x.is_near(50.0, 0.05)
}

test "with the printed side in, each sheet has the widest name and the instructions, in the clear" {
  set_time_limit(120s)
  name = "W".repeat(40)
  (tab, _) = open_mineral("Garnet", 160)
  rename(tab, name)
  tab.click("Printed side in")
  expect tab.texts(css(".tally")) == ["3 pieces and 63 tabs, on 3 sheets"]
  tab.set_printing(true)
  for number in 1..=3 {
    svg = ".printout svg:nth-child({number})"
    expect tab.texts(css("{svg} .legend text")) == [
      "{name}, 160 mm · sheet {number} of 3",
      "Cut the solid lines. Fold the dashed ones toward you. Glue each tab inside the edge with its number.",
      "50 mm",
    ]

    [title, steps, ruler, _] = places(tab, svg, ".legend > *") else panic("a legend has four parts")
    expect places(tab, svg, ".cuts")[0].high.y < title.low.y
    expect title.high.y < min(steps.low.y, ruler.low.y) and steps.high.x < ruler.low.x - 3.0
    expect [title, steps].all(it => it.low.x > -0.5 and it.high.x < 186.0 and it.high.y < 248.0)
  }
}

test "on paper, an open crystal has only a line to say that it has no net" {
  tab = open_tab("/?crystal=d6h.beryl.green.1_0_0_60")
  tab.set_printing(true)
  expect tab.texts(css("body")) == ["This crystal's faces don't close, so it has no net."]
}
