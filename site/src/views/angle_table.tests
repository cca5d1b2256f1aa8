import test_tabs { BrowserTab, css, open_tab, wait }
import ../crystal/samples { mineral, solid_of }
import ../drawing/camera { Camera }
import ../drawing/picture { Picture }
import ./driving { angle_row, octahedron, open_still }
import ./reading { expect_points, strokes_of }

with test_tabs

fn column(tab: BrowserTab, number: Int) -> List<Text> {
  tab.texts(css(".angles td:nth-child({number})"))
}

// Each row's angle between normals, inside angle and count of edges.
fn figures(tab: BrowserTab) -> List<Text> {
  (normals, inside, edges) = (column(tab, 3), column(tab, 4), column(tab, 5))
  List.filled_by(normals.size, i => "{normals[i]} {inside[i]} {edges[i]}")
}

test "fluorite's rows follow its slider" {
  tab = open_tab("/")
  expect tab.texts(css(".angles th")) == ["Families", "Faces", "Between normals", "Inside", "Edges"]
  expect column(tab, 1) == ["Cube \{100} with itself", "Cube \{100} with octahedron \{111}"]
  expect column(tab, 2) == ["(100) (001)", "(100) (111)"]
  expect figures(tab) == ["90°00′ 90°00′ 12", "54°44′ 125°16′ 24"]
  tab.type(octahedron, "120")
  expect figures(tab) == ["54°44′ 125°16′ 24"]
  tab.type(octahedron, "100")
  expect figures(tab) == ["54°44′ 125°16′ 24", "70°32′ 109°28′ 12"]
  expect column(tab, 1)[1] == "Octahedron \{111} with itself"

  // The two faces differ only by a bar.
  expect column(tab, 2)[1] == "(111) (111)" and tab.count(css(".angles .barred")) == 1
}

test "quartz has 13 rows, which count all of its edges" {
  tab = open_tab("/")
  tab.click("Quartz")
  expect figures(tab).size == 13 and column(tab, 5).filter_map(it => it.to_int()).sum() == 84
  expect figures(tab)[..3] == ["60°00′ 120°00′ 6", "38°13′ 141°47′ 6", "66°52′ 113°08′ 6"]
  expect column(tab, 1)[8] == "Rhombohedron \{1011} with rhombohedron \{0111}"
  expect figures(tab)[8] == "46°16′ 133°44′ 12"
}

test "the rows follow the axes, there and back" {
  tab = open_tab("/?crystal=d4h.zircon.red.1_0_1_87")
  zircon: List<Text> = ["56°40′ 123°20′ 8", "95°41′ 84°19′ 4"]
  expect figures(tab) == zircon
  tab.type("Axes", "My own")
  tab.type("a", "4.594")
  tab.type("c", "2.959")
  tab.click("Apply")
  expect figures(tab) == ["45°02′ 134°58′ 8", "114°26′ 65°34′ 4"]
  tab.click("Undo")
  expect figures(tab) == zircon
}

test "barite has no rows once it's open" {
  tab = open_tab("/?crystal=d2h.8p884_5p457_7p157.clear.0_0_1_60.2_1_0_120")
  expect column(tab, 1)[0] == "Pinacoid \{001} with rhombic prism \{210}"
  expect figures(tab) == ["90°00′ 90°00′ 8", "78°17′ 101°43′ 2", "101°43′ 78°17′ 2"]
  tab.click("Remove pinacoid 001")
  expect figures(tab) == [] and tab.is_visible("The angles will be here once the faces close.")
}

test "a crystal with many rows has every one of them" {
  set_time_limit(120s)
  families = "9_2_1_556.9_5_1_621.9_8_1_725.7_3_2_472.9_7_3_707.8_5_4_615.9_8_5_782.9_8_7_836"
  tab = open_tab("/?crystal=t.cube.aqua.{families}")
  expect figures(tab).size > 20
  expect "{column(tab, 5).filter_map(it => it.to_int()).sum()}" == tab.texts(css(".euler b"))[1]
}

fn picked_count(tab: BrowserTab) -> Int {
  if tab.count(css(".specimen .picked-seen")) == 0 { return 0 }
  ["seen", "hidden"].sum(it => strokes_of(tab, ".specimen .picked-{it}").size / 2)
}

type Way = pointer | finger | keys

test "the row of quartz's two rhombohedra picks out just their edges, with the hidden ones dashed" {
  set_time_limit(120s)
  way = each(Way.pointer, Way.finger, Way.keys)
  tab = open_still(has_touch_screen: way == :finger)
  tab.click("Quartz")
  match way {
    :pointer => tab.hover(angle_row(9))
    :finger => tab.tap(angle_row(9))
    :keys => tab.press_in(angle_row(8), "tab")
  }

  model = solid_of(mineral("Quartz"))
  scale = picture.scale_for(model.corners)
  between = model.edges.filter(
    it => [it.left, it.right].map(face => model.faces[face].facet.family) == [1, 2]
  )
  for (kind, is_seen) in [("seen", true), ("hidden", false)] {
    wanted = between.filter(
      it => [it.left, it.right].any(face => Camera {}.see(model.faces[face].normal).z > 0.0)
        == is_seen
    )
    ends = wanted
      .flat_map(it => [it.from, it.to])
      .map(it => picture.flatten(Camera {}.see(model.corners[it]), scale))
    expect not ends.is_empty()
    expect_points(strokes_of(tab, ".specimen .picked-{kind}"), ends)
    expect (tab.attribute(css(".specimen .picked-{kind}"), "stroke-dasharray") is none) == is_seen
  }

  expect picked_count(tab) == 12 and tab.texts(css(".angles .picked td:nth-child(3)")) == ["46°16′"]
  if way == :finger { tab.tap(css("h1")) } else { tab.click(css("h1")) }
  expect picked_count(tab) == 0 and tab.count(css(".angles .picked")) == 0
}

test "the pointer and the focus each take the pick, and the focus has it back when the pointer leaves" {
  tab = open_tab("/")
  tab.hover(angle_row(1))
  expect picked_count(tab) == 12
  tab.focus(angle_row(2))
  expect picked_count(tab) == 24
  tab.hover(css("h1"))
  tab.hover(angle_row(1))
  expect picked_count(tab) == 12
  tab.hover(css("h1"))
  expect picked_count(tab) == 24
}

test "a row that goes while it's picked doesn't come back picked" {
  tab = open_tab("/")
  tab.type(octahedron, "100")
  tab.focus(angle_row(2))
  expect picked_count(tab) == 12
  tab.press("ctrl+z")
  expect picked_count(tab) == 0
  tab.click("Redo")
  expect figures(tab)[1] == "70°32′ 109°28′ 12" and picked_count(tab) == 0
}

test "on a crystal that's unfolded, both sides of each edge are picked out" {
  tab = open_tab("/")
  tab.type("How far unfolded", "500")

  // The cube's six octagons each have four sides that meet another.
  tab.hover(angle_row(1))
  expect tab.count(css(".leaves .picked-seen")) == 6
  expect strokes_of(tab, ".leaves > :nth-child(1 of .picked-seen)").size == 2 * 4
}
