import test_tabs { BrowserTab, css, open_tab }

with test_tabs

const octahedron = "Distance of octahedron 111"

fn column(tab: BrowserTab, number: Int) -> List<Text> {
  tab.texts(css(".angles td:nth-child({number})"))
}

// Each row's angle between normals, inside angle and count of edges.
fn figures(tab: BrowserTab) -> List<Text> {
  (normals, inside, edges) = (column(tab, 3), column(tab, 4), column(tab, 5))
  List.filled_by(normals.size, i => "{normals[i]} {inside[i]} {edges[i]}")
}

test "fluorite's rows follow its slider" {
  tab = open_tab("/")
  expect tab.texts(css(".angles th")) == ["Families", "Faces", "Between normals", "Inside", "Edges"]
  expect column(tab, 1) == ["Cube \{100} with itself", "Cube \{100} with octahedron \{111}"]
  expect column(tab, 2) == ["(100) (001)", "(100) (111)"]
  expect figures(tab) == ["90°00′ 90°00′ 12", "54°44′ 125°16′ 24"]
  tab.type(octahedron, "120")
  expect figures(tab) == ["54°44′ 125°16′ 24"]
  tab.type(octahedron, "100")
  expect figures(tab) == ["54°44′ 125°16′ 24", "70°32′ 109°28′ 12"]
  expect column(tab, 1)[1] == "Octahedron \{111} with itself"

  // The two faces differ only by a bar.
  expect column(tab, 2)[1] == "(111) (111)" and tab.count(css(".angles .barred")) == 1
}

test "quartz has 13 rows, which count all of its edges" {
  tab = open_tab("/")
  tab.click("Quartz")
  expect figures(tab).size == 13 and column(tab, 5).filter_map(it => it.to_int()).sum() == 84
  expect figures(tab)[..3] == ["60°00′ 120°00′ 6", "38°13′ 141°47′ 6", "66°52′ 113°08′ 6"]
  expect column(tab, 1)[8] == "Rhombohedron \{1011} with rhombohedron \{0111}"
  expect figures(tab)[8] == "46°16′ 133°44′ 12"
}

test "the rows follow the axes, there and back" {
  tab = open_tab("/?crystal=d4h.zircon.red.1_0_1_87")
  zircon: List<Text> = ["56°40′ 123°20′ 8", "95°41′ 84°19′ 4"]
  expect figures(tab) == zircon
  tab.type("Axes", "My own")
  tab.type("a", "4.594")
  tab.type("c", "2.959")
  tab.click("Apply")
  expect figures(tab) == ["45°02′ 134°58′ 8", "114°26′ 65°34′ 4"]
  tab.click("Undo")
  expect figures(tab) == zircon
}

test "barite has no rows once it's open" {
  tab = open_tab("/?crystal=d2h.8p884_5p457_7p157.clear.0_0_1_60.2_1_0_120")
  expect column(tab, 1)[0] == "Pinacoid \{001} with rhombic prism \{210}"
  expect figures(tab) == ["90°00′ 90°00′ 8", "78°17′ 101°43′ 2", "101°43′ 78°17′ 2"]
  tab.click("Remove pinacoid 001")
  expect figures(tab) == [] and tab.is_visible("The angles will be here once the faces close.")
}

test "a crystal with many rows has every one of them" {
  families = "9_2_1_556.9_5_1_621.9_8_1_725.7_3_2_472.9_7_3_707.8_5_4_615.9_8_5_782.9_8_7_836"
  tab = open_tab("/?crystal=t.cube.aqua.{families}")
  expect figures(tab).size > 20
  expect "{column(tab, 5).filter_map(it => it.to_int()).sum()}" == tab.texts(css(".euler b"))[1]
}
