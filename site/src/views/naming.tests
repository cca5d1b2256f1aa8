import test_tabs { BrowserTab, css, open_tab, wait }
import ./driving { rename }

with test_tabs

const amethyst = "Améthyste no. 7_b & 50% #2 <Uruguay>"

fn title(tab: BrowserTab) -> Text { tab.texts(css(".stage .title h2")).join("|") }

test "a name is on the page, the shelf and the sheets, and comes back by a reload or a link" {
  set_time_limit(120s)
  tab = open_tab("/")
  tab.set_frame_rate(2)
  tab.click("Quartz")
  rename(tab, "  {amethyst}  ")
  tab.click("Violet")
  tab.type("Distance of hexagonal prism 10-10", "46")
  tab.click("Keep on the shelf")
  tab.click("Copy link")
  expect tab.copied() is some(link) and link.ends_with(tab.address())
  friend = open_tab(tab.address(), browser: "friend")
  tab.reload()
  for it in [tab, friend] {
    expect title(it) == amethyst and it.value("Distance of hexagonal prism 10-10") == "46"
    expect it.texts(css(".note"))
      == ["A hexagonal prism, 2 rhombohedra, a trigonal trapezohedron and a trigonal dipyramid."]
    expect it.texts(css(".preview .title")) == ["{amethyst}, 80 mm · sheet 1 of 1"]
  }

  rename(tab, "Second")
  tab.click("Keep on the shelf")
  expect tab.texts(css(".shelf .name"))[..3] == ["Second", amethyst, "Fluorite"]
  expect tab.texts(css(".shelf [aria-pressed=true]")) == ["Second"]
  rename(tab, " ")
  expect title(tab) == "Hexagonal prism"
  tab.click(amethyst)
  expect title(tab) == amethyst
  tab.click("Garnet")
  expect title(tab) == "Garnet"
}

test "the Save button names the crystal and closes the dialog" {
  tab = open_tab("/")
  tab.click("Name this crystal")
  tab.type("Name", "Mine")
  tab.click("Save")
  expect title(tab) == "Mine" and tab.count(css("dialog")) == 0
}

test "a link carries any characters exactly" {
  set_time_limit(120s)
  typed = each("a+b  c%20d=e&f#g?/\\", "~x~.", "水晶 💎 בדולח")
  tab = open_tab("/")
  tab.set_frame_rate(2)
  rename(tab, typed)
  wait(400ms)
  friend = open_tab(tab.address(), browser: "friend")
  friend.click("Name this crystal")
  expect friend.value("Name") == typed
}

test "naming is one step to undo, and a mineral with its name blanked is itself again" {
  tab = open_tab("/")
  rename(tab, "Blue John")
  expect tab.is_focused("Name this crystal") and not tab.is_disabled("Keep on the shelf")
  tab.press("ctrl+z")
  expect title(tab) == "Fluorite" and tab.is_disabled("Undo")
  tab.click("Redo")
  expect title(tab) == "Blue John"
  rename(tab, "")
  expect title(tab) == "Fluorite" and tab.is_disabled("Keep on the shelf")
}

test "a name outlasts other systems, axes and families, even while the crystal is open" {
  set_time_limit(120s)
  tab = open_tab("/?crystal=Mine~oh.cube.red.1_0_0_60")
  tab.type("System", "Tetragonal")
  expect title(tab) == "Mine" and tab.is_visible("These faces don't close")
  rename(tab, "Ours")
  tab.click("Add faces that close it")
  tab.type("Axes", "My own")
  tab.type("c", "4")
  tab.click("Apply")
  tab.click("Add a family")
  tab.click(css(".choice:first-child"))
  expect title(tab) == "Ours" and tab.count(css(".family")) == 3
}

test "a name of 41 characters is refused, typed or in a link" {
  tab = open_tab("/")
  rename(tab, "W".repeat(41))
  expect tab.texts(css("dialog [role=alert]"))
    == ["A name can have 40 characters, and this has 41."]
  expect tab.value("Name") == "W".repeat(41)
  tab.click("Cancel")
  expect title(tab) == "Fluorite" and tab.is_disabled("Undo")
  tab.visit("/?crystal={"W".repeat(41)}~oh.cube.red.1_0_0_60")
  expect tab.is_visible("That link's crystal couldn't be read, so here's fluorite.")
}

test "the widest name shows whole on the page and on the shelf" {
  set_time_limit(120s)
  (width, height) = each((360, 740), (1280, 800))
  tab = open_tab("/?crystal={"W".repeat(40)}~oh.cube.red.1_0_0_60")
  tab.resize(width, height)
  tab.click("Keep on the shelf")
  for part in ["html", ".stage", ".stage h2", ".named .name"] {
    expect (part, tab.overflows_horizontally(css(part))) == (part, false)
  }

  expect tab.bounding_box(css(".named")).width < F64(width)
  for other in [css(".note"), css(".specimen"), "Name this crystal"] {
    expect not tab.bounding_box(css(".stage h2")).overlaps(tab.bounding_box(other))
  }
}
