import test_tabs { css, open_tab }

with test_tabs

test "a lower symmetry keeps only the faces that it relates" {
  tab = open_tab("/")
  tab.type("Class", "Hextetrahedral (-43m)")
  expect tab.texts(css(".form-name")) == ["Cube", "Tetrahedron"]
  expect tab.texts(css(".euler")) == ["16 corners − 24 edges + 10 faces = 2"]
  tab.type("System", "Tetragonal")
  expect tab.texts(css(".form-name")) == ["Tetragonal prism", "Tetragonal dipyramid"]
  expect tab.value("Class") == "d4h" and tab.value("Axes") == "zircon"
}

test "other axes reshape the crystal" {
  tab = open_tab("/")
  tab.click("Anatase")
  expect tab.texts(css(".euler")) == ["12 corners − 20 edges + 10 faces = 2"]

  // On zircon's squat axes, the tips are only 0.81 from the center, short of the pinacoid at 1.2.
  tab.type("Axes", "Of zircon")
  expect tab.texts(css(".euler")) == ["6 corners − 12 edges + 8 faces = 2"]
}

test "two families that a higher symmetry merges make their faces once" {
  tab = open_tab("/")
  tab.click("Sphalerite")
  tab.type("Class", "Hexoctahedral (m-3m)")
  expect tab.texts(css(".share"))
    == ["8 faces, 98% of the surface", "Repeats another family", "6 faces, 2% of the surface"]
}
