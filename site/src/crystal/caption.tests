import ./name { Name }

fn named(specimen: Int, typed: Str) -> Caption {
  var crystal = copy specimens.all[specimen].recipe
  crystal.name = Name.read(typed) else panic("that's short enough")
  Caption(crystal, crystal.cut() else panic("a specimen is closed"))
}

test "a name is the title, and the note then has every form that shows" {
  expect named(4, "Mine") == Caption {
    title: "Mine",
    note: "A hexagonal prism, 2 rhombohedra, a trigonal trapezohedron and a trigonal dipyramid.",
  }

  // Pyrite's octahedron has grown out.
  expect named(2, "Mine").note == "A pyritohedron."
  expect named(13, "Mine").note == "6 pinacoids."
  expect named(4, " ").title == "Quartz"
}
