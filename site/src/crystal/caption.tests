import ./name { Name }
import ./samples { mineral, solid_of }

fn named(specimen: Str, typed: Str) -> Caption {
  var crystal = mineral(specimen)
  crystal.name = Name.read(typed) else panic("that's short enough")
  Caption(crystal, solid_of(crystal))
}

test "a name is the title, and the note then has every form that shows" {
  expect named("Quartz", "Mine") == Caption {
    title: "Mine",
    note: "A hexagonal prism, 2 rhombohedra, a trigonal trapezohedron and a trigonal dipyramid.",
  }

  // Pyrite's octahedron has grown out.
  expect named("Pyrite", "Mine").note == "A pyritohedron."
  expect named("Amazonite", "Mine").note == "6 pinacoids."
  expect named("Quartz", " ").title == "Quartz"
}
