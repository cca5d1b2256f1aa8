// The minerals that the cabinet comes with.
import ./lattice { Listed }
import ./miller { Miller }
import ./recipe { Recipe }
import ./symmetry { Symmetry }
import ./tint { Tint }

pub data Specimen { key name: Text, note: Text, recipe: Recipe }

// Each family is h, k, l and a distance.
fn grown(symmetry: Symmetry, axes: Listed, tint: Tint, families: [(Int, Int, Int, F64)]) -> Recipe {
  var made = Recipe(symmetry, tint)
  made.set_axes(:listed(axes))
  for (h, k, l, distance) in families {
    made.add(Miller(h, k, l), distance) catch _ { panic("a specimen's families are all different") }
  }

  made
}

pub const all: List<Specimen> = [
  Specimen {
    name: "Fluorite",
    note: "A cube that's losing its corners. Slow the octahedron down, and it takes over.",
    recipe: grown(:oh, :cube, :violet, [(1, 0, 0, 1.0), (1, 1, 1, 1.347)]),
  },
  Specimen {
    name: "Garnet",
    note: "Twelve rhombs, with every edge beveled by a trapezohedron.",
    recipe: grown(:oh, :cube, :red, [(1, 1, 0, 1.0), (2, 1, 1, 1.055)]),
  },
  Specimen {
    name: "Pyrite",
    note: "Twelve pentagons, none of them regular, since no lattice has a fivefold axis.",
    recipe: grown(:th, :cube, :yellow, [(2, 1, 0, 1.0), (1, 1, 1, 1.35)]),
  },
  Specimen {
    name: "Sphalerite",
    note: "With no center of symmetry, the octahedron splits into two tetrahedra.",
    recipe: grown(:td, :cube, :amber, [(1, 1, 1, 0.7), (1, -1, 1, 1.45), (1, 0, 0, 1.08)]),
  },
  Specimen {
    name: "Quartz",
    note: "The small faces on its shoulders make it right-handed or left-handed.",
    recipe: grown(:d3, :quartz, :clear, [
      (1, 0, 0, 0.645), (1, 0, 1, 1.026), (0, 1, 1, 1.141), (1, 1, 1, 0.941), (5, 1, 1, 0.73),
    ]),
  },
  Specimen {
    name: "Emerald",
    note: "A six-sided column of beryl, with a beveled rim at each end.",
    recipe: grown(:d6h, :beryl, :green, [
      (1, 0, 0, 0.743), (0, 0, 1, 1.275), (1, 0, 1, 1.305), (1, 1, 2, 1.329),
    ]),
  },
  Specimen {
    name: "Calcite",
    note: "Dogtooth spar, whose middle edges zigzag around its waist.",
    recipe: grown(:d3d, :calcite, :amber, [(2, 1, 1, 0.7), (1, 0, 1, 1.15)]),
  },
  Specimen {
    name: "Tourmaline",
    note: "Its two ends differ, and take opposite charges when it's warmed.",
    recipe: grown(:c3v, :tourmaline, :rose, [
      (0, 1, 0, 0.554), (1, 1, 0, 0.617), (1, 0, 1, 1.173), (0, 2, 1, 1.046), (0, -1, -1, 1.11),
    ]),
  },
  Specimen {
    name: "Zircon",
    note: "A square prism with a pyramid at each end. Some are over four billion years old.",
    recipe: grown(:d4h, :zircon, :red, [
      (1, 0, 0, 0.706), (1, 0, 1, 1.122), (1, 1, 0, 0.804), (2, 1, 1, 1.05),
    ]),
  },
  Specimen {
    name: "Anatase",
    note: "It looks like a stretched octahedron, but has only one fourfold axis.",
    recipe: grown(:d4h, :anatase, :blue, [(1, 0, 1, 0.6), (0, 0, 1, 1.2)]),
  },
  Specimen {
    name: "Topaz",
    note: "Two prisms give it a lozenge of a cross section, under a crown of small faces.",
    recipe: grown(:d2h, :topaz, :blue, [
      (1, 1, 0, 0.646), (1, 2, 0, 0.844), (0, 1, 1, 1.258), (1, 1, 2, 1.16), (0, 0, 1, 1.339),
    ]),
  },
  Specimen {
    name: "Sulfur",
    note: "A steep dipyramid on three unequal axes, capped by a flatter one.",
    recipe: grown(:d2h, :sulfur, :yellow, [
      (1, 1, 1, 0.803), (1, 1, 3, 1.199), (0, 1, 1, 1.046), (0, 0, 1, 1.426),
    ]),
  },
  Specimen {
    name: "Gypsum",
    note: "A slanting tablet of selenite, with one mirror and one twofold axis.",
    recipe: grown(:c2h, :gypsum, :clear, [(0, 1, 0, 0.35), (1, 1, 0, 0.7), (1, 1, 1, 1.15)]),
  },
  Specimen {
    name: "Amazonite",
    note: "No two of its axes are square, and each face has only its opposite for company.",
    recipe: grown(:ci, :microcline, :aqua, [
      (0, 0, 1, 0.953), (0, 1, 0, 0.722), (1, 1, 0, 0.84), (1, -1, 0, 0.835), (-1, 0, 1, 0.978),
      (-2, 0, 1, 1.004),
    ]),
  },
]

test "every specimen is closed, and shows all its families but for pyrite's spare octahedron" {
  for specimen in all {
    model = specimen.recipe.cut() else panic("{specimen.name} is open")
    hidden = specimen.recipe.families.size - Set.of(model.faces.map(it => it.facet.family)).size
    expect (specimen.name, hidden) == (specimen.name, if specimen.name == "Pyrite" { 1 } else { 0 })
  }
}
