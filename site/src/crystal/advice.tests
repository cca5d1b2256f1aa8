import ./code
import ./samples { closed_recipe, mineral }
import ./specimens
import ./symmetry { Symmetry }

test "an octahedron grows out at a cube's corners, and the cube at the octahedron's" {
  fluorite = mineral("Fluorite")
  expect vanishing_distance(fluorite, 1) is some(corner) and corner.is_near(1.732, 0.001)
  expect vanishing_distance(fluorite, 0) is some(tip) and tip.is_near(140.0 / 60.0, 0.001)
}

test "every suggestion shows on every specimen" {
  for specimen in specimens.all {
    for suggestion in suggestions(specimen.recipe) {
      model = suggestion.crystal.cut() else panic("adding faces can't open a crystal")
      expect model.faces.any(it => it.facet.family == specimen.recipe.families.size)
    }
  }
}

test "a bare crystal can be closed in any symmetry" (group: Symmetry) {
  expect closed(Recipe(group, :red)) is some(made) and made.cut() is not none
}

test "a prism is closed by its ends alone" {
  var prism = Recipe(:d4h, :red)
  prism.add(Miller(1, 1, 0), 1.0)
  made = closed(prism) else panic("there's room")
  expect made.families.map(it => it.facing) == [Miller(1, 1, 0), Miller(0, 0, 1)]
}

test "a family that's added to a small crystal isn't rounded out of it" {
  small = code.parse("oh.cube.red.4_-5_3_106.2_5_5_110") else panic("the code is right")
  expect shows_last(with_family(small, Miller(1, 1, 0)))
}

fn shows_last(crystal: Recipe) -> Bool {
  model = crystal.cut() else panic("adding faces can't open a crystal")
  model.faces.any(it => it.facet.family == crystal.families.size - 1)
}

test "a new family shows on any crystal, if it would at any stop of its slider" (
  group: Symmetry,
  seed: u32,
) {
  crystal = closed_recipe(group, seed) else return
  for suggestion in suggestions(crystal) {
    var deepest = copy suggestion.crystal
    deepest.set_layers(crystal.families.size, 1)
    expect shows_last(suggestion.crystal) == shows_last(deepest)
  }
}
