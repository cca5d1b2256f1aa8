import ./caption
import ./code
import ./samples { closed_recipe }
import ./symmetry { Symmetry }

// The crystal at the two ends of a family's swing, which takes 8 seconds at 60 frames a second.
fn played(crystal: Recipe, position: Int) -> List<Recipe> {
  path = Sweep(crystal, position)
  frames = List.filled_by(480, frame => path.distance(F64(frame) / 60.0))
  [frames.min(), frames.max()].filter_map(it => at_distance(crystal, position, try it))
}

fn at_distance(crystal: Recipe, position: Int, distance: F64) -> Recipe {
  var moved = copy crystal
  moved.set_layers(position, crystal.layers_at(crystal.families[position].facing, distance))
  moved
}

fn face_count(crystal: Recipe) -> Int { crystal.cut()?.faces.size else panic("it's closed") }

test "playing a slow dipyramid lets it grow until its pinacoid shows" {
  anatase = code.parse("d4h.anatase.blue.1_0_1_35.0_0_1_81") else panic("the code is right")
  expect Set.of(played(anatase, 0).map(face_count)) == Set.of([8, 10])
}

test "playing a pyramid on a base does more than rescale it, if there's a prism for it to reach" {
  spike = code.parse("c4.anatase.red.3_3_-2_97.-8_-9_0_2456.0_0_1_39") else panic("it's right")
  expect Set.of(played(spike, 0).map(face_count)).size == 2
}

// How many faces each family has, and how much of the surface.
fn shape(crystal: Recipe) -> List<(Int, F64)> {
  model = crystal.cut() else panic("moving a family can't open a crystal")
  caption.shares(crystal, model).map(it => (it.faces, it.percent.round_to(6)))
}

test "playing a family changes the crystal's shape, if its slider can" (
  group: Symmetry,
  seed: u32,
) {
  crystal = closed_recipe(group, seed) else return
  if crystal.families.size == 1 { return }
  for position in 0..crystal.families.size {
    ends = [recipe.nearest, recipe.farthest].map(it => shape(at_distance(crystal, position, it)))
    shapes = played(crystal, position).map(shape)
    expect (shapes[0] != shapes[1]) == (ends[0] != ends[1])
  }
}
