import ./caption
import ./code

// The crystals that one swing of a family goes through, at each quarter of a second.
fn played(crystal: Recipe, position: Int) -> List<Recipe> {
  path = Sweep(crystal, position)
  List.filled_by(32, quarter => at_distance(crystal, position, path.distance(F64(quarter) / 4.0)))
}

fn at_distance(crystal: Recipe, position: Int, distance: F64) -> Recipe {
  var moved = copy crystal
  moved.set_layers(position, crystal.layers_at(crystal.families[position].facing, distance))
  moved
}

fn face_count(crystal: Recipe) -> Int { crystal.cut()?.faces.size else panic("it's closed") }

test "playing a slow dipyramid lets it grow until its pinacoid shows" {
  anatase = code.parse("d4h.anatase.blue.1_0_1_35.0_0_1_81") else panic("the code is right")
  expect Set.of(played(anatase, 0).map(face_count)) == Set.of([8, 10])
}
