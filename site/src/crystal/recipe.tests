import random
import ./code
import ./samples { any_axes, closed_recipe, each_mineral_name, mineral, typed_axes }
import ./specimens

fn cuboctahedron() -> Recipe {
  var made = Recipe(:oh, :violet)
  made.add(Miller(1, 0, 0), 1.0)
  made.add(Miller(2, 2, 2), 1.155)
  made
}

test "distances become whole layers, and indices are put in lowest terms" {
  expect cuboctahedron().families == [
    Family { facing: Miller(1, 0, 0), layers: 60 },
    Family { facing: Miller(1, 1, 1), layers: 120 },
  ]
}

test "a family is refused if it's there already, points nowhere, is too steep or is a ninth" {
  var made = cuboctahedron()
  expect made.add(Miller(-1, 1, 1), 1.0) fails Refusal.repeat(1)
  expect made.add(Miller(0, 0, 0), 1.0) fails Refusal.no_direction
  expect made.add(Miller(1, -10, 0), 1.0) fails Refusal.too_steep
  for h in 4..=9 { made.add(Miller(h, 1, 0), 1.0) }
  expect made.add(Miller(3, 2, 1), 1.0) fails Refusal.full
}

test "a family stays within its slider's range" {
  var made = cuboctahedron()
  made.set_layers(0, -5)
  made.set_layers(1, 5000)
  expect made.families.map(it => Int(it.layers)) == [15, 260]
}

test "a new symmetry keeps each family's distance" (symmetry: Symmetry) {
  var made = cuboctahedron()
  made.set_symmetry(symmetry)
  distances = made.families.map(it => made.distance(it.facing, it.layers))
  expect distances[0].is_near(1.0, 0.02) and distances[1].is_near(1.155, 0.02)
}

// A solid that broke Euler's rule would panic in these two.
test "every mineral stays closed, with any one slider at any of its stops" {
  set_time_limit(120s)
  crystal = mineral(each_mineral_name())
  for position, it in crystal.families {
    var made = copy crystal
    (least, most) = made.range(it.facing)
    for layers in least..=most {
      made.set_layers(position, layers)
      expect made.families[position].layers == layers and made.cut() is not none
    }
  }
}

type Change = add | slide | remove | set_symmetry | set_axes

test "whatever the controls make of a crystal can be cut, keeps its name, and its link reads back" (
  seed: u32,
) {
  var rng = random.new(seed)
  var made = copy specimens.all[rng.below(specimens.all.size)].recipe
  made.name = Name.read("No. {seed}") else panic("that's short enough")
  reach = [1, 2, 9][rng.below(3)]
  for _ in 0..12 {
    position = rng.below(max(made.families.size, 1))
    distance = [nearest, 1.0, 0.9 + 0.2 * rng.float(), farthest][rng.below(4)]
    match Change.all[rng.below(Change.all.size)] {
      :slide if position < made.families.size =>
        made.set_layers(position, made.layers_at(made.families[position].facing, distance))
      :remove if position < made.families.size => made.remove(position)
      :set_symmetry => made.set_symmetry(Symmetry.all[rng.below(Symmetry.all.size)])
      :set_axes => made.set_axes(
        any_axes([made.symmetry.system, System.all[rng.below(7)]][rng.below(2)], edit rng)
      )
      else => for _ in 0..3 {
        indices = List.filled_by(3, _ => rng.below(2 * reach + 1) - reach)
        made.add(Miller(indices[0], indices[1], indices[2]), distance) catch _ { continue }
      }
    }

    expect code.parse(code.write(made)) == made and made.name.text == "No. {seed}"
    model = made.cut() else continue
    expect model.corners.size - model.edges.size + model.faces.size == 2
  }
}

test "on other axes, each family is at the layer that's nearest to where it was" (
  group: Symmetry,
  seed: u32,
) {
  before = closed_recipe(group, seed) else return
  var rng = random.new(Int(seed) + 1), made = copy before
  axes = any_axes(group.system, edit rng)
  made.set_axes(axes)
  expect made.axes == axes and made.families.size == before.families.size
  for i, it in before.families {
    was = before.distance(it.facing, it.layers)
    (least, most) = made.range(it.facing)
    miss = (made.distance(it.facing, made.families[i].layers) - was).abs()
    expect made.families[i].facing == it.facing
    for layers in least..=most {
      expect miss <= (made.distance(it.facing, layers) - was).abs() + 1e-12
    }
  }
}

// A search of the angles found no thinner layers than these.
test "the thinnest layers that any axes give still reach the end of a slider" {
  var made = Recipe(:ci, :red)
  made.set_axes(typed_axes(:triclinic, "1 8 8 94 123.7 128.58"))
  made.add(Miller(9, 9, 8), farthest)
  expect 9850 < made.families[0].layers < 9999
}

test "another class keeps someone's own axes, and another system takes its usual ones" (
  group: Symmetry,
) {
  var made = Recipe(:d3, :red)
  own = typed_axes(:trigonal, "4.759 12.991")
  made.set_axes(own)
  made.set_symmetry(group)
  expect made.axes == if group.system == :trigonal { own } else { Recipe(group, :red).axes }
}
