import random
import ./samples { own_axes, typed_axes }
import ./symmetry { Symmetry }

fn angle(lattice: Lattice, first: Miller, second: Miller) -> F64 {
  space.angle_between(lattice.normal(first), lattice.normal(second)).to_degrees()
}

test "faces meet at the angles that are measured on real crystals" {
  expect angle(:listed(:cube), Miller(1, 0, 0), Miller(1, 1, 1)).is_near(54.74, 0.01)
  expect angle(:listed(:quartz), Miller(1, 0, 0), Miller(1, 0, 1)).is_near(38.22, 0.02)
  expect angle(:listed(:calcite), Miller(1, 0, 1), Miller(-1, 1, 1)).is_near(74.92, 0.02)
  expect angle(:listed(:gypsum), Miller(1, 1, 0), Miller(1, -1, 0)).is_near(68.5, 0.02)
}

// Every listed lattice of a system, and one of someone's own.
fn lattices(system: System, seed: u32) -> List<Lattice> {
  var rng = random.new(seed)
  var found = Listed.all.filter(it => it.system == system).map(it => Lattice.listed(it))
  if system != :cubic { found.push(own_axes(system, edit rng)) }
  found
}

test "the axes have the cell's angles and ratios, and a volume of 1" (system: System, seed: u32) {
  for lattice in lattices(system, seed) {
    Mat3 { x, y, z } = lattice.basis()
    given = lattice.cell()
    expect space.angle_between(y, z).to_degrees().is_near(F64(given.alpha), 1e-9)
    expect space.angle_between(z, x).to_degrees().is_near(F64(given.beta), 1e-9)
    expect space.angle_between(x, y).to_degrees().is_near(F64(given.gamma), 1e-9)
    expect (x.length() / y.length()).is_near(F64(given.a) / F64(given.b), 1e-9)
    expect (z.length() / y.length()).is_near(F64(given.c) / F64(given.b), 1e-9)
    expect x.cross(y).dot(z).is_near(1.0, 1e-9)
  }
}

test "every move keeps lengths and angles, on each lattice of its system" (seed: u32) {
  (face, other) = (Miller(5, 2, 1), Miller(-1, 3, 4))
  for group in Symmetry.all {
    for lattice in lattices(group.system, seed) {
      for move in group.moves {
        (image, other_image) = (move.apply(face), move.apply(other))
        expect lattice.spacing(image).is_near(lattice.spacing(face), 1e-12)
        expect angle(lattice, image, other_image).is_near(angle(lattice, face, other), 1e-9)
      }
    }
  }
}

// The same cell, with each length this many times as long.
fn enlarged(axes: Lattice, times: Int) -> Lattice {
  given = axes.cell()
  larger = Cell { ..given, a: given.a * times, b: given.b * times, c: given.c * times }
  typed_axes(axes.system(), larger.texts(axes.system()).join(" "))
}

test "a cell's size makes no difference to its axes, even in their last digits" {
  small = typed_axes(:triclinic, "0.8144 1.2787 0.716 94.26 116.6 87.67")
  expect enlarged(small, each(2..=78)).basis() == small.basis()
}

test "a listed mineral's figures are accepted as one's own, and give its axes" (mineral: Listed) {
  if mineral == :cube { return }
  (own, listed) = (enlarged(:listed(mineral), 1).basis(), Lattice.listed(mineral).basis())
  expect [own.x - listed.x, own.y - listed.y, own.z - listed.z].all(it => it.length() < 1e-12)
}
