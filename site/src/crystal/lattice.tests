import ./symmetry { Symmetry }

fn angle(lattice: Lattice, first: Miller, second: Miller) -> F64 {
  space.angle_between(lattice.normal(first), lattice.normal(second)).to_degrees()
}

test "faces meet at the angles that are measured on real crystals" {
  expect angle(:cube, Miller(1, 0, 0), Miller(1, 1, 1)).is_near(54.74, 0.01)
  expect angle(:quartz, Miller(1, 0, 0), Miller(1, 0, 1)).is_near(38.22, 0.02)
  expect angle(:calcite, Miller(1, 0, 1), Miller(-1, 1, 1)).is_near(74.92, 0.02)
  expect angle(:gypsum, Miller(1, 1, 0), Miller(1, -1, 0)).is_near(68.5, 0.02)
}

test "the axes are at the angles in the table" (lattice: Lattice) {
  Mat3 { x, y, z } = lattice.axes()
  expect space.angle_between(y, z).to_degrees().is_near(lattice.alpha, 1e-9)
  expect space.angle_between(z, x).to_degrees().is_near(lattice.beta, 1e-9)
  expect space.angle_between(x, y).to_degrees().is_near(lattice.gamma, 1e-9)
}

test "every move keeps lengths and angles, on each lattice of its system" {
  (face, other) = (Miller(5, 2, 1), Miller(-1, 3, 4))
  for group in Symmetry.all {
    for lattice in Lattice.all.filter(it => it.system == group.system) {
      for move in group.moves {
        (image, other_image) = (move.apply(face), move.apply(other))
        expect lattice.spacing(image).is_near(lattice.spacing(face), 1e-12)
        expect angle(lattice, image, other_image).is_near(angle(lattice, face, other), 1e-9)
      }
    }
  }
}
