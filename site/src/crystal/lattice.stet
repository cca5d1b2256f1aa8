// The lengths and angles of a mineral's axes, which turn whole-number coordinates into real space.
import vectors { vec3 }
import extra/space { Mat3 }
import ./cell { Angle, Cell, Length, OwnCell, radians }
import ./miller { Miller }
import ./symmetry { System }

pub type V3 = vectors.Vec3<F64>

pub table Listed | system: System | a: Length | b: Length | c: Length | alpha: Angle | beta: Angle
    | gamma: Angle {
  cube       | :cubic        | 1.0    | 1.0   | 1.0    | 90.0 | 90.0  | 90.0
  zircon     | :tetragonal   | 6.607  | 6.607 | 5.982  | 90.0 | 90.0  | 90.0
  anatase    | :tetragonal   | 3.785  | 3.785 | 9.514  | 90.0 | 90.0  | 90.0
  beryl      | :hexagonal    | 9.21   | 9.21  | 9.19   | 90.0 | 90.0  | 120.0
  apatite    | :hexagonal    | 9.37   | 9.37  | 6.88   | 90.0 | 90.0  | 120.0
  quartz     | :trigonal     | 4.913  | 4.913 | 5.405  | 90.0 | 90.0  | 120.0
  // This is the cell of the cleavage rhomb, by which collectors index calcite.
  calcite    | :trigonal     | 1.0    | 1.0   | 0.8543 | 90.0 | 90.0  | 120.0
  tourmaline | :trigonal     | 15.84  | 15.84 | 7.1    | 90.0 | 90.0  | 120.0
  topaz      | :orthorhombic | 4.65   | 8.8   | 8.4    | 90.0 | 90.0  | 90.0
  sulfur     | :orthorhombic | 10.47  | 12.87 | 24.49  | 90.0 | 90.0  | 90.0
  // This too is the collectors' cell, and not the one that X-rays give.
  gypsum     | :monoclinic   | 0.6899 | 1.0   | 0.4124 | 90.0 | 99.3  | 90.0
  orthoclase | :monoclinic   | 8.56   | 12.96 | 7.21   | 90.0 | 116.0 | 90.0
  microcline | :triclinic    | 8.58   | 12.96 | 7.22   | 90.6 | 115.9 | 87.7
  kyanite    | :triclinic    | 7.13   | 7.85  | 5.57   | 90.0 | 101.1 | 106.0
}

fn Listed.cell(self) -> Cell {
  Cell { a: @a, b: @b, c: @c, alpha: @alpha, beta: @beta, gamma: @gamma }
}

// A crystal's axes. Anything that's called `axes` is one of these.
pub type Lattice = listed(Listed) | own(OwnCell)

pub fn Lattice.system(self) -> System {
  match self {
    :listed(mineral) => mineral.system
    :own(given) => given.system
  }
}

pub fn Lattice.cell(self) -> Cell {
  match self {
    :listed(mineral) => mineral.cell()
    :own(given) => given.cell
  }
}

// A rounding error could tip a net into another layout, so someone's own cells get the very same
// lengths here if they have the same ratios. A listed cell only ever comes in one size, so it
// doesn't need that. Dividing it too would change its last digits, and put at risk the nets that
// links already give.
fn Lattice.lengths(self) -> V3 {
  given = @cell()
  if self is :listed(_) { return vec3(F64(given.a), F64(given.b), F64(given.c)) }
  vec3(F64(given.a.units) / F64(given.c.units), F64(given.b.units) / F64(given.c.units), 1.0)
}

// The columns are the three axes, with c upright. They're scaled so that a cell's volume is 1,
// which makes a layer about as thick in one mineral as in another.
pub fn Lattice.basis(self) -> Mat3<F64> {
  (given, lengths) = (@cell(), @lengths())
  (alpha, beta, gamma) = (radians(given.alpha), radians(given.beta), radians(given.gamma))
  lean = (gamma.cos() - alpha.cos() * beta.cos()) / beta.sin()
  unscaled = Mat3 {
    x: vec3(beta.sin(), 0.0, beta.cos()) * lengths.x,
    y: vec3(lean, (alpha.sin().powi(2) - lean.powi(2)).sqrt(), alpha.cos()) * lengths.y,
    z: vec3(0.0, 0.0, lengths.z),
  }

  unscaled / unscaled.determinant().cbrt()
}

fn Lattice.reciprocal(self, face: Miller) -> V3 {
  Mat3 { x, y, z } = @basis()
  y.cross(z) * F64(face.h) + z.cross(x) * F64(face.k) + x.cross(y) * F64(face.l)
}

// The direction that a face looks in, as a vector of length 1.
pub fn Lattice.normal(self, face: Miller) -> V3 { @reciprocal(face).normalize_or_zero() }

// How far a face moves when it grows by one layer.
pub fn Lattice.spacing(self, face: Miller) -> F64 { 1.0 / @reciprocal(face).length() }
