// The lengths and angles of a mineral's axes, which turn whole-number coordinates into real space.
import vectors { vec3 }
import extra/space { Mat3 }
import ./miller { Miller }
import ./symmetry { System }

pub type V3 = vectors.Vec3<F64>

pub table Lattice | system: System | a: F64 | b: F64 | c: F64 | alpha: F64 | beta: F64
    | gamma: F64 {
  cube       | :cubic        | 1.0    | 1.0   | 1.0    | 90.0 | 90.0  | 90.0
  zircon     | :tetragonal   | 6.607  | 6.607 | 5.982  | 90.0 | 90.0  | 90.0
  anatase    | :tetragonal   | 3.785  | 3.785 | 9.514  | 90.0 | 90.0  | 90.0
  beryl      | :hexagonal    | 9.21   | 9.21  | 9.19   | 90.0 | 90.0  | 120.0
  apatite    | :hexagonal    | 9.37   | 9.37  | 6.88   | 90.0 | 90.0  | 120.0
  quartz     | :trigonal     | 4.913  | 4.913 | 5.405  | 90.0 | 90.0  | 120.0
  // This is the cell of the cleavage rhomb, by which collectors index calcite.
  calcite    | :trigonal     | 1.0    | 1.0   | 0.8543 | 90.0 | 90.0  | 120.0
  tourmaline | :trigonal     | 15.84  | 15.84 | 7.1    | 90.0 | 90.0  | 120.0
  topaz      | :orthorhombic | 4.65   | 8.8   | 8.4    | 90.0 | 90.0  | 90.0
  sulfur     | :orthorhombic | 10.47  | 12.87 | 24.49  | 90.0 | 90.0  | 90.0
  // This too is the collectors' cell, and not the one that X-rays give.
  gypsum     | :monoclinic   | 0.6899 | 1.0   | 0.4124 | 90.0 | 99.3  | 90.0
  orthoclase | :monoclinic   | 8.56   | 12.96 | 7.21   | 90.0 | 116.0 | 90.0
  microcline | :triclinic    | 8.58   | 12.96 | 7.22   | 90.6 | 115.9 | 87.7
  kyanite    | :triclinic    | 7.13   | 7.85  | 5.57   | 90.0 | 101.1 | 106.0
}

// The columns are the three axes, with c upright. They're scaled so that a cell's volume is 1,
// which makes a layer about as thick in one mineral as in another.
pub fn Lattice.axes(self) -> Mat3<F64> {
  (alpha, beta, gamma) = (@alpha.to_radians(), @beta.to_radians(), @gamma.to_radians())
  lean = (gamma.cos() - alpha.cos() * beta.cos()) / beta.sin()
  axes = Mat3 {
    x: vec3(beta.sin(), 0.0, beta.cos()) * @a,
    y: vec3(lean, (alpha.sin().powi(2) - lean.powi(2)).sqrt(), alpha.cos()) * @b,
    z: vec3(0.0, 0.0, @c),
  }

  axes / axes.determinant().cbrt()
}

fn Lattice.reciprocal(self, face: Miller) -> V3 {
  Mat3 { x, y, z } = @axes()
  y.cross(z) * F64(face.h) + z.cross(x) * F64(face.k) + x.cross(y) * F64(face.l)
}

// The direction that a face looks in, as a vector of length 1.
pub fn Lattice.normal(self, face: Miller) -> V3 { @reciprocal(face).normalize_or_zero() }

// How far a face moves when it grows by one layer.
pub fn Lattice.spacing(self, face: Miller) -> F64 { 1.0 / @reciprocal(face).length() }
