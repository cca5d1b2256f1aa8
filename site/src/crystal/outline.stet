// Finds the part of one plane that the others leave standing.
//
// This is all done in the lattice's own coordinates, where every plane is four whole numbers. So
// there's no rounding, and "this face has just shrunk to a point" has an exact answer, which is the
// same for every face that the symmetry relates.
import ./miller { Miller, gcd }

// Farther than any real corner can be, and small enough to keep every product below 2^53.
const far = 100_000_000

// The points x, y, z of the crystal have h x + k y + l z <= layers.
pub data Plane { facing: Miller, layers: Int }

// The point (x / w, y / w, z / w), where w is positive.
pub data Point { x: Int, y: Int, z: Int, w: Int }

// A side of an outline runs from `start`, along the line where the plane `along` crosses it.
data Side { start: Point, along: Plane }

// A convex polygon. Seen from outside the crystal, its sides go counterclockwise.
pub type Outline { sides: List<Side> }

pub fn Outline.new(plane: Plane, others: [Plane]) -> Outline {
  var sides = far_sides(plane)
  for other in others {
    if sides.any(side => other.height(side.start) > 0) { sides = trimmed(sides, plane, other) }
  }

  Outline { sides }
}

// A plane that only touches the crystal, at a corner or along an edge, has an empty outline too.
pub fn Outline.is_empty(self) -> Bool { @sides.is_empty() }

pub fn Outline.is_endless(self) -> Bool { @sides.any(side => side.along.layers == far) }

// The corners are in lowest terms, so faces that share a corner give equal Points.
pub fn Outline.corners(self) -> List<Point> { @sides.map(side => side.start.reduced()) }

// This is positive for a point that the plane cuts off, and zero for one that's on it.
pub fn Plane.height(self, point: Point) -> Int {
  @facing.h * point.x + @facing.k * point.y + @facing.l * point.z - @layers * point.w
}

fn Point.reduced(self) -> Point {
  divisor = gcd(gcd(@x, @y), gcd(@z, @w))
  Point { x: @x / divisor, y: @y / divisor, z: @z / divisor, w: @w / divisor }
}

// Solves for the point on all three planes, by Cramer's rule.
fn meeting(a: Plane, b: Plane, c: Plane) -> Point {
  (bc, ca, ab) = (b.facing.cross(c.facing), c.facing.cross(a.facing), a.facing.cross(b.facing))
  determinant = a.facing.dot(bc)
  sign = if determinant < 0 { -1 } else { 1 }
  Point {
    x: sign * (a.layers * bc.h + b.layers * ca.h + c.layers * ab.h),
    y: sign * (a.layers * bc.k + b.layers * ca.k + c.layers * ab.k),
    z: sign * (a.layers * bc.l + b.layers * ca.l + c.layers * ab.l),
    w: sign * determinant,
  }
}

// Returns a huge parallelogram, which stands in for the whole plane.
fn far_sides(plane: Plane) -> List<Side> {
  (x, y, z) = (Miller(1, 0, 0), Miller(0, 1, 0), Miller(0, 0, 1))
  pairs = [(x, y), (y, x), (y, z), (z, y), (z, x), (x, z)]
  (across, up) = pairs.first_where(pair => pair.0.cross(pair.1).dot(plane.facing) > 0)
    else panic("a plane has to face somewhere")

  walls =
    [across, up, across.opposite(), up.opposite()].map(it => Plane { facing: it, layers: far })
  List.filled_by(4, i => Side {
    start: meeting(plane, walls[(i + 3) % 4], walls[i]),
    along: walls[i],
  })
}

fn trimmed(sides: [Side], plane: Plane, knife: Plane) -> List<Side> {
  var kept = List<Side>()
  for i, side in sides {
    starts_inside = knife.height(side.start) < 0
    ends_inside = knife.height(sides[(i + 1) % sides.size].start) < 0
    if starts_inside { kept.push(side) }
    if starts_inside != ends_inside {
      along = if starts_inside { knife } else { side.along }
      kept.push(Side { start: meeting(plane, side.along, knife), along })
    }
  }

  kept
}
