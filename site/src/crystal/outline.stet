// Finds the part of one plane that the others leave standing.
//
// This is all done in the lattice's own coordinates, where every plane is four whole numbers. So
// there's no rounding, and "this face has just shrunk to a point" has an exact answer, which is the
// same for every face that the symmetry relates.
import ./miller { Miller, gcd }

part proofs/outline

// Farther than any real corner can be, and small enough to keep every product below 2^53.
const far = 100_000_000

// The points x, y, z of the crystal have h x + k y + l z <= layers.
pub data Plane { facing: Miller, layers: Int }

// The point (x / w, y / w, z / w), where w is positive.
pub data Point { x: Int, y: Int, z: Int, w: Int }

// A side of an outline runs from `start`, along the line where the plane `along` crosses it.
data Side { start: Point, along: Plane }

// A convex polygon. Seen from outside the crystal, its sides go counterclockwise.
pub type Outline { sides: List<Side> }

// The exact height of a point above a plane.
pub spec fn level(plane: Plane, point: Point) -> Int {
  Miller { h, k, l } = plane.facing
  h * point.x + k * point.y + l * point.z - plane.layers * point.w
}

// The point is on the plane, and none of the others cuts it off.
pub spec fn is_on_surface(point: Point, plane: Plane, others: [Plane]) -> Bool {
  point.w > 0 and level(plane, point) == 0 and every other in others { level(other, point) <= 0 }
}

// The point is less than `far` from the center along every axis.
pub spec fn is_near(point: Point) -> Bool {
  -far * point.w < point.x < far * point.w
    and -far * point.w < point.y < far * point.w
    and -far * point.w < point.z < far * point.w
}

// The point is on the plane, and clear of all the others, so it has some of a face around it.
pub spec fn is_exposed(point: Point, plane: Plane, others: [Plane]) -> Bool {
  point.w > 0
    and is_near(point)
    and level(plane, point) == 0
    and every other in others { other == plane or level(other, point) < 0 }
}

pub spec fn has_face(plane: Plane, others: [Plane]) -> Bool {
  any point: Point { is_exposed(point, plane, others) }
}

pub spec fn touches(plane: Plane, others: [Plane]) -> Bool {
  any point: Point { is_on_surface(point, plane, others) }
}

// The planes leave standing a point that's farther out than any real corner.
pub spec fn runs_on(planes: [Plane]) -> Bool {
  any point: Point {
    point.w > 0 and not is_near(point) and every plane in planes { level(plane, point) <= 0 }
  }
}

pub fn Outline.new(plane: Plane, others: [Plane]) -> Outline {
  claim is_convex(result.sides, plane)
  claim every side in result.sides { is_on_surface(side.start, plane, others) }
  claim if has_face(plane, others) { not result.is_empty() }
  claim if not result.is_empty() { touches(plane, others) }
  claim if result.is_endless() and (every other in others { other.layers != far }) {
    runs_on(others)
  }

  var sides = far_sides(plane)
  for done, other in others {
    // Trimming keeps the outline convex, and keeps some of it if the plane has a face.
    invariant is_convex(sides, plane) and if has_face(plane, others) { not sides.is_empty() }
    invariant every earlier in others[..done] { is_within(sides, earlier) }
    invariant every side in sides { is_wall(side.along) or others.has(side.along) }

    if sides.any(side => other.height(side.start) > 0) {
      prove every point: Point {
        if is_exposed(point, plane, others) {
          any side in sides { level(other, side.start) < 0 }
        }
      } by {
        prove every side in sides { level(side.along, point) <= 0 } by {
          is_inside_walls(side.along, point)
        }

        keeps_a_corner(sides, plane, other, point)
      }

      sides = trimmed(sides, plane, other)
    }
  }

  Outline { sides }
}

// A plane that only touches the crystal, at a corner or along an edge, has an empty outline too.
pub fn Outline.is_empty(self) -> Bool { @sides.is_empty() }

pub fn Outline.is_endless(self) -> Bool { @sides.any(side => side.along.layers == far) }

// The corners are in lowest terms, so faces that share a corner give equal Points.
pub fn Outline.corners(self) -> List<Point> { @sides.map(side => side.start.reduced()) }

// This is positive for a point that the plane cuts off, and zero for one that's on it.
pub fn Plane.height(self, point: Point) -> Int {
  claim result == level(self, point)

  @facing.h * point.x + @facing.k * point.y + @facing.l * point.z - @layers * point.w
}

fn Point.reduced(self) -> Point {
  divisor = gcd(gcd(@x, @y), gcd(@z, @w))
  Point { x: @x / divisor, y: @y / divisor, z: @z / divisor, w: @w / divisor }
}

// The page's indices go up to 9, and a threefold axis can add two of them together.
spec fn is_real(plane: Plane) -> Bool {
  Miller { h, k, l } = plane.facing
  h.abs() <= 18 and k.abs() <= 18 and l.abs() <= 18 and 1 <= plane.layers <= 9999
}

// Solves for the point on all three planes, by Cramer's rule.
fn meeting(a: Plane, b: Plane, c: Plane) -> Point {
  claim level(a, result) == 0 and level(b, result) == 0 and level(c, result) == 0
  claim result.w >= 0 and (result.w == 0) == (turn(a, b, c) == 0)

  // No real corner is as much as `far` away.
  claim if is_real(a) and is_real(b) and is_real(c) and result.w > 0 { is_near(result) }

  (bc, ca, ab) = (b.facing.cross(c.facing), c.facing.cross(a.facing), a.facing.cross(b.facing))
  determinant = a.facing.dot(bc)
  sign = if determinant < 0 { -1 } else { 1 }
  proof is_small_term(a, b, c)
  proof is_small_term(b, c, a)
  proof is_small_term(c, a, b)
  Point {
    x: sign * (a.layers * bc.h + b.layers * ca.h + c.layers * ab.h),
    y: sign * (a.layers * bc.k + b.layers * ca.k + c.layers * ab.k),
    z: sign * (a.layers * bc.l + b.layers * ca.l + c.layers * ab.l),
    w: sign * determinant,
  }
}

// Returns a huge parallelogram, which stands in for the whole plane.
fn far_sides(plane: Plane) -> List<Side> {
  claim result.size == 4 and is_convex(result, plane)
  claim every side in result { is_wall(side.along) }

  (x, y, z) = (Miller(1, 0, 0), Miller(0, 1, 0), Miller(0, 0, 1))
  pairs = [(x, y), (y, x), (y, z), (z, y), (z, x), (x, z)]
  (across, up) = pairs.first_where(pair => pair.0.cross(pair.1).dot(plane.facing) > 0)
    else panic("a plane has to face somewhere")

  walls =
    [across, up, across.opposite(), up.opposite()].map(it => Plane { facing: it, layers: far })
  sides = List.filled_by(4, i => Side {
    start: meeting(plane, walls[(i + 3) % 4], walls[i]),
    along: walls[i],
  })

  prove every i in 0..4 { turn(plane, walls[(i + 3) % 4], walls[i]) > 0 } by { cases i }
  proof is_parallelogram(sides, plane)
  sides
}

fn trimmed(sides: [Side], plane: Plane, knife: Plane) -> List<Side> {
  proved require is_convex(sides, plane) and not sides.is_empty()
  claim is_convex(result, plane) and is_within(result, knife)
  claim every other: Plane {
    if is_within(sides, other) { is_within(result, other) }
  }

  claim every side in result {
    side.along == knife or any before in sides { before.along == side.along }
  }

  claim if any side in sides { level(knife, side.start) < 0 } { not result.is_empty() }

  var kept = List<Side>()
  for i, side in sides {
    invariant every it in kept { is_kept(it, sides, plane, knife) }
    invariant is_chain(kept, plane, arrival(sides, knife, 0), arrival(sides, knife, i))

    starts_inside = knife.height(side.start) < 0
    ends_inside = knife.height(sides[(i + 1) % sides.size].start) < 0
    if starts_inside { kept.push(side) }
    if starts_inside != ends_inside {
      along = if starts_inside { knife } else { side.along }
      start = meeting(plane, side.along, knife)
      proof crosses(sides, plane, knife, i, start)
      kept.push(Side { start, along })
    }
  }

  kept
}
