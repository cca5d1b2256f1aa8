// Convex shapes on the paper, in millimeters.
import vectors { vec2 }

pub type V2 = vectors.Vec2<F64>

// Shapes that share a side overlap by a rounding error, so a thousandth of a millimeter is let off.
const tolerance = 0.001

// The points go counterclockwise. `low` and `high` are the corners of the box around them.
pub type Polygon { pub readonly points: List<V2>, low: V2, high: V2 }

pub fn Polygon.new(take points: List<V2>) -> Polygon {
  var low = points[0], high = points[0]
  for point in points {
    low = low.min(point)
    high = high.max(point)
  }

  Polygon { points, low, high }
}

pub fn Polygon.side(self, index: Int) -> (V2, V2) {
  (@points[index], @points[(index + 1) % @points.size])
}

pub fn Polygon.length(self, side: Int) -> F64 {
  (from, to) = @side(side)
  (to - from).length()
}

pub fn Polygon.area(self) -> F64 {
  var doubled = 0.0
  for i in 0..@points.size {
    (from, to) = @side(i)
    doubled += (from - @points[0]).cross(to - @points[0])
  }

  doubled / 2.0
}

pub fn Polygon.center(self) -> V2 {
  vec2(@points.sum(it => it.x), @points.sum(it => it.y)) / F64(@points.size)
}

// How far a point is from the nearest side. It's negative for a point outside.
pub fn Polygon.clearance(self, point: V2) -> F64 {
  var least = F64.infinity()
  for i in 0..@points.size {
    (from, to) = @side(i)
    least = min(least, (to - from).normalize_or_zero().cross(point - from))
  }

  least
}

pub fn Polygon.holds(self, point: V2) -> Bool { @clearance(point) >= -tolerance }

// The part of the shape that's farther than `point` in the direction `toward`. There has to be one.
pub fn Polygon.beyond(self, point: V2, toward: V2) -> Polygon {
  var kept = List<V2>()
  for i in 0..@points.size {
    (from, to) = @side(i)
    (here, there) = (toward.dot(from - point), toward.dot(to - point))
    if here > 0.0 { kept.push(from) }
    if (here > 0.0) != (there > 0.0) { kept.push(from.mix(to, here / (here - there))) }
  }

  Polygon(kept)
}

// Two convex shapes are apart just when there's a gap between them along a side of one.
pub fn are_apart(a: Polygon, b: Polygon) -> Bool {
  boxes_miss = a.high.x < b.low.x or b.high.x < a.low.x or a.high.y < b.low.y or b.high.y < a.low.y
  boxes_miss or a.has_side_facing(b) or b.has_side_facing(a)
}

fn Polygon.has_side_facing(self, other: Polygon) -> Bool {
  for i in 0..@points.size {
    (from, to) = @side(i)
    along = (to - from).normalize() else continue
    if other.points.all(point => along.cross(point - from) <= tolerance) { return true }
  }

  false
}
