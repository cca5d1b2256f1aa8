// Ways for the tests of other files to measure what's on the paper.
import extra/space
import ./polygon { Polygon, V2 }
import ./sheet { Mark }

// On a sheet, y runs down, so a shape that looks counterclockwise has its points the other way.
pub fn as_seen(points: [V2]) -> Polygon { Polygon(points.reversed()) }

// This finds an overlap by clipping one shape to the other, which isn't how `are_apart` does.
pub fn shared_area(a: Polygon, b: Polygon) -> F64 {
  var points = copy a.points
  for side in 0..b.points.size {
    (from, to) = b.side(side)
    var kept = List<V2>()
    for i, point in points {
      next = points[(i + 1) % points.size]
      (here, there) = ((to - from).cross(point - from), (to - from).cross(next - from))
      if here > 0.0 { kept.push(point) }
      if (here > 0.0) != (there > 0.0) { kept.push(point.mix(next, here / (here - there))) }
    }

    if kept.is_empty() { return 0.0 }
    points = kept
  }

  Polygon(points).area()
}

// How near any corner of `a` comes to a side of `b`.
pub fn nearest_approach(a: Polygon, b: Polygon) -> F64 {
  var least = F64.infinity()
  for side in 0..b.points.size {
    (from, to) = b.side(side)
    for point in a.points {
      share = ((point - from).dot(to - from) / (to - from).length_squared()).clamp(0.0, 1.0)
      least = min(least, (point - from.mix(to, share)).length())
    }
  }

  least
}

// The box that a number's ink fills in a wide, bold font.
pub fn ink(mark: Mark) -> Polygon {
  ems = mark.label().bytes.sum(it => if it == '.' { 0.38 } else { 0.7 })
  along = space.direction_from_degrees(mark.degrees) * mark.size
  (right, up) = (along * (ems / 2.0), along.perpendicular() * 0.38)
  Polygon([mark.at - right - up, mark.at + right - up, mark.at + right + up, mark.at - right + up])
}
