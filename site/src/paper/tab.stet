// The shape of a glue tab.
import vectors { vec2 }
import ./polygon { Polygon, V2 }

// A shallower tab than this can't be glued, in millimeters.
pub const least_depth = 3.0
const deepest = 7.0

// How far each end of a tab leans in, for every millimeter of its depth.
pub data Taper { start: F64, end: F64 }

// These go from the roomiest tab to the one that fits in the narrowest gap.
const tapers: List<Taper> = [
  (0.7, 0.7), (2.0, 0.7), (0.7, 2.0), (2.0, 2.0), (4.5, 0.7), (0.7, 4.5), (8.0, 0.7), (0.7, 8.0),
].map(it => { Taper { start: it.0, end: it.1 } })

// How far a tab reaches, square from the fold between its first two points.
pub fn depth(points: [V2]) -> F64 {
  along = (points[1] - points[0]).normalize_or_zero()
  var farthest = 0.0
  for point in points { farthest = max(farthest, along.cross(point - points[0]).abs()) }
  farthest
}

// On a short edge, a long lean would leave a tab less than a millimeter deep.
pub fn tapers_for(length: F64) -> List<Taper> {
  tapers.filter(it => it.start + it.end <= max(3.0, 0.85 * length))
}

// Returns a tab to glue under one side of `mate`. It lies wholly within that face, so it can't foul
// a fold. Its first two points are the ends of that side.
pub fn under(mate: Polygon, side: Int, taper: Taper) -> Polygon {
  count = mate.points.size
  (start, end) = mate.side(side)
  along = (end - start).normalize_or_zero()
  inward = along.perpendicular()
  start_lean = max(taper.start, lean(mate.points[(side + count - 1) % count] - start, along))
  end_lean = max(taper.end, lean(mate.points[(side + 2) % count] - end, -along))
  (from_start, from_end) = (inward + along * start_lean, inward - along * end_lean)

  var depth = min(deepest, 0.85 * (end - start).length() / (start_lean + end_lean))
  for _ in 0..100 {
    if mate.holds(start + from_start * depth) and mate.holds(end + from_end * depth) { break }
    depth *= 0.85
  }

  Polygon([start, end, end + from_end * depth, start + from_start * depth])
}

// The lean that keeps a tab's end a little short of the mate's next side.
fn lean(next_side: V2, along: V2) -> F64 {
  along.dot(next_side) / along.cross(next_side).abs() + 0.1
}

fn rectangle(width: F64, height: F64) -> Polygon {
  Polygon([vec2(0.0, 0.0), vec2(width, 0.0), vec2(width, height), vec2(0.0, height)])
}

test "a tab is 7 mm deep, unless the face that it goes under is narrower" {
  taper = Taper { start: 1.0, end: 2.0 }
  expect under(rectangle(40.0, 40.0), 0, taper).points[2..] == [vec2(26.0, 7.0), vec2(7.0, 7.0)]
  expect 1.7 < under(rectangle(40.0, 2.0), 0, taper).points[2].y <= 2.0
}
