// The shapes that a glue tab can have, and which of them are good enough for an edge.
import ./lettering { least_type }
import ./polygon { Polygon, V2 }

// A shallower tab than this can't be glued, in millimeters.
pub const least_depth = 3.0

// This is still deep enough once a tab's points have been rounded for printing.
const full_depth = least_depth + 0.03
const deepest = 7.0

// A shorter edge than this hasn't room for one digit, so it takes any tab that fits.
const hopeless_edge = 1.5

// How far each end of a tab leans in, for every millimeter of its depth.
data Taper { start: F64, end: F64 }

// These go from the roomiest tab to the one that fits in the narrowest gap.
const tapers: List<Taper> = [
  (0.7, 0.7), (2.0, 0.7), (0.7, 2.0), (2.0, 2.0), (4.5, 0.7), (0.7, 4.5), (8.0, 0.7), (0.7, 8.0),
].map(it => { Taper { start: it.0, end: it.1 } })

// Where a shallow tab's tip starts and ends, as shares of the widest that it could be.
const tips: List<(F64, F64)> = [
  (0.05, 0.95), (0.25, 0.75), (0.5, 0.95), (0.05, 0.5), (0.45, 0.55), (0.85, 0.95), (0.05, 0.15),
]

// `worth` is 1 for a tab that's deep enough and has two readable numbers, and less by however much
// it falls short. `useful_depth` is as much of its depth as counts toward that.
pub type Choice { shape: Polygon, worth: F64, useful_depth: F64 }

// Returns the tabs that could go under one side of `mate`, with the roomiest first. Their number is
// `ems` wide, and `mate` has room for it in type of `type_on_mate`.
pub fn choices(mate: Polygon, side: Int, ems: F64, type_on_mate: F64) -> List<Choice> {
  length = mate.length(side)
  tapered = tapers_for(length).map(taper => under(mate, side, taper))
  if length < hopeless_edge {
    return tapered.map(shape => Choice { shape, worth: 0.0, useful_depth: 0.0 })
  }

  (tapered + shallow(mate, side)).map(shape => {
    useful_depth = min(depth(shape.points), full_depth)
    worth = useful_depth / full_depth * min(lettering.on_tab(shape, ems).size / least_type, 1.0)
      * min(type_on_mate / least_type, 1.0)
    Choice { shape, worth, useful_depth }
  })
}

// The tabs that will do for an edge, on each of its two faces.
pub data Tabs { on_left: List<Polygon>, on_right: List<Polygon> }
  where not on_left.is_empty() or not on_right.is_empty()

// Keeps just the choices that are as good as the best, so that a crowded net has no worse ones to
// fall back on.
pub fn best(on_left: [Choice], on_right: [Choice]) -> Tabs {
  var most = 0.0
  for it in on_left { most = max(most, it.worth) }
  for it in on_right { most = max(most, it.worth) }

  // A shallower tab with a larger number can be worth as much, and then the deeper one wins.
  var needed = 0.0
  for it in on_left + on_right {
    if it.is_as_good(most, 0.0) { needed = max(needed, it.useful_depth) }
  }

  Tabs { on_left: as_good(on_left, most, needed), on_right: as_good(on_right, most, needed) }
}

// Tabs that are equally good can differ by a rounding error, and by less than can be printed.
fn Choice.is_as_good(self, worth: F64, useful_depth: F64) -> Bool {
  @worth >= 0.9999 * worth and @useful_depth >= useful_depth - 0.01
}

fn as_good(all: [Choice], worth: F64, useful_depth: F64) -> List<Polygon> {
  all.filter_map(it => if it.is_as_good(worth, useful_depth) { it.shape } else { none })
}

// How far a tab reaches, square from the fold between its first two points.
pub fn depth(points: [V2]) -> F64 {
  along = (points[1] - points[0]).normalize_or_zero()
  var farthest = 0.0
  for point in points {
    farthest = max(farthest, along.cross(point - points[0]).abs())
  }

  farthest
}

// On a short edge, a long lean would leave a tab too shallow.
fn tapers_for(length: F64) -> List<Taper> {
  tapers.filter(it => it.start + it.end <= max(3.0, 0.85 * length / least_depth))
}

// Returns a tab to glue under one side of `mate`. It lies wholly within that face, so it can't foul
// a fold. Its first two points are the ends of that side.
fn under(mate: Polygon, side: Int, taper: Taper) -> Polygon {
  count = mate.points.size
  (start, end) = mate.side(side)
  along = (end - start).normalize_or_zero()
  inward = along.perpendicular()
  start_lean = max(taper.start, lean(mate.points[(side + count - 1) % count] - start, along))
  end_lean = max(taper.end, lean(mate.points[(side + 2) % count] - end, -along))
  (from_start, from_end) = (inward + along * start_lean, inward - along * end_lean)

  var depth = min(deepest, 0.85 * (end - start).length() / (start_lean + end_lean))
  for _ in 0..100 {
    if mate.holds(start + from_start * depth) and mate.holds(end + from_end * depth) { break }
    depth *= 0.85
  }

  Polygon([start, end, end + from_end * depth, start + from_start * depth])
}

// The lean that keeps a tab's end a little short of the mate's next side.
fn lean(next_side: V2, along: V2) -> F64 {
  along.dot(next_side) / along.cross(next_side).abs() + 0.1
}

// Returns tabs that are just deep enough, or as near to that as `mate` allows. They lie within it
// as those from `under` do, but go wherever it's deep, even a little past the end of the side.
fn shallow(mate: Polygon, side: Int) -> List<Polygon> {
  (start, end) = mate.side(side)
  (length, along) = (mate.length(side), (end - start).normalize_or_zero())
  inward = along.perpendicular()
  near = mate.beyond(start - along * deepest, along).beyond(end + along * deepest, -along)
  level = start + inward * min(full_depth, 0.99 * reach(near.points, start, inward))
  across = near.beyond(level, inward).points.filter(it => inward.dot(it - level) < 1e-9)
  var first = -reach(across, start, -along), last = reach(across, start, along)

  // The tip only overhangs the side if it has to.
  if first < length and last > 0.0 { (first, last) = (max(first, 0.0), min(last, length)) }
  (from, to) = (level + along * first, level + along * last)
  tips.map(it => Polygon([start, end, from.mix(to, it.1), from.mix(to, it.0)]))
}

fn reach(points: [V2], from: V2, toward: V2) -> F64 {
  points.map(it => toward.dot(it - from)).max() else panic("a face has some depth")
}
