// A solid as the flat, shaded shapes that draw it. It fills a circle of radius 100 around 0, 0.
import vectors { vec2, vec3 }
import ../crystal/family { Facet }
import ../crystal/lattice { V3 }
import ../crystal/solid { Face, Solid }
import ../paper/polygon { Polygon, V2 }
import ../paper/sheet { Line }
import ./camera { Camera }

const radius = 100.0
const lamp: V3 = vec3(-0.5, 0.7, 0.5).normalize_or_zero()

// A face that looks this way mirrors the lamp into the eye.
const glint: V3 = (lamp + vec3(0.0, 0.0, 1.0)).normalize_or_zero()

// `lightness` is a percentage. The solid's edge `edges[i]` leaves from `points[i]`.
pub data Pane { facet: Facet, points: List<V2>, edges: List<Int>, is_front: Bool, lightness: F64 }

// The panes go from the back to the front. An edge that's picked out is among the others too.
pub data Picture {
  panes: List<Pane>,
  seen_edges: List<Line> = [],
  hidden_edges: List<Line> = [],
  picked_seen: List<Line> = [],
  picked_hidden: List<Line> = [],
}

pub fn Picture.new(model: Solid, eye: Camera, picked_edges: [Int] = []) -> Picture {
  scale = scale_for(model.corners)
  corners = model.corners.map(corner => flatten(eye.see(corner), scale))
  panes = model.faces.map(it => Pane(it, it.corners.map(i => corners[i]), eye.see(it.normal)))

  var made = Picture { panes: panes.sorted_by(it => it.is_front) }
  for index, edge in model.edges {
    line = Line { from: corners[edge.from], to: corners[edge.to] }
    is_seen = panes[edge.left].is_front or panes[edge.right].is_front
    if is_seen { made.seen_edges.push(line) } else { made.hidden_edges.push(line) }
    if picked_edges.has(index) {
      if is_seen { made.picked_seen.push(line) } else { made.picked_hidden.push(line) }
    }
  }

  made
}

pub fn scale_for(points: [V3]) -> F64 {
  var farthest = 0.0
  for point in points { farthest = max(farthest, point.length()) }
  radius / farthest
}

pub fn flatten(seen: V3, scale: F64) -> V2 { vec2(seen.x, -seen.y) * scale }

pub fn Pane.new(face: Face, take points: List<V2>, normal: V3) -> Pane {
  is_front = normal.z > 0.0

  // The far faces are seen from inside, so they catch the light on the side away from the lamp.
  // That's what makes the crystal look clear.
  facing = if is_front { normal } else { -normal }
  diffuse = (facing.dot(lamp) + 1.0) / 2.0
  shine = max(facing.dot(glint), 0.0).powi(24)
  lightness = 19.0 + 54.0 * diffuse.powi(2) + 18.0 * shine
  Pane { facet: face.facet, points, edges: face.edges, is_front, lightness }
}

// The pane's sides that are among these edges of the solid.
pub fn Pane.sides_among(self, edges: [Int]) -> List<Line> {
  List.filled_by(@edges.size, side => side).filter(side => edges.has(@edges[side])).map(side => {
    Line { from: @points[side], to: @points[(side + 1) % @points.size] }
  })
}

// Where to write on a pane, if it faces the eye and has this much room around its center.
pub fn Pane.label_spot(self, room: F64) -> V2? {
  if not @is_front { return none }
  shape = Polygon(@points.reversed())
  if shape.clearance(shape.center()) >= room { shape.center() } else { none }
}
