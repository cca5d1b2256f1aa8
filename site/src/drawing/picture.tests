import ../crystal/miller { Miller }
import ../crystal/samples { cut_cube, sample }
import ../crystal/symmetry { Symmetry }

test "a cube shows its front, right and top, and hides the three edges at its far corner" {
  drawn = Picture(cut_cube(180), Camera {})
  fronts = drawn.panes[3..].filter(it => it.is_front).map(it => it.facet.plane.facing)
  expect Set.of(fronts) == Set.of([Miller(1, 0, 0), Miller(0, 1, 0), Miller(0, 0, 1)])
  expect drawn.seen_edges.size == 9 and drawn.hidden_edges.size == 3

  // The corner -1, -1, -1 is left of the center, and below it.
  far = vec2(-31.9, 34.8)
  expect drawn.hidden_edges.all(it => min((it.from - far).length(), (it.to - far).length()) < 0.1)
}

type Turn = Int where 0 <= it < 360
type Tilt = Int where -90 <= it <= 90

// Follows the line of sight from a point to the eye, to see if it goes through this face. Both are
// as the eye sees them. Unlike the picture, it takes no notice of which way a face looks.
fn is_behind(point: V3, face: [V3]) -> Bool {
  for i in 2..face.size {
    (a, b, c) = (face[0] - point, face[i - 1] - point, face[i] - point)
    areas = vec3(b.xy().cross(c.xy()), c.xy().cross(a.xy()), a.xy().cross(b.xy()))
    whole = areas.x + areas.y + areas.z
    if whole.abs() < 1e-12 { continue }
    shares = areas / whole
    is_in_line = min(shares.x, min(shares.y, shares.z)) > -1e-9
    if is_in_line and shares.dot(vec3(a.z, b.z, c.z)) > 0.0 { return true }
  }

  false
}

fn cross_off(edit lines: List<Line>, line: Line) -> Bool {
  found = lines.find_where(it => (it.from - line.from).length() + (it.to - line.to).length() < 1e-9)
  _ = lines.swap_remove(found else return false)
  true
}

test "every edge is drawn once, and as hidden just if a face is in front of it" (
  group: Symmetry,
  seed: u32,
  turn: Turn,
  tilt: Tilt,
) {
  model = sample(group, seed, 5).cut() else return
  eye = Camera { turn: F64(turn), tilt: F64(tilt) }
  drawn = Picture(model, eye)
  reach = model.corners.map(it => it.length()).max() else panic("a solid has corners")
  corners = model.corners.map(it => eye.see(it) * (100.0 / reach))
  faces = model.faces.map(face => face.corners.map(i => corners[i]))
  var seen = copy drawn.seen_edges, hidden = copy drawn.hidden_edges, either = List<Line>()
  for edge in model.edges {
    (from, to) = (corners[edge.from], corners[edge.to])
    line = Line { from: vec2(from.x, -from.y), to: vec2(to.x, -to.y) }
    others = List.filled_by(faces.size, i => i).filter(i => i != edge.left and i != edge.right)

    // A face that's seen exactly from its side is a line of the outline, where either kind will do.
    if [edge.left, edge.right].any(i => eye.see(model.faces[i].normal).z.abs() < 1e-9) {
      either.push(line)
    } else if others.any(i => is_behind(from.mix(to, 0.5), faces[i])) {
      expect cross_off(edit hidden, line)
    } else {
      expect cross_off(edit seen, line)
    }
  }

  for line in either {
    expect cross_off(edit seen, line) or cross_off(edit hidden, line)
  }

  expect seen.is_empty() and hidden.is_empty()
  expect drawn.panes.size == model.faces.size
  for i in 1..drawn.panes.size {
    expect drawn.panes[i - 1].is_front <= drawn.panes[i].is_front
  }
}
