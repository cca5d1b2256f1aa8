// The crystal partway unfolded. At 0 it's the solid, and at 1 it's the net, lying as it's printed.
import vectors { vec3 }
import extra/space { Bounds, Pose, Quat }
import ../crystal/lattice { V3 }
import ../crystal/solid { Solid }
import ../paper/dimensions { room_height, room_width }
import ../paper/net { Net }
import ../paper/sheet { Panel }
import ./camera { Camera }
import ./picture { Pane }

const toward_eye: V3 = vec3(0.0, 0.0, 1.0)

// A face on its way from the solid to the paper, as the eye sees it.
data Leaf { face: Int, points: List<V3>, normal: V3 }

fn Leaf.center(self) -> V3 {
  var total = V3.zero()
  for point in @points { total += point }
  total / F64(@points.size)
}

fn Leaf.moved(self, pose: Pose<F64>) -> Leaf {
  points = @points.map(point => pose.transform_point(point))
  Leaf { face: @face, points, normal: pose.turn.rotate(@normal) }
}

// Returns the panes from the back to the front.
pub fn panes(model: Solid, pattern: Net, eye: Camera, amount: F64) -> List<Pane> {
  opened = leaves(model, pattern, eye, amount)
  points = opened.flat_map(leaf => leaf.points)
  around = Bounds.from_points(points)
  middle = around.low.mix(around.high, 0.5) * min(4.0 * amount, 1.0)
  scale = picture.scale_for(points.map(point => point - middle))
  opened.sorted_by(leaf => leaf.center().z).map(leaf => {
    flat = leaf.points.map(point => picture.flatten(point - middle, scale))
    Pane(model.faces[leaf.face], flat, leaf.normal)
  })
}

// A panel always comes after the one that it's hinged to, so that one's pose is known by then.
fn leaves(model: Solid, pattern: Net, eye: Camera, amount: F64) -> List<Leaf> {
  var poses = Map<Int, Pose<F64>>()
  var opened = List<Leaf>()
  for number, paper in pattern.sheets {
    for panel in paper.panels {
      face = panel.face
      points = model.points(face).map(point => eye.see(point))
      leaf = Leaf { face, points, normal: eye.see(model.faces[face].normal) }
      poses[face] = if panel.hinge is some(edge) {
        poses[model.edges[edge].across(face)].times(swing(model, eye, face, edge, amount))
      } else {
        glide(leaf, laid_flat(panel, number, pattern), amount)
      }

      opened.push(leaf.moved(poses[face]))
    }
  }

  opened
}

// Turns a face about its hinge, toward the plane of the face across it.
fn swing(model: Solid, eye: Camera, face: Int, edge: Int, amount: F64) -> Pose<F64> {
  hinge = model.edges[edge]
  (own, other) = (model.faces[face].normal, model.faces[hinge.across(face)].normal)
  turn = Quat<F64>.identity().slerp(turn_between(eye.see(own), eye.see(other)), amount)
  pivot = eye.see(model.corners[hinge.from])
  Pose { turn, at: pivot - turn.rotate(pivot) }
}

// Carries a piece's first face toward its place on the paper.
fn glide(from: Leaf, to: Leaf, amount: F64) -> Pose<F64> {
  level = turn_between(from.normal, toward_eye)
  spoke = level.rotate(from.points[0] - from.center())
  twist = space.signed_angle_between(spoke.xy(), (to.points[0] - to.center()).xy())
  whole_turn = Quat.from_rotation_vector(toward_eye * twist).times(level)
  turn = Quat<F64>.identity().slerp(whole_turn, amount)
  Pose { turn, at: from.center().mix(to.center(), amount) - turn.rotate(from.center()) }
}

// Where a panel is when the sheets lie in rows, at the scale of the solid.
fn laid_flat(panel: Panel, sheet_number: Int, pattern: Net) -> Leaf {
  columns = F64(pattern.sheets.size).sqrt().ceil().to_int_clamped(1)
  left = F64(sheet_number % columns * (room_width + 5))
  top = F64(sheet_number / columns * (room_height + 5))
  points = panel.points.map(it => vec3(left + it.x, -top - it.y, 0.0) / pattern.scale)
  Leaf { face: panel.face, points, normal: toward_eye }
}

fn turn_between(from: V3, to: V3) -> Quat<F64> {
  Quat.rotation_between(from, to) else panic("a normal is never zero")
}
