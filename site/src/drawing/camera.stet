// Where the crystal is seen from. The view has no perspective, so parallel edges stay parallel.
import vectors { vec3 }
import ../crystal/lattice { V3 }

// Both are in degrees. `turn` is about the upright axis, and `tilt` is how far above the eye is.
pub data Camera { turn: F64 = -22.0, tilt: F64 = 16.0 }

pub fn Camera.moved(self, turn: F64, tilt: F64) -> Camera {
  Camera { turn: (@turn + turn).floor_mod(360.0), tilt: (@tilt + tilt).clamp(-90.0, 90.0) }
}

// In the result, x is to the right, y is up and z is toward the eye. With no turn or tilt, the a
// axis points at the eye and b to the right, as they do in a textbook.
pub fn Camera.see(self, point: V3) -> V3 {
  (turn, tilt) = (@turn.to_radians(), @tilt.to_radians())
  right = point.x * turn.sin() + point.y * turn.cos()
  near = point.x * turn.cos() - point.y * turn.sin()
  vec3(right, point.z * tilt.cos() - near * tilt.sin(), point.z * tilt.sin() + near * tilt.cos())
}

test "turning carries the front to the right, and tilting carries it down" {
  front = vec3(1.0, 0.0, 0.0)
  level = Camera { turn: 0.0, tilt: 0.0 }
  expect level.see(vec3(1.0, 2.0, 3.0)) == vec3(2.0, 3.0, 1.0)
  expect level.moved(90.0, 0.0).see(front).x.is_near(1.0, 1e-12)
  expect level.moved(0.0, 500.0).see(front).y.is_near(-1.0, 1e-12)
}
