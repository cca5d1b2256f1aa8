// Swings one family in and out, through all the shapes that it can give the crystal.
import ./advice
import ./recipe { Recipe }

const degrees_a_second = 45.0

// The family's distance follows a cosine, which starts at the angle `start`.
pub type Sweep { middle: F64, swing: F64, start: F64 }

pub fn Sweep.new(crystal: Recipe, position: Int) -> Sweep {
  family = crystal.families[position]
  now = crystal.distance(family.facing, family.layers)

  // It goes a little past each end, so that the pure shape there lasts for a moment. A family that
  // never grows out, or never takes over, goes to that end of its slider.
  gone = advice.vanishing_distance(crystal, position) else recipe.farthest
  alone = advice.takeover_distance(crystal, position) else recipe.nearest
  (far, near) = (min(1.03 * gone, recipe.farthest), max(0.97 * alone, recipe.nearest))
  (middle, swing) = ((far + near) / 2.0, max((far - near) / 2.0, 0.05))
  Sweep { middle, swing, start: ((now - middle) / swing).clamp(-1.0, 1.0).acos() }
}

pub fn Sweep.distance(self, seconds: F64) -> F64 {
  @middle + @swing * (@start + (degrees_a_second * seconds).to_radians()).cos()
}
