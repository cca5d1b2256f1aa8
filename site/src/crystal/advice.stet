// Looks ahead at what a change would do, so that the page can offer changes that show.
import ./miller { Miller }
import ./recipe { Recipe }

// The distance at which a face that looks this way would only just touch the crystal.
fn touching_distance(crystal: Recipe, facing: Miller) -> F64? {
  normal = crystal.axes.normal(facing)
  var farthest = 0.0
  for corner in (try crystal.cut()).corners { farthest = max(farthest, corner.dot(normal)) }
  farthest / recipe.layers_per_unit
}

// The distance at which a family grows out. It's none if the crystal can't close without it.
pub fn vanishing_distance(crystal: Recipe, position: Int) -> F64? {
  var without = copy crystal
  without.remove(position)
  touching_distance(without, crystal.families[position].facing)
}
