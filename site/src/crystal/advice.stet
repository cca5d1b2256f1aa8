// Looks ahead at what a change would do, so that the page can offer changes that show.
import ./caption
import ./miller { Miller }
import ./recipe { Recipe }

// The distance at which a face that looks this way would only just touch the crystal.
fn touching_distance(crystal: Recipe, facing: Miller) -> F64? {
  normal = crystal.axes.normal(facing)
  var farthest = 0.0
  for corner in (try crystal.cut()).corners { farthest = max(farthest, corner.dot(normal)) }
  farthest / recipe.layers_per_unit
}

// The distance at which a family grows out. It's none if the crystal can't close without it.
pub fn vanishing_distance(crystal: Recipe, position: Int) -> F64? {
  var without = copy crystal
  without.remove(position)
  touching_distance(without, crystal.families[position].facing)
}

// The distance at which a family is all that's left. It's none if the family can't close alone.
pub fn takeover_distance(crystal: Recipe, position: Int) -> F64? {
  var alone = copy crystal
  for other in reverse 0..crystal.families.size {
    if other != position { alone.remove(other) }
  }

  var shrink = F64.infinity()
  for other, it in crystal.families {
    if other == position { continue }
    shrink =
      min(shrink, crystal.distance(it.facing, it.layers) / try touching_distance(alone, it.facing))
  }

  own = crystal.families[position]
  shrink * crystal.distance(own.facing, own.layers)
}

// Adds a family deep enough to be seen, but not so deep that it takes over the crystal.
pub fn with_family(crystal: Recipe, indices: Miller) -> Recipe {
  touching = touching_distance(crystal, crystal.admit(indices)) else 1.4
  var best: Recipe? = none
  for depth in [0.82, 0.9, 0.95, 0.98] {
    var next = copy crystal
    next.add(indices, touching * depth)
    model = next.cut() else return next
    share = caption.shares(next, model)[crystal.families.size]

    // Where layers are thick, the shallowest of these can round to a plane that misses the crystal.
    if share.faces == 0 { return best else next }
    if share.percent <= 35.0 { return next }
    best = next
  }

  best else panic("there's a depth to try")
}

// Faces with small indices are the commonest in nature.
const common: List<Miller> = [
  (1, 0, 0), (0, 1, 0), (0, 0, 1), (0, 0, -1), (-1, 0, 0), (0, -1, 0), (1, 1, 0), (1, 0, 1),
  (0, 1, 1), (1, 1, 1), (1, -1, 0), (1, 0, -1), (1, 1, -1), (2, 1, 0), (2, 0, 1), (2, 1, 1),
  (1, 1, 2), (2, 2, 1), (3, 1, 0), (3, 1, 1), (3, 2, 1),
].map(it => Miller(it.0, it.1, it.2))

// A family that could be added, and the crystal that would come of it.
pub data Suggestion { facing: Miller, crystal: Recipe }

pub fn suggestions(crystal: Recipe) -> List<Suggestion> {
  var found = List<Suggestion>()
  for facing in common {
    related = crystal.symmetry.related(facing)
    if found.size == 12 or found.any(it => related.has(it.facing)) { continue }
    next = with_family(crystal, facing) catch _ { continue }
    found.push(Suggestion { facing, crystal: next })
  }

  found
}

// Closes an open crystal with as few sides of a box as it takes, if there's room for them.
pub fn closed(crystal: Recipe) -> Recipe? {
  var tries: List<Recipe> = [crystal]
  for side in common[..6] {
    for i in 0..tries.size {
      var next = copy tries[i]
      next.add(side, 1.2) catch _ { continue }
      tries.push(next)
    }
  }

  tries.sorted_by(it => it.families.size).first_where(it => it.cut() is not none)
}
