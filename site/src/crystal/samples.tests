// Crystals for the tests of other files to use.
import random
import ./advice
import ./family { Family }
import ./lattice { Lattice }
import ./miller { Miller }
import ./recipe { Recipe }
import ./solid { Solid }
import ./symmetry { Symmetry }

// A cube of 60 layers, cut by an octahedron of this many.
pub fn cut_cube(layers: family.Layers) -> Solid {
  families = [
    Family { facing: Miller(1, 0, 0), layers: 60 },
    Family { facing: Miller(1, 1, 1), layers },
  ]
  solid.cut(:oh, :cube, families) else panic("a cube is closed")
}

pub data Sample { symmetry: Symmetry, axes: Lattice, families: List<Family> }

pub fn Sample.cut(self) -> Solid? { solid.cut(@symmetry, @axes, @families) }

// Half of these have small indices and few layers, so that many planes pass exactly through one
// corner. The rest have any indices, mostly at like distances, so that some faces are slivers.
pub fn sample(group: Symmetry, seed: u32, most_families: Int) -> Sample {
  var rng = random.new(seed)
  choices = Lattice.all.filter(it => it.system == group.system)
  axes = choices[rng.below(choices.size)]
  is_coarse = rng.below(2) == 0
  reach = if is_coarse { 1 + rng.below(2) } else { 1 + rng.below(9) }
  (nearest, spread) = if rng.below(3) == 0 { (15.0, 135.0) } else { (55.0, 12.0) }
  var families = List<Family>()
  for _ in 0..=rng.below(most_families) {
    indices = List.filled_by(3, _ => rng.below(2 * reach + 1) - reach)
    facing = Miller(indices[0], indices[1], indices[2]).reduced() else continue
    fine = ((nearest + spread * rng.float()) / axes.spacing(facing)).to_int_clamped(1, 9999)
    families.push(Family { facing, layers: if is_coarse { 1 + rng.below(4) } else { fine } })
  }

  Sample { symmetry: group, axes, families }
}

// A crystal that the controls could make, with its sliders anywhere, and often at their ends. Half
// of them are so small that one layer is a large step.
pub fn closed_recipe(group: Symmetry, seed: u32) -> Recipe? {
  var rng = random.new(seed), made = Recipe(group, :red)
  choices = Lattice.all.filter(it => it.system == group.system)
  made.set_axes(choices[rng.below(choices.size)])
  reach = [1, 2, 9][rng.below(3)]
  most = [0.5, 3.0][rng.below(2)]
  for _ in 0..=rng.below(if group.system == :cubic { 2 } else { 6 }) {
    indices = List.filled_by(3, _ => rng.below(2 * reach + 1) - reach)
    made.add(Miller(indices[0], indices[1], indices[2]), most * rng.float()) catch _ { continue }
  }

  advice.closed(made)
}
