// Crystals for the tests of other files to use.
import random { Rng }
import ./advice
import ./cell { Angle, Length, OwnCell }
import ./family { Family }
import ./lattice { Lattice, Listed }
import ./miller { Miller }
import ./recipe { Recipe }
import ./solid { Solid }
import ./specimens
import ./symmetry { Symmetry, System }

// One of the shelf's minerals.
pub fn mineral(name: Str) -> Recipe {
  specimens.all.first_where(it => it.name == name)?.recipe else panic("the shelf has no {name}")
}

// Runs the rest of a test once for each of the shelf's minerals.
pub fn each_mineral_name() -> Text { each(specimens.all.map(it => it.name)) }

// Cuts a crystal that's known to be closed.
pub fn solid_of(crystal: Recipe) -> Solid { crystal.cut() else panic("the crystal is open") }

// A cube of 60 layers, cut by an octahedron of this many.
pub fn cut_cube(layers: family.Layers) -> Solid {
  families = [
    Family { facing: Miller(1, 0, 0), layers: 60 },
    Family { facing: Miller(1, 1, 1), layers },
  ]
  solid.cut(:oh, :listed(:cube), families) else panic("a cube is closed")
}

// Half of these are listed, and half are someone's own.
pub fn any_axes(system: System, edit rng: Rng) -> Lattice {
  if system != :cubic and rng.below(2) == 0 { return own_axes(system, edit rng) }
  choices = Listed.all.filter(it => it.system == system)
  :listed(choices[rng.below(choices.size)])
}

// These are often at the limits.
pub fn own_axes(system: System, edit rng: Rng) -> Lattice {
  loop {
    least = 1000 + rng.below(124_001)
    var typed = List<Text>()
    for figure in cell.free_figures(system) {
      length = [least, 8 * least, least + rng.below(7 * least)][rng.below(3)]
      angle = if rng.below(2) == 0 { 4500 + 1500 * rng.below(7) } else { 4500 + rng.below(9001) }
      typed.push(
        if figure.is_angle { Angle.units(angle).text() } else { Length.units(length).text() }
      )
    }

    given = OwnCell.read(system, typed) catch refusal {
      expect refusal == :too_flat
      continue
    }

    return :own(given)
  }
}

pub fn typed_axes(system: System, figures: Str) -> Lattice {
  typed = figures.words().list().map(it => Text(it))
  :own(OwnCell.read(system, typed) catch _ { panic("{figures} are refused") })
}

pub data Sample { symmetry: Symmetry, axes: Lattice, families: List<Family> }

pub fn Sample.cut(self) -> Solid? { solid.cut(@symmetry, @axes, @families) }

// Half of these have small indices and few layers, so that many planes pass exactly through one
// corner. The rest have any indices, mostly at like distances, so that some faces are slivers.
pub fn sample(group: Symmetry, seed: u32, most_families: Int) -> Sample {
  var rng = random.new(seed)
  axes = any_axes(group.system, edit rng)
  is_coarse = rng.below(2) == 0
  reach = if is_coarse { 1 + rng.below(2) } else { 1 + rng.below(9) }
  (nearest, spread) = if rng.below(3) == 0 { (15.0, 135.0) } else { (55.0, 12.0) }
  var families = List<Family>()
  for _ in 0..=rng.below(most_families) {
    indices = List.filled_by(3, _ => rng.below(2 * reach + 1) - reach)
    facing = Miller(indices[0], indices[1], indices[2]).reduced() else continue
    fine = ((nearest + spread * rng.float()) / axes.spacing(facing)).to_int_clamped(1, 9999)
    families.push(Family { facing, layers: if is_coarse { 1 + rng.below(4) } else { fine } })
  }

  Sample { symmetry: group, axes, families }
}

// A crystal that the controls could make, with its sliders anywhere, and often at their ends. Half
// of them are so small that one layer is a large step.
pub fn closed_recipe(group: Symmetry, seed: u32) -> Recipe? {
  var rng = random.new(seed), made = Recipe(group, :red)
  made.set_axes(any_axes(group.system, edit rng))
  reach = [1, 2, 9][rng.below(3)]
  most = [0.5, 3.0][rng.below(2)]
  for _ in 0..=rng.below(if group.system == :cubic { 2 } else { 6 }) {
    indices = List.filled_by(3, _ => rng.below(2 * reach + 1) - reach)
    made.add(Miller(indices[0], indices[1], indices[2]), most * rng.float()) catch _ { continue }
  }

  advice.closed(made)
}
