// All that someone has chosen about a crystal, and the changes that they can make to it.
import ./family { Family, Layers }
import ./lattice { Lattice, Listed }
import ./miller { Miller }
import ./name { Name }
import ./solid { Solid }
import ./symmetry { Symmetry, System }
import ./tint { Tint }

pub const most_families = 8
pub const largest_index = 9

// A distance of 1 is this many layers of a cube's face. Sliders go from `nearest` to `farthest`.
pub const layers_per_unit = 60.0
pub const nearest = 0.25
pub const farthest = 2.5

pub type Refusal = full | no_direction | too_steep | repeat(family: Int)

pub type Recipe {
  pub readonly symmetry: Symmetry,
  pub readonly axes: Lattice,
  pub readonly families: List<Family>,
  pub tint: Tint,
  pub name: Name = name.blank,
}
  // Axes from another system would stretch related faces into different shapes.
  claim @axes.system() == @symmetry.system
  claim @families.size <= most_families
  // The cut relies on this. One plane under two names would make a face twice, and break its check.
  claim every it in @families { is_allowed(it.facing) }

spec fn is_allowed(facing: Miller) -> Bool {
  facing.is_in_lowest_terms()
    and facing.h.abs() <= 9
    and facing.k.abs() <= 9
    and facing.l.abs() <= 9
}

table usual_axes(system: System) -> Listed {
  :cubic        => :cube
  :tetragonal   => :zircon
  :hexagonal    => :beryl
  :trigonal     => :quartz
  :orthorhombic => :topaz
  :monoclinic   => :orthoclase
  :triclinic    => :kyanite
}

pub fn Recipe.new(symmetry: Symmetry, tint: Tint) -> Recipe {
  Recipe { symmetry, axes: :listed(usual_axes(symmetry.system)), families: [], tint }
}

// Returns none unless the page's own controls would allow all of this.
pub fn Recipe.checked(
  symmetry: Symmetry,
  axes: Lattice,
  tint: Tint,
  families: [Family],
) -> Recipe? {
  if axes.system() != symmetry.system or families.size > most_families { return none }
  bare = Recipe { symmetry, axes, families: [], tint }
  for it in families {
    if is_steep(it.facing) or it.facing.reduced() != it.facing { return none }
    (least, most) = bare.range(it.facing)
    if it.layers < least or it.layers > most { return none }
  }

  Recipe { ..bare, families }
}

fn is_steep(facing: Miller) -> Bool {
  [facing.h, facing.k, facing.l].any(it => it.abs() > largest_index)
}

pub fn Recipe.cut(self) -> Solid? { solid.cut(@symmetry, @axes, @families) }

// How far from the center a face is, when it has this many layers.
pub fn Recipe.distance(self, facing: Miller, layers: Int) -> F64 {
  F64(layers) * @axes.spacing(facing) / layers_per_unit
}

// The number of layers that comes closest to a distance, within a slider's range.
pub fn Recipe.layers_at(self, facing: Miller, distance: F64) -> Layers {
  layers = distance.clamp(nearest, farthest) * layers_per_unit / @axes.spacing(facing)
  layers.round().to_int_clamped(1, 9999)
}

pub fn Recipe.range(self, facing: Miller) -> (Layers, Layers) {
  (@layers_at(facing, nearest), @layers_at(facing, farthest))
}

// Two families become the same one if the symmetry is raised until it relates them.
pub fn Recipe.has_twin(self, position: Int) -> Bool {
  related = @symmetry.related(@families[position].facing)
  @families.count(it => related.has(it.facing)) > 1
}

// Returns the indices in lowest terms, if they can be added as a new family.
pub fn Recipe.admit(self, indices: Miller) -> Miller {
  if @families.size >= most_families { fail Refusal.full }
  facing = indices.reduced() else fail Refusal.no_direction
  if is_steep(facing) { fail Refusal.too_steep }
  related = @symmetry.related(facing)
  if @families.find_where(it => related.has(it.facing)) is some(twin) { fail Refusal.repeat(twin) }
  facing
}

pub fn Recipe.add(edit self, indices: Miller, distance: F64) {
  claim if fails { identical(self, old self) }

  facing = @admit(indices)
  @families.push(Family { facing, layers: @layers_at(facing, distance) })
}

pub fn Recipe.remove(edit self, position: Int) { _ = @families.remove(position) }

pub fn Recipe.set_layers(edit self, position: Int, layers: Int) {
  facing = @families[position].facing
  @families[position].layers = @layers_at(facing, @distance(facing, layers))
}

pub fn Recipe.set_symmetry(edit self, symmetry: Symmetry) {
  claim @name == old @name
  claim if symmetry.system == (old @symmetry).system { @axes == old @axes }

  axes = if symmetry.system == @axes.system() {
    @axes
  } else {
    :listed(usual_axes(symmetry.system))
  }

  self = @moved_to(Recipe { ..self, symmetry, axes, families: [] })
}

// Axes from another system are ignored.
pub fn Recipe.set_axes(edit self, axes: Lattice) {
  claim @name == old @name
  claim @axes == if axes.system() == @symmetry.system { axes } else { old @axes }

  if axes.system() == @axes.system() { self = @moved_to(Recipe { ..self, axes, families: [] }) }
}

// Layers are thicker on some axes than on others, so each family keeps its distance instead.
fn Recipe.moved_to(self, other: Recipe) -> Recipe {
  families = @families.map(it => {
    Family { ..it, layers: other.layers_at(it.facing, @distance(it.facing, it.layers)) }
  })

  Recipe { ..other, families }
}
