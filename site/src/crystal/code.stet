// A recipe as a short text, for links and for the shelf: oh.cube.violet.1_0_0_60.1_1_1_140
import ./family { Family, Layers }
import ./lattice { Lattice }
import ./miller { Miller }
import ./recipe { Recipe }
import ./symmetry { Symmetry }
import ./tint { Tint }

pub fn write(crystal: Recipe) -> Text {
  families = crystal.families.map(it => ".{it.facing.h}_{it.facing.k}_{it.facing.l}_{it.layers}")
  "{crystal.symmetry.name}.{crystal.axes.name}.{crystal.tint.name}{families.join("")}"
}

pub fn parse(text: Str) -> Recipe? {
  parts = text.split('.').list()
  [group, axes, color, ..] = parts else return none
  var families = List<Family>()
  for part in parts[3..] { families.push(try parse_family(part)) }
  Recipe.checked(
    try Symmetry.from_name(group),
    try Lattice.from_name(axes),
    try Tint.from_name(color),
    families,
  )
}

fn parse_family(text: Str) -> Family? {
  [h, k, l, layers] = text.split('_').list() else return none
  facing = Miller(try parse_index(h), try parse_index(k), try parse_index(l))
  Family { facing, layers: try Layers.of(try layers.to_int()) }
}

pub fn parse_index(text: Str) -> i8? { i8.of(try text.trim().to_int()) }
