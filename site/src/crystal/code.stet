// A recipe as a short text, for links and for the shelf: oh.cube.violet.1_0_0_60.1_1_1_140
// Someone's own axes are their free figures, with a p for the point: d4h.4p594_2p959.red.1_0_1_60
// A name goes first, where a full stop at its end can't be cut off a link: My rutile~d4h.4p594_…
import ./cell { OwnCell }
import ./family { Family, Layers }
import ./lattice { Lattice, Listed }
import ./miller { Miller }
import ./name { Name }
import ./recipe { Recipe }
import ./symmetry { Symmetry, System }
import ./tint { Tint }

pub fn write(crystal: Recipe) -> Text {
  families = crystal.families.map(it => ".{it.facing.h}_{it.facing.k}_{it.facing.l}_{it.layers}")
  named = if crystal.name == name.blank { "" } else { "{crystal.name.text}~" }
  "{named}{crystal.symmetry.name}.{write_axes(crystal.axes)}.{crystal.tint.name}{families.join("")}"
}

fn write_axes(axes: Lattice) -> Text {
  match axes {
    :listed(mineral) => mineral.name
    :own(given) => given.cell.texts(given.system).join("_").replace(".", "p")
  }
}

pub fn parse(text: Str) -> Recipe? {
  (typed, some(rest)) = text.cut_last('~') else return parse_unnamed(text)
  var crystal = try parse_unnamed(rest)
  crystal.name = try Name.read(typed)
  crystal
}

fn parse_unnamed(text: Str) -> Recipe? {
  parts = text.split('.').list()
  [group, axes, color, ..] = parts else return none
  var families = List<Family>()
  for part in parts[3..] { families.push(try parse_family(part)) }
  class = try Symmetry.from_name(group)
  Recipe.checked(class, try parse_axes(axes, class.system), try Tint.from_name(color), families)
}

fn parse_axes(text: Str, system: System) -> Lattice? {
  if Listed.from_name(text) is some(mineral) { return Lattice.listed(mineral) }
  typed = text.split('_').list().map(it => it.replace("p", "."))
  Lattice.own(OwnCell.read(system, typed) catch _ { return none })
}

fn parse_family(text: Str) -> Family? {
  [h, k, l, layers] = text.split('_').list() else return none
  facing = Miller(try parse_index(h), try parse_index(k), try parse_index(l))
  Family { facing, layers: try Layers.of(try layers.to_int()) }
}

pub fn parse_index(text: Str) -> i8? { i8.of(try text.trim().to_int()) }
