// The words and figures that describe a crystal.
import ./forms
import ./recipe { Recipe }
import ./solid { Solid }
import ./specimens

// How many faces a family has on the crystal, and how much of the surface they cover.
pub data Share { faces: Int = 0, percent: F64 = 0.0 }

pub fn shares(crystal: Recipe, model: Solid) -> List<Share> {
  areas = List.filled_by(model.faces.size, face => model.area(face))
  whole = areas.sum()
  var found = List.filled(crystal.families.size, Share {})
  for i, face in model.faces {
    edit share = found[face.facet.family]
    share.faces += 1
    share.percent += 100.0 * areas[i] / whole
  }

  found
}

pub data Caption { title: Text, note: Text }

// A crystal that has no name, and isn't one of the cabinet's own, is called by its largest form.
pub fn Caption.new(crystal: Recipe, model: Solid) -> Caption {
  if specimens.all.first_where(it => it.recipe == crystal) is some(known) {
    return Caption { title: known.name, note: known.note }
  }

  found = shares(crystal, model)
  showing = List.filled_by(found.size, i => i).filter(i => found[i].faces > 0)
  names = showing
    .sorted_by(i => -found[i].percent)
    .map(i => { forms.name(crystal.symmetry, crystal.families[i].facing) })

  if crystal.name.title() is some(title) {
    return Caption { title, note: "{forms.capitalized(listed(names))}." }
  }

  note = if names.size == 1 {
    "A single form, with every face alike."
  } else {
    "Modified by {listed(names[1..])}."
  }

  Caption { title: forms.capitalized(names[0]), note }
}

fn listed(names: [Text]) -> Text {
  var counts = Map<Text, Int>()
  for name in names { counts.increment(name) }
  items = counts.map(counted)
  if items.size == 1 { return items[0] }
  items[..items.size - 1].join(", ") + " and " + items[items.size - 1]
}

fn counted(name: Text, count: Int) -> Text {
  if count == 1 {
    return if name.starts_with("o") { "an {name}" } else { "a {name}" }
  }

  if name.strip_suffix("hedron") is some(stem) { "{count} {stem}hedra" } else { "{count} {name}s" }
}

expect listed(["octahedron"]) == "an octahedron"

expect listed(["dome", "tetrahedron", "dome", "cube", "tetrahedron"])
  == "2 domes, 2 tetrahedra and a cube"
