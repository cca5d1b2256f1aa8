// What collectors call a family of faces, and how they write its indices.
import ./miller { Miller }
import ./symmetry { Symmetry, System }

pub fn has_four_axes(system: System) -> Bool { system is :hexagonal | :trigonal }

// Crystals with a threefold or sixfold axis have a fourth index, which follows from the first two.
// A minus sign stands for the bar that's printed over the next digit.
pub fn symbol(system: System, face: Miller) -> Text {
  Miller { h, k, l } = face
  indices: List<Int> = if has_four_axes(system) { [h, k, -h - k, l] } else { [h, k, l] }
  indices.map(it => "{it}").join(if indices.any(it => it.abs() > 9) { " " } else { "" })
}

// The name of the shape that the family would make alone.
pub fn name(group: Symmetry, face: Miller) -> Text {
  faces = group.related(face)
  if group.system == :cubic { return cubic_name(group, face, faces.size) }
  if faces.size == 1 { return "pedion" }
  if faces.size == 2 {
    return if faces.has(face.opposite()) {
      "pinacoid"
    } else if group == :c2 {
      "sphenoid"
    } else {
      "dome"
    }
  }

  if group.system == :monoclinic { return "prism" }

  // An orthorhombic prism can lie along any of the three axes.
  if group.system == :orthorhombic and [face.h, face.k, face.l].has(0) { return "rhombic prism" }

  ring = faces.filter(it => it.l == face.l)
  if face.l == 0 { return "{ring_name(group.system, ring)} prism" }
  if ring.size == faces.size { return "{ring_name(group.system, ring)} pyramid" }
  if faces.has(Miller(face.h, face.k, -face.l)) {
    return "{ring_name(group.system, ring)} dipyramid"
  }

  if faces.size == 6 and faces.has(face.opposite()) { return "rhombohedron" }
  twisted_name(group.system, faces.size, group is :d2d | :d3d)
}

// The shape of the cross section through a ring of faces around the upright axis.
fn ring_name(system: System, ring: [Miller]) -> Str {
  match ring.size {
    3 => "trigonal"
    4 => if system == :tetragonal { "tetragonal" } else { "rhombic" }
    6 => if ring.has(symmetry.Move.half.apply(ring[0])) { "hexagonal" } else { "ditrigonal" }
    8 => "ditetragonal"
    12 => "dihexagonal"
    else => panic("a ring has 3, 4, 6, 8 or 12 faces")
  }
}

// These have a lower ring of faces that doesn't line up with the upper one.
table twisted_name(system: System, faces: Int, has_mirrors: Bool) -> Str {
  :orthorhombic | _  | _     => "rhombic disphenoid"
  :tetragonal   | 4  | _     => "tetragonal disphenoid"
  :tetragonal   | _  | true  => "tetragonal scalenohedron"
  :tetragonal   | _  | false => "tetragonal trapezohedron"
  :hexagonal    | _  | _     => "hexagonal trapezohedron"
  _             | 12 | _     => "scalenohedron"
  _             | _  | _     => "trigonal trapezohedron"
}

fn cubic_name(group: Symmetry, face: Miller, faces: Int) -> Str {
  sizes = [face.h.abs(), face.k.abs(), face.l.abs()].sorted()
  (low, middle, high) = (sizes[0], sizes[1], sizes[2])
  if middle == 0 { return "cube" }
  if low == high {
    return if faces == 8 { "octahedron" } else { "tetrahedron" }
  }

  if low == 0 and middle == high { return "rhombic dodecahedron" }
  if low == 0 {
    return if faces == 24 { "tetrahexahedron" } else { "pyritohedron" }
  }

  if low == middle {
    return if faces == 24 { "trapezohedron" } else { "tristetrahedron" }
  }

  if middle == high {
    return if faces == 24 { "trisoctahedron" } else { "deltoid dodecahedron" }
  }

  match group {
    :oh => "hexoctahedron"
    :o => "gyroid"
    :td => "hextetrahedron"
    :th => "diploid"
    else => "tetartoid"
  }
}

pub fn capitalized(words: Str) -> Text { words[..1].upper_ascii() + words[1..] }
