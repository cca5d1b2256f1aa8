fn general_names(system: System) -> Text {
  Symmetry.all.filter(it => it.system == system).map(it => name(it, Miller(5, 2, 1))).join(", ")
}

test "each symmetry's general form has its textbook name" {
  expect general_names(:cubic) == "hexoctahedron, gyroid, hextetrahedron, diploid, tetartoid"
  expect general_names(:tetragonal)
    == "ditetragonal dipyramid, tetragonal trapezohedron, "
      + "ditetragonal pyramid, tetragonal scalenohedron, tetragonal dipyramid, "
      + "tetragonal disphenoid, tetragonal pyramid"
  expect general_names(:hexagonal)
    == "dihexagonal dipyramid, hexagonal trapezohedron, "
      + "dihexagonal pyramid, ditrigonal dipyramid, hexagonal dipyramid, trigonal dipyramid, "
      + "hexagonal pyramid"
  expect general_names(:trigonal)
    == "scalenohedron, trigonal trapezohedron, ditrigonal pyramid, rhombohedron, trigonal pyramid"
  expect general_names(:orthorhombic) == "rhombic dipyramid, rhombic disphenoid, rhombic pyramid"
  expect general_names(:monoclinic) == "prism, sphenoid, dome"
  expect general_names(:triclinic) == "pinacoid, pedion"
}

test "the same indices make different forms under different symmetries" {
  expect name(:oh, Miller(2, 1, 0)) == "tetrahexahedron"
  expect name(:th, Miller(2, 1, 0)) == "pyritohedron"
  expect name(:td, Miller(1, -1, 1)) == "tetrahedron"
  expect name(:oh, Miller(2, 1, 1)) == "trapezohedron"
  expect name(:oh, Miller(2, 2, 1)) == "trisoctahedron"
  expect name(:d3, Miller(1, 0, 0)) == "hexagonal prism"
  expect name(:c3v, Miller(1, 0, 0)) == "trigonal prism"
  expect name(:d3, Miller(1, 0, 1)) == "rhombohedron"
  expect name(:d3, Miller(1, 1, 1)) == "trigonal dipyramid"
}

test "four faces around a level axis are a rhombic prism, as they are around the upright one" {
  face = each(Miller(1, 1, 0), Miller(0, 1, 1), Miller(1, 0, 1))
  expect name(each(Symmetry.d2h, Symmetry.d2), face) == "rhombic prism"
}

expect symbol(:cubic, Miller(1, -1, 0)) == "1-10"
expect symbol(:trigonal, Miller(2, 1, 1)) == "21-31"
expect symbol(:hexagonal, Miller(9, 2, 1)) == "9 2 -11 1"

// The 48 simple forms, by how many faces they have. Some books count the dome and sphenoid as one.
const textbook: List<(Int, Text)> = [
  (1, "pedion"),
  (2, "pinacoid, dome, sphenoid"),
  (3, "trigonal prism, trigonal pyramid"),
  (4, "rhombic prism, rhombic pyramid, rhombic disphenoid, tetrahedron"),
  (4, "tetragonal prism, tetragonal pyramid, tetragonal disphenoid"),
  (6, "ditrigonal prism, ditrigonal pyramid, trigonal dipyramid, trigonal trapezohedron"),
  (6, "hexagonal prism, hexagonal pyramid, rhombohedron, cube"),
  (8, "ditetragonal prism, ditetragonal pyramid, tetragonal dipyramid, rhombic dipyramid"),
  (8, "tetragonal trapezohedron, tetragonal scalenohedron, octahedron"),
  (12, "dihexagonal prism, dihexagonal pyramid, hexagonal dipyramid, ditrigonal dipyramid"),
  (12, "hexagonal trapezohedron, scalenohedron, rhombic dodecahedron, pyritohedron"),
  (12, "tristetrahedron, deltoid dodecahedron, tetartoid"),
  (16, "ditetragonal dipyramid"),
  (24, "dihexagonal dipyramid, tetrahexahedron, trapezohedron, trisoctahedron"),
  (24, "gyroid, hextetrahedron, diploid"),
  (48, "hexoctahedron"),
]

// Every direction that the page allows.
fn all_facings() -> List<Miller> {
  List
    .filled_by(19 * 19 * 19, i => Miller(i % 19 - 9, i / 19 % 19 - 9, i / (19 * 19) - 9))
    .filter(it => it.reduced() == it)
}

// Three or more faces make a prism if they're all parallel to one line.
fn is_prism(faces: [Miller]) -> Bool {
  if faces.size < 3 { return false }
  axis = faces.map(it => it.cross(faces[0])).first_where(it => it != Miller(0, 0, 0))
    else panic("at most two faces are parallel")
  faces.all(it => it.dot(axis) == 0)
}

test "every family has the name of a form with as many faces, and a prism's just if it is one" {
  set_time_limit(120s)
  var sizes = Map<Text, Int>(), used = Set<Text>()
  for (size, forms) in textbook {
    for form in forms.split_text(", ") { sizes[form] = size }
  }

  for facing in all_facings() {
    for group in Symmetry.all {
      (called, faces) = (name(group, facing), group.related(facing))

      // A monoclinic crystal has just the one kind of prism, so collectors leave out the "rhombic".
      form: Text = if called == "prism" { "rhombic prism" } else { called }
      expect (group, form, sizes.get(form)) == (group, form, Int(faces.size))
      expect form.ends_with("prism") == is_prism(faces)
      used.add(form)
    }
  }

  expect used.size == 48
}
