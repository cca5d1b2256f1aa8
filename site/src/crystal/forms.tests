fn general_names(system: System) -> Text {
  Symmetry.all.filter(it => it.system == system).map(it => name(it, Miller(5, 2, 1))).join(", ")
}

test "each symmetry's general form has its textbook name" {
  expect general_names(:cubic) == "hexoctahedron, gyroid, hextetrahedron, diploid, tetartoid"
  expect general_names(:tetragonal)
    == "ditetragonal dipyramid, tetragonal trapezohedron, "
      + "ditetragonal pyramid, tetragonal scalenohedron, tetragonal dipyramid, "
      + "tetragonal disphenoid, tetragonal pyramid"
  expect general_names(:hexagonal)
    == "dihexagonal dipyramid, hexagonal trapezohedron, "
      + "dihexagonal pyramid, ditrigonal dipyramid, hexagonal dipyramid, trigonal dipyramid, "
      + "hexagonal pyramid"
  expect general_names(:trigonal)
    == "scalenohedron, trigonal trapezohedron, ditrigonal pyramid, rhombohedron, trigonal pyramid"
  expect general_names(:orthorhombic) == "rhombic dipyramid, rhombic disphenoid, rhombic pyramid"
  expect general_names(:monoclinic) == "prism, sphenoid, dome"
  expect general_names(:triclinic) == "pinacoid, pedion"
}

test "the same indices make different forms under different symmetries" {
  expect name(:oh, Miller(2, 1, 0)) == "tetrahexahedron"
  expect name(:th, Miller(2, 1, 0)) == "pyritohedron"
  expect name(:td, Miller(1, -1, 1)) == "tetrahedron"
  expect name(:oh, Miller(2, 1, 1)) == "trapezohedron"
  expect name(:oh, Miller(2, 2, 1)) == "trisoctahedron"
  expect name(:d3, Miller(1, 0, 0)) == "hexagonal prism"
  expect name(:c3v, Miller(1, 0, 0)) == "trigonal prism"
  expect name(:d3, Miller(1, 0, 1)) == "rhombohedron"
  expect name(:d3, Miller(1, 1, 1)) == "trigonal dipyramid"
}

test "four faces around a level axis are a rhombic prism, as they are around the upright one" {
  face = each(Miller(1, 1, 0), Miller(0, 1, 1), Miller(1, 0, 1))
  expect name(each(Symmetry.d2h, Symmetry.d2), face) == "rhombic prism"
}

expect symbol(:cubic, Miller(1, -1, 0)) == "1-10"
expect symbol(:trigonal, Miller(2, 1, 1)) == "21-31"
expect symbol(:hexagonal, Miller(9, 2, 1)) == "9 2 -11 1"
