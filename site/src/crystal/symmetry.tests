test "each symmetry makes as many faces of a general one as the textbooks say" {
  counts = System.all.map(system => {
    Symmetry.all.filter(it => it.system == system).map(it => Int(it.related(Miller(5, 2, 1)).size))
  })

  expect counts[0] == [48, 24, 24, 24, 12]
  expect counts[1] == [16, 8, 8, 8, 8, 4, 4]
  expect counts[2] == [24, 12, 12, 12, 12, 6, 6]
  expect counts[3] == [12, 6, 6, 6, 3]
  expect counts[4] == [8, 4, 4]
  expect counts[5] == [4, 2, 2]
  expect counts[6] == [2, 1]
}

test "just the eleven Laue classes give every face an opposite" {
  face = Miller(5, 2, 1)
  centered = Symmetry.all.filter(it => it.related(face).has(face.opposite()))
  expect centered.map(it => it.symbol).join(" ") == "m-3m m-3 4/mmm 4/m 6/mmm 6/m -3m -3 mmm 2/m -1"
}

test "any face of a family gives the same family" (symmetry: Symmetry, h: i8, k: i8, l: i8) {
  family = symmetry.related(Miller(h, k, l))
  for face in family { expect Set.of(symmetry.related(face)) == Set.of(family) }
}

// These classes could each be set on their axes in another way, and still have as many faces.
test "the mirrors and twofold axes lie where each symbol says" {
  (symbol, face, count) = each(
    ("-42m", Miller(1, 1, 1), 4),
    ("-6m2", Miller(1, 0, 0), 3),
    ("-3m", Miller(1, 0, 1), 6),
    ("32", Miller(1, 1, 0), 3),
    ("3m", Miller(1, 0, 0), 3),
    ("mm2", Miller(0, 0, 1), 1),
    ("2", Miller(0, 1, 0), 1),
    ("m", Miller(1, 0, 1), 1),
  )
  expect Symmetry.all.first_where(it => it.symbol == symbol)?.related(face).size == count
}
