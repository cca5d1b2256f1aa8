fn cut_cube() -> Recipe {
  var made = Recipe(:oh, :violet)
  made.add(Miller(1, 0, 0), 1.0)
  made.add(Miller(2, 2, 2), 1.155)
  made
}

test "distances become whole layers, and indices are put in lowest terms" {
  expect cut_cube().families == [
    Family { facing: Miller(1, 0, 0), layers: 60 },
    Family { facing: Miller(1, 1, 1), layers: 120 },
  ]
}

test "a family is refused if it's there already, points nowhere, is too steep or is a ninth" {
  var made = cut_cube()
  expect made.add(Miller(-1, 1, 1), 1.0) fails Refusal.repeat(1)
  expect made.add(Miller(0, 0, 0), 1.0) fails Refusal.no_direction
  expect made.add(Miller(1, -10, 0), 1.0) fails Refusal.too_steep
  for h in 4..=9 { made.add(Miller(h, 1, 0), 1.0) }
  expect made.add(Miller(3, 2, 1), 1.0) fails Refusal.full
}

test "a family stays within its slider's range" {
  var made = cut_cube()
  made.set_layers(0, -5)
  made.set_layers(1, 5000)
  expect made.families.map(it => Int(it.layers)) == [15, 260]
}

test "a new symmetry keeps each family's distance" (symmetry: Symmetry) {
  var made = cut_cube()
  made.set_symmetry(symmetry)
  distances = made.families.map(it => made.distance(it.facing, it.layers))
  expect distances[0].is_near(1.0, 0.02) and distances[1].is_near(1.155, 0.02)
}
