import vectors { vec2 }

fn shape_of(corners: [(F64, F64)]) -> Polygon { Polygon(corners.map(it => vec2(it.0, it.1))) }

test "only a number that could be misread upside down gets a dot" {
  expect [6, 8, 16, 90].map(label) == ["6.", "8", "16", "90."]
}

test "a number is in the middle of a wide tab, and by the fold of a pointed one" {
  wide = on_tab(shape_of([(0.0, 0.0), (40.0, 0.0), (33.0, 7.0), (7.0, 7.0)]), 1.5)
  expect (wide.at, wide.size) == (vec2(20.0, 3.5), 4.0)
  pointed = on_tab(shape_of([(0.0, 0.0), (7.0, 0.0), (4.0, 3.0), (3.0, 3.0)]), 1.5)
  expect (pointed.at, pointed.size) == (vec2(3.5, 1.0), 2.0)
}

test "a narrow face's number is readable, unless it has to share the width with another" {
  strip = shape_of([(0.0, 0.0), (40.0, 0.0), (40.0, 3.45), (0.0, 3.45)])
  expect on_face(strip, [1.5, 0.0, 0.0, 0.0])[0].size == 1.8
  shared = on_face(strip, [1.5, 0.0, 1.5, 0.0])
  expect shared[0].size.is_near(1.5, 1e-9) and shared[2].size.is_near(1.5, 1e-9)
}

test "numbers move along their sides, away from a corner that's too sharp for them" {
  spike = shape_of([(0.0, 0.0), (30.0, -3.0), (30.0, 3.0)])
  found = on_face(spike, [1.5, 0.0, 1.5])
  expect [found[0], found[2]].all(it => it.size == 1.8 and it.at.x > 20.0)
}

test "a number stays nearer to its own side than to the one across from it" {
  strip = shape_of([(0.0, 0.0), (40.0, 0.0), (40.0, 2.3), (0.0, 2.3)])
  expect 1.1 < on_face(strip, [1.5, 0.0, 0.0, 0.0])[0].at.y < 1.15
}
