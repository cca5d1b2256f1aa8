import vectors { vec2 }

fn rectangle(width: F64, height: F64) -> Polygon {
  Polygon([vec2(0.0, 0.0), vec2(width, 0.0), vec2(width, height), vec2(0.0, height)])
}

test "a tab is 7 mm deep, unless the face that it goes under is narrower" {
  taper = Taper { start: 1.0, end: 2.0 }
  expect under(rectangle(40.0, 40.0), 0, taper).points[2..] == [vec2(26.0, 7.0), vec2(7.0, 7.0)]
  expect 1.7 < under(rectangle(40.0, 2.0), 0, taper).points[2].y <= 2.0
}

// The tabs for an edge that's the first side of both of these faces, with a number of two digits.
fn tabs_between(left: Polygon, right: Polygon) -> Tabs {
  best(choices(right, 0, 1.5, 1.8), choices(left, 0, 1.5, 1.8))
}

test "a tab finds 3 mm in a face that's barely so deep, or only toward one end, or just past it" {
  mate = each(
    rectangle(20.0, 3.1),
    Polygon([vec2(0.0, 0.0), vec2(20.0, 0.0), vec2(10.0, 3.1)]),
    Polygon([vec2(0.0, 0.0), vec2(20.0, 0.0), vec2(20.0, 3.2), vec2(0.0, 0.5)]),
    Polygon([vec2(0.0, 0.0), vec2(20.0, 0.0), vec2(40.0, 5.0)]),
  )
  found = tabs_between(mate, mate).on_left
  expect not found.is_empty()
  expect found.all(it => it.points[2].y >= 3.0 and it.points.all(point => mate.holds(point)))
}

test "a narrow face carries the tab, so that it goes under the wider one, even if both are short" {
  found = tabs_between(rectangle(20.0, 2.0), rectangle(20.0, each(2.5, 20.0)))
  expect found.on_right.is_empty() and found.on_left.all(it => it.points[2].y > 2.4)
}
