fn triangle(x: F64, y: F64, size: F64) -> Polygon {
  Polygon([vec2(x, y), vec2(x + size, y), vec2(x, y + size)])
}

test "shapes that only touch are apart, and those that cross or nest aren't" {
  corner = triangle(0.0, 0.0, 10.0)
  expect are_apart(corner, triangle(10.0, 10.0, -10.0))
  expect are_apart(corner, triangle(10.0, 0.0, 5.0))
  expect not are_apart(corner, triangle(9.9, 9.9, -10.0))
  expect not are_apart(corner, triangle(1.0, 1.0, 2.0))
  expect not are_apart(corner, corner)
}

test "a triangle's area, center and clearance" {
  shape = triangle(3.0, 3.0, 6.0)
  expect shape.area() == 18.0 and shape.center() == vec2(5.0, 5.0)
  expect shape.clearance(vec2(4.0, 5.0)) == 1.0 and shape.clearance(vec2(1.0, 5.0)) == -2.0
}
