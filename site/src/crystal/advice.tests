import ./specimens

test "an octahedron grows out at a cube's corners, and the cube at the octahedron's" {
  fluorite = specimens.all[0].recipe
  expect vanishing_distance(fluorite, 1) is some(corner) and corner.is_near(1.732, 0.001)
  expect vanishing_distance(fluorite, 0) is some(tip) and tip.is_near(140.0 / 60.0, 0.001)
}
