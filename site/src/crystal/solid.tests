import random
import extra/space { Mat3 }
import ./lattice { Listed }
import ./miller { Miller }
import ./samples { Sample, cut_cube, sample }

fn counts(solid: Solid) -> (Int, Int, Int) {
  (solid.corners.size, solid.edges.size, solid.faces.size)
}

fn family_of(h: Int, k: Int, l: Int, layers: family.Layers) -> Family {
  Family { facing: Miller(h, k, l), layers }
}

test "a cube loses its corners and becomes an octahedron, changing at exactly the right layers" {
  expect counts(cut_cube(180)) == (8, 12, 6)
  expect counts(cut_cube(179)) == (24, 36, 14)
  expect counts(cut_cube(121)) == (24, 36, 14)
  expect counts(cut_cube(120)) == (12, 24, 14)
  expect counts(cut_cube(61)) == (24, 36, 14)
  expect counts(cut_cube(60)) == (6, 12, 8)
}

test "faces that leave a side open make no solid" {
  expect cut(:oh, :listed(:cube), []) is none
  expect cut(:d6h, :listed(:beryl), [family_of(1, 0, 0, 60)]) is none
  expect cut(:c4v, :listed(:zircon), [family_of(1, 0, 1, 60)]) is none
  expect cut(:c4v, :listed(:zircon), [family_of(1, 0, 1, 60), family_of(0, 0, -1, 9)]).map(counts)
    == (5, 8, 5)
}

test "a family that's given twice makes its faces once" {
  expect cut(:oh, :listed(:cube), [family_of(1, 0, 0, 60), family_of(0, 1, 0, 60)]).map(counts)
    == (8, 12, 6)
}

test "the steepest faces at the most layers still close" {
  expect cut(:d6h, :listed(:beryl), [family_of(9, 8, 1, 9999)]).map(counts) == (14, 36, 24)
}

// Every plane, as a unit normal and a distance.
fn planes_of(given: Sample) -> List<(V3, F64)> {
  given.families.flat_map(it => {
    distance = F64(it.layers) * given.axes.spacing(it.facing)
    given.symmetry.related(it.facing).map(facing => (given.axes.normal(facing), distance))
  })
}

// The slow, plain way: try every three planes, and keep the points that no plane cuts off.
fn model_corners(planes: [(V3, F64)]) -> List<V3> {
  var found = List<V3>()
  for i, a in planes {
    for j, b in planes[..i] {
      for c in planes[..j] {
        rows = Mat3 { x: a.0, y: b.0, z: c.0 }.transpose()
        if rows.determinant().abs() < 1e-9 { continue }
        point = (rows.inverse() else continue).apply(vec3(a.1, b.1, c.1))
        is_inside = planes.all(plane => plane.0.dot(point) <= plane.1 + 1e-8)
        if is_inside and found.all(it => (it - point).length() > 1e-6) { found.push(point) }
      }
    }
  }

  found
}

// An open solid runs on forever along some line that two of its planes are parallel to.
fn model_is_open(planes: [(V3, F64)]) -> Bool {
  lines = planes.flat_map(a => planes.map(b => a.0.cross(b.0))).filter(it => it.length() > 1e-9)
  lines.is_empty() or lines.any(line => planes.all(plane => plane.0.dot(line) < 1e-12))
}

test "the corners are those that a slow search finds" (group: Symmetry, seed: u32) {
  given = sample(group, seed, if group.system == :cubic { 2 } else { 5 })
  planes = planes_of(given)
  expect (given.cut() is none) == model_is_open(planes)
  made = given.cut() else return
  expected = model_corners(planes)
  expect made.corners.size == expected.size
  expect made.corners.all(corner => expected.any(it => (it - corner).length() < 1e-5))
}

test "related faces show together, all with the same area" (group: Symmetry, seed: u32) {
  made = sample(group, seed, 8).cut() else return
  areas =
    Map.of_pairs(List.filled_by(made.faces.size, i => (made.faces[i].facet.plane, made.area(i))))
  expect areas.size == made.faces.size
  for plane, area in areas {
    expect area > 0.0
    for move in group.moves {
      image = outline.Plane { ..plane, facing: move.apply(plane.facing) }
      expect areas[image].is_near(area, 1e-7 * (1.0 + area))
    }
  }
}

test "the check on every cut notices an edge that has three faces, or just one" {
  cube = cut_cube(180)
  expect is_joined_up(cube.edges, cube.faces)
  var faces = copy cube.faces
  if each(true, false) {
    faces[0].edges.push(cube.edges.find_where(it => not it.borders(0)) else panic("eight don't"))
  } else {
    _ = faces[0].edges.pop()
  }

  expect not is_joined_up(cube.edges, faces)
}

// Counts the corners, edges and faces from the planes alone. Two corners have an edge between them
// if they're both on two planes, and a plane is a face if it has three corners.
fn model_counts(planes: [(V3, F64)]) -> (Int, Int, Int) {
  corners = model_corners(planes)
  on_planes = corners.map(corner => planes.map(it => it.0.dot(corner).is_near(it.1, 1e-8)))
  var edges = 0, faces = 0
  for i, a in on_planes {
    edges += on_planes[..i].count(
      b => List.filled_by(a.size, k => a[k] and b[k]).count(it => it) >= 2
    )
  }

  for k in 0..planes.size {
    if on_planes.count(it => it[k]) >= 3 { faces += 1 }
  }

  (corners.size, edges, faces)
}

// The families that have a face with no index but -1, 0 and 1.
fn simple_facings(group: Symmetry) -> List<Miller> {
  var found = List<Miller>()
  for i in 0..27 {
    facing = Miller(i % 3 - 1, i / 3 % 3 - 1, i / 9 - 1).reduced() else continue
    if not group.related(facing).any(it => found.has(it)) { found.push(facing) }
  }

  found
}

// Each digit of `choice`, in base 4, gives one of the simple families its layers, or leaves it out.
// So few layers make many planes meet exactly, which is where corners could fail to join up.
fn expect_counts_agree(group: Symmetry, choice: Int) {
  var families = List<Family>()
  for i, facing in simple_facings(group) {
    layers = family.Layers.of((choice >> (2 * i)) & 3) else continue
    families.push(Family { facing, layers })
  }

  listed = Listed.all.first_where(it => it.system == group.system) else panic("a system has axes")
  given = Sample { symmetry: group, axes: :listed(listed), families }
  planes = planes_of(given)
  expect given.cut().map(counts) == if model_is_open(planes) { none } else { model_counts(planes) }
}

test "every simple crystal of a high symmetry has the counts that a slow search finds" {
  set_time_limit(120s)
  for group in Symmetry.all.filter(it => simple_facings(it).size <= 5) {
    for choice in 0..(1 << (2 * simple_facings(group).size)) { expect_counts_agree(group, choice) }
  }
}

test "a simple crystal of any symmetry has the counts that a slow search finds" (
  group: Symmetry,
  seed: u32,
) {
  var rng = random.new(seed)
  expect_counts_agree(group, rng.below(1 << 52))
}

test "the edges and corners of a face go around it in order" (group: Symmetry, seed: u32) {
  made = sample(group, seed, 8).cut() else return
  for index, face in made.faces {
    expect face.corners.size >= 3 and face.edges.size == face.corners.size
    for side, from in face.corners {
      (to, edge) = (face.corners[(side + 1) % face.corners.size], made.edges[face.edges[side]])
      expect (edge.from, edge.to) == if edge.left == index { (from, to) } else { (to, from) }
    }
  }
}
