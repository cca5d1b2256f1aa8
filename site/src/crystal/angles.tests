import ./code
import ./lattice { Lattice }
import ./samples { closed_recipe, cut_cube, mineral, sample, solid_of }
import ./symmetry { Symmetry }

// Each row as its families' positions, its two angles and its count of edges.
fn listed(model: Solid) -> List<Text> {
  rows(model).map(row => {
    Meeting { earlier, later, minutes } = row.meeting
    "{earlier}-{later} {write(minutes)} {write(row.meeting.inside_minutes())} {row.edges.size}"
  })
}

fn cut(text: Str) -> Solid { code.parse(text)?.cut() else panic("{text} is closed") }

test "a cube's rows give way to an octahedron's" {
  between = "0-1 54°44′ 125°16′ 24"
  expect listed(cut_cube(140)) == ["0-0 90°00′ 90°00′ 12", between]
  expect listed(cut_cube(120)) == [between]
  expect listed(cut_cube(100)) == [between, "1-1 70°32′ 109°28′ 12"]
}

test "quartz has 13 rows, and two families can meet at two angles" {
  model = solid_of(mineral("Quartz"))
  found = listed(model)
  expect found.size == 13 and rows(model).sum(it => it.edges.size) == 84
  expect found[..3] == ["0-0 60°00′ 120°00′ 6", "0-1 38°13′ 141°47′ 6", "0-1 66°52′ 113°08′ 6"]
  expect found.filter(it => it.starts_with("1-2")) == ["1-2 46°16′ 133°44′ 12"]
}

test "rutile, barite and albite have their measured angles" {
  expect listed(cut("d4h.zircon.red.1_0_1_60")) == ["0-0 56°40′ 123°20′ 8", "0-0 95°41′ 84°19′ 4"]
  expect listed(cut("d4h.{each("4p594_2p959", "45p94_29p59")}.red.1_0_1_60"))
    == ["0-0 45°02′ 134°58′ 8", "0-0 114°26′ 65°34′ 4"]
  expect listed(cut("d2h.8p884_5p457_7p157.clear.0_0_1_60.2_1_0_120"))
    == ["0-1 90°00′ 90°00′ 8", "1-1 78°17′ 101°43′ 2", "1-1 101°43′ 78°17′ 2"]
  expect listed(cut("ci.8p144_12p787_7p16_94p26_116p6_87p67.clear.0_0_1_60.0_1_0_60.1_0_0_60")) == [
    "0-1 86°24′ 93°36′ 2", "0-1 93°36′ 86°24′ 2", "0-2 63°29′ 116°31′ 2", "0-2 116°31′ 63°29′ 2",
    "1-2 89°31′ 90°29′ 2", "1-2 90°29′ 89°31′ 2",
  ]
}

// With a = c, (101) is halfway between (100) and (001), which are 180° less β apart.
test "an angle that's exactly on half a minute always rounds up" {
  for hundredths in 9005..=13495 by 10 {
    model = cut(
      "c2h.1_1_1_{hundredths / 100}p{hundredths % 100 / 10}5.red.1_0_1_80.1_0_0_60.0_0_1_60.0_1_0_60"
    )
    halves = rows(model).filter(it => it.meeting.earlier == 0 and it.meeting.later < 3)
    expect halves.map(it => it.meeting.minutes)
      == List.filled(2, ((18000 - hundredths) * 3 + 5) / 10)
  }
}

// The textbook's formula, which goes by the cell's figures and never places the axes in space.
fn textbook_minutes(axes: Lattice, one: Miller, other: Miller) -> F64 {
  given = axes.cell()
  cosines = [given.alpha, given.beta, given.gamma].map(it => F64(it).to_radians().cos())
  lengths = [F64(given.a), F64(given.b), F64(given.c)]
  scaled =
    [one, other].map(it => [F64(it.h) / lengths[0], F64(it.k) / lengths[1], F64(it.l) / lengths[2]])
  products = [(0, 1), (0, 0), (1, 1)].map(pair => {
    var sum = 0.0
    for i in 0..3 {
      for j in 0..3 {
        weight = if i == j {
          1.0 - cosines[i].powi(2)
        } else {
          cosines[i] * cosines[j] - cosines[3 - i - j]
        }

        sum += weight * scaled[pair.0][i] * scaled[pair.1][j]
      }
    }

    sum
  })

  (products[0] / (products[1] * products[2]).sqrt()).acos().to_degrees() * 60.0
}

// The angle inside the crystal at an edge, from where its two faces' corners are.
fn measured_minutes(model: Solid, edge: solid.Edge) -> F64 {
  start = model.corners[edge.from]
  along = (model.corners[edge.to] - start).normalize_or_zero()
  arms = [edge.left, edge.right].map(face => {
    square = model.points(face).map(it => it - start - along * along.dot(it - start))
    square.max_by(it => it.length()) else panic("a face has corners")
  })

  space.angle_between(arms[0], arms[1]).to_degrees() * 60.0
}

test "each edge is in one row, with its families and the angle that its faces make" (
  group: Symmetry,
  seed: u32,
) {
  given = sample(group, seed, 8)
  model = given.cut() else return
  found = rows(model)
  expect found.flat_map(it => it.edges).sorted() == List.filled_by(model.edges.size, i => i)
  for row in found {
    Meeting { earlier, later, minutes } = row.meeting
    var pairs = List<(Miller, Miller)>()
    for edge in row.edges.map(it => model.edges[it]) {
      (one, other) = (model.faces[edge.left].facet, model.faces[edge.right].facet)
      expect (one.family, other.family) == (earlier, later)
      expect textbook_minutes(given.axes, one.plane.facing, other.plane.facing)
        .is_near(F64(minutes), 0.5001)
      expect measured_minutes(model, edge).is_near(F64(row.meeting.inside_minutes()), 0.51)
      pairs.push((one.plane.facing, other.plane.facing))
    }

    expect pairs.has(row.example(model))
  }
}

fn angles_by_faces(model: Solid) -> Map<(Miller, Miller), Int> {
  var found = Map<(Miller, Miller), Int>()
  for row in rows(model) {
    for edge in row.edges.map(it => model.edges[it]) {
      (one, other) = (model.faces[edge.left].facet.plane, model.faces[edge.right].facet.plane)
      found[(one.facing, other.facing)] = row.meeting.minutes
    }
  }

  found
}

test "related edges have the same angle, and no slider changes it" (
  group: Symmetry,
  seed: u32,
  layers: u8,
) {
  var crystal = closed_recipe(group, seed) else return
  before = angles_by_faces(crystal.cut() else panic("it's closed"))
  for faces, minutes in before {
    for move in group.moves {
      (one, other) = (move.apply(faces.0), move.apply(faces.1))
      expect (before.get((one, other)) else before[(other, one)]) == minutes
    }
  }

  crystal.set_layers(seed % crystal.families.size, layers)
  for faces, minutes in angles_by_faces(crystal.cut() else panic("a slider can't open it")) {
    if before.get(faces) is some(was) { expect minutes == was }
  }
}
