import extra/space
import ../crystal/code
import ../crystal/family { Family }
import ../crystal/miller { Miller }
import ../crystal/samples { cut_cube, each_mineral_name, mineral, sample, solid_of }
import ../crystal/symmetry { Symmetry }
import ./gauges { as_seen, ink }
import ./polygon { Polygon, V2, are_apart }
import ./sheet { Mark }

test "a cube that's 52 mm from corner to corner has sides of 30 mm" {
  made = Net(cut_cube(180), 52)
  expect (made.sheets.size, made.pieces, made.tabs) == (1, 1, 7)
  expect made.shortest_edge.is_near(30.02, 0.01)
  expect made.sheets[0].folds.size == 12 and made.sheets[0].cuts.size == 7 * 4
  expect made.sheets[0].folds.all(it => (it.to - it.from).length().is_near(30.02, 0.01))
}

test "at 80 mm, each specimen takes at most eight pieces on two sheets, and has no tiny edges" {
  made = Net(solid_of(mineral(each_mineral_name())), 80)
  expect made.pieces <= 8 and made.sheets.size <= 2 and made.shortest_edge >= 5.0
}

test "at 80 mm, fluorite and pyrite are each one piece" {
  (name, tabs) = each(("Fluorite", 23), ("Pyrite", 19))
  made = Net(solid_of(mineral(name)), 80)
  expect (made.pieces, made.tabs, made.sheets.size) == (1, tabs, 1)
}

test "the roundest crystal splits for want of room between its faces, though it's small" {
  families = "9_2_1_556.9_5_1_621.9_8_1_725.7_3_2_472.9_7_3_707.8_5_4_615.9_8_5_782.9_8_7_836"
  ball = code.parse("oh.cube.aqua.{families}")?.cut() else panic("a ball is closed")
  made = Net(ball, 30)
  expect ball.faces.size == 8 * 48 and made.sheets.sum(it => it.panels.size) == 8 * 48
  expect made.pieces > 1 and made.tabs == ball.corners.size + made.pieces - 2
}

// Goes by the printed sheet alone to find which sides of which faces pass a test, as (face, edge).
fn sides_where(paper: Sheet, model: Solid, matches: fn(V2, V2) -> Bool) -> List<(Int, Int)> {
  var found = List<(Int, Int)>()
  for panel in paper.panels {
    for i, from in panel.points {
      if not matches(from, panel.points[(i + 1) % panel.points.size]) { continue }
      face = model.faces.find_where(it => it.facet == panel.facet) else panic("no such face")
      found.push((face, model.faces[face].edges[i]))
    }
  }

  found
}

fn is_marked(from: V2, to: V2, mark: Mark) -> Bool {
  along = (from - to).normalize_or_zero()
  along.cross(mark.at - to).is_near(0.75 * mark.size, 1e-6)
    and 0.0 < along.dot(mark.at - to) < (from - to).length()
    and -90.0 <= mark.degrees <= 90.0
    and along.cross(space.direction_from_degrees(mark.degrees)).abs() < 1e-6
}

test "each number is on one tab, and on the other face of that tab's edge" (
  group: Symmetry,
  seed: u32,
  size: ModelSize,
) {
  expect_numbers_paired(sample(group, seed, 4).cut() else return, size)
}

test "a number on a tiny square belongs to just one of its sides" {
  families = [(2, -1, 2, 379), (0, 0, -1, 137), (0, -3, -2, 282), (-3, -1, -3, 562)].map(it => {
    Family { facing: Miller(it.0, it.1, it.2), layers: it.3 }
  })

  expect_numbers_paired(solid.cut(:c4, :listed(:zircon), families) else panic("it's closed"), 30)
}

fn expect_numbers_paired(model: Solid, size: ModelSize) {
  made = Net(model, size)
  var on_tabs = Map<Int, List<(Int, Int)>>(), on_faces = Map<Int, List<(Int, Int)>>()
  for paper in made.sheets {
    for i, mark in paper.tab_marks {
      (start, end) = (paper.tabs[i][0], paper.tabs[i][1])
      expect as_seen(paper.tabs[i]).holds(mark.at)
      sides = sides_where(
        paper,
        model,
        (from, to) => (from - end).length() + (to - start).length() < 1e-6,
      )
      expect sides == [(mark.rim.face, mark.rim.edge)]
      on_tabs.get_or_insert(mark.number, []).extend(sides)
    }

    for mark in paper.edge_marks {
      sides = sides_where(paper, model, (from, to) => is_marked(from, to, mark))
      expect sides == [(mark.rim.face, mark.rim.edge)]
      on_faces.get_or_insert(mark.number, []).extend(sides)
    }
  }

  expect on_tabs.size == made.tabs and on_faces.size == made.tabs
  for number in 1..=made.tabs {
    expect on_tabs[number].size == 1 and on_faces[number].size == 1
    ((holder, edge), (mate, mates_edge)) = (on_tabs[number][0], on_faces[number][0])
    expect edge == mates_edge and holder != mate
  }
}

test "everything is on the paper, right side out, with a fold for every edge" (
  group: Symmetry,
  seed: u32,
  size: ModelSize,
) {
  model = sample(group, seed, 8).cut() else return
  made = Net(model, size)
  expect made.sheets.sum(it => it.folds.size) == model.edges.size
  expect made.sheets.sum(it => it.cuts.size) == 4 * made.tabs
  for paper in made.sheets {
    for points in paper.tabs + paper.panels.map(it => it.points) {
      expect points.all(it => -1e-6 < it.x < 186.000001 and -1e-6 < it.y < 236.000001)
      expect as_seen(points).area() > 0.0
    }
  }
}

// The numbers of the tabs that are under 3 mm deep or in type under 1.8 mm, as the SVG has them.
fn measured_short(made: Net) -> Set<Int> {
  var short = Set<Int>()
  for paper in made.sheets {
    for i, points in paper.tabs {
      shown = points.map(point => point.map(it => it.round_to(2)))
      largest = shown[2..].map(tip => as_seen([shown[0], shown[1], tip]).area()).max() else 0.0
      is_deep = 2.0 * largest / (shown[1] - shown[0]).length() >= 3.0
      if not is_deep { short.add(paper.tab_marks[i].number) }
    }

    for mark in paper.tab_marks + paper.edge_marks {
      if mark.size.round_to(2) < 1.8 { short.add(mark.number) }
    }
  }

  short
}

test "from 80 mm up, no specimen has a short tab or a warning" {
  set_time_limit(120s)
  name = each_mineral_name()
  model = solid_of(mineral(name))
  for size in 80..=160 {
    // The slider stops at every fifth size, and a quick draft does for those between.
    made = Net(model, size, is_draft: size % 5 != 0)
    expect (name, size, measured_short(made).size) == (name, size, 0)
    expect not made.needs_warning()
  }
}

test "a net counts its short tabs, and has a warning just if it has one or a short edge" (
  group: Symmetry,
  seed: u32,
  size: ModelSize,
  is_draft: Bool,
) {
  model = sample(group, seed, 4).cut() else return
  made = Net(model, size, is_draft: is_draft)
  expect made.short_tabs() == measured_short(made).size
  expect made.needs_warning() == (measured_short(made).size > 0 or made.shortest_edge < 3.0)
}

// Whether a face has room for a box of 10 by 6 mm on the middle of this side.
fn is_roomy(face: Polygon, from: V2, to: V2) -> Bool {
  along = (from - to).normalize_or_zero()
  top = from.mix(to, 0.5) + along.perpendicular() * 6.0
  (to - from).length() >= 10.0 and face.holds(top + along * 5.0) and face.holds(top - along * 5.0)
}

test "however crowded the net, a tab isn't short if either face of its edge has room for it" (
  group: Symmetry,
  seed: u32,
  size: ModelSize,
  is_draft: Bool,
) {
  model = sample(group, seed, 6).cut() else return
  made = Net(model, size, is_draft: is_draft)
  var roomy = Set<Int>()
  for panel in made.sheets.flat_map(it => it.panels) {
    for side, edge in model.faces[panel.face].edges {
      (from, to) = Polygon(panel.points).side(side)
      if is_roomy(as_seen(panel.points), from, to) { roomy.add(edge) }
    }
  }

  short = measured_short(made)
  for paper in made.sheets {
    for mark in paper.edge_marks.filter(it => short.has(it.number)) {
      (_, edge) = sides_where(paper, model, (from, to) => is_marked(from, to, mark))[0]
      expect not roomy.has(edge)
    }
  }
}

test "each number is within its tab or its face, and clear of the other numbers" (
  group: Symmetry,
  seed: u32,
  size: ModelSize,
) {
  model = sample(group, seed, 4).cut() else return
  for paper in Net(model, size, is_draft: true).sheets {
    for i, mark in paper.tab_marks {
      expect ink(mark).points.all(it => as_seen(paper.tabs[i]).holds(it))
    }

    faces = paper.panels.map(it => as_seen(it.points))
    inks = paper.edge_marks.map(ink)
    for i, number in inks {
      expect faces.any(face => number.points.all(it => face.holds(it)))
      expect inks[..i].all(other => are_apart(number, other))
    }
  }
}
