import ../crystal/code
import ../crystal/samples { cut_cube, sample }
import ../crystal/specimens
import ../crystal/symmetry { Symmetry }
import ./polygon { Polygon, V2 }
import ./sheet { Mark }

test "a cube that's 52 mm from corner to corner has sides of 30 mm" {
  made = Net(cut_cube(180), 52)
  expect (made.sheets.size, made.pieces, made.tabs) == (1, 1, 7)
  expect made.shortest_edge.is_near(30.02, 0.01)
  expect made.sheets[0].folds.size == 12 and made.sheets[0].cuts.size == 7 * 4
  expect made.sheets[0].folds.all(it => (it.to - it.from).length().is_near(30.02, 0.01))
}

test "at 80 mm, each of the cabinet's specimens takes one sheet, and has no tiny edges" {
  for specimen in specimens.all {
    made = Net(specimen.recipe.cut() else panic("a specimen is closed"), 80)
    expect (specimen.name, made.sheets.size) == (specimen.name, 1) and made.shortest_edge >= 5.0
  }
}

test "the roundest crystal splits for want of room between its faces, though it's small" {
  families = "9_2_1_556.9_5_1_621.9_8_1_725.7_3_2_472.9_7_3_707.8_5_4_615.9_8_5_782.9_8_7_836"
  ball = code.parse("oh.cube.aqua.{families}")?.cut() else panic("a ball is closed")
  made = Net(ball, 30)
  expect ball.faces.size == 8 * 48 and made.sheets.sum(it => it.panels.size) == 8 * 48
  expect made.pieces > 1 and made.tabs == ball.corners.size + made.pieces - 2
}

// On a sheet, y runs down, so a shape that looks counterclockwise has its points the other way.
fn as_seen(points: [V2]) -> Polygon { Polygon(points.reversed()) }

// Goes by the printed sheet alone to find which sides of which faces pass a test, as (face, edge).
fn sides_where(paper: Sheet, model: Solid, matches: fn(V2, V2) -> Bool) -> List<(Int, Int)> {
  var found = List<(Int, Int)>()
  for panel in paper.panels {
    for i, from in panel.points {
      if not matches(from, panel.points[(i + 1) % panel.points.size]) { continue }
      face = model.faces.find_where(it => it.facet == panel.facet) else panic("no such face")
      found.push((face, model.faces[face].edges[i]))
    }
  }

  found
}

fn is_marked(from: V2, to: V2, mark: Mark) -> Bool {
  inward = (from - to).normalize_or_zero().perpendicular()
  (from.mix(to, 0.5) + inward * (0.75 * mark.size) - mark.at).length() < 1e-6
}

test "each number is on one tab, and on the other face of that tab's edge" (
  group: Symmetry,
  seed: u32,
  size: ModelSize,
) {
  model = sample(group, seed, 4).cut() else return
  made = Net(model, size)
  var on_tabs = Map<Int, List<(Int, Int)>>(), on_faces = Map<Int, List<(Int, Int)>>()
  for paper in made.sheets {
    for i, mark in paper.tab_marks {
      (start, end) = (paper.tabs[i][0], paper.tabs[i][1])
      expect as_seen(paper.tabs[i]).holds(mark.at)
      sides = sides_where(
        paper,
        model,
        (from, to) => (from - end).length() + (to - start).length() < 1e-6,
      )
      on_tabs.get_or_insert(mark.number, []).extend(sides)
    }

    for mark in paper.edge_marks {
      sides = sides_where(paper, model, (from, to) => is_marked(from, to, mark))
      on_faces.get_or_insert(mark.number, []).extend(sides)
    }
  }

  expect on_tabs.size == made.tabs and on_faces.size == made.tabs
  for number in 1..=made.tabs {
    expect on_tabs[number].size == 1 and on_faces[number].size == 1
    ((holder, edge), (mate, mates_edge)) = (on_tabs[number][0], on_faces[number][0])
    expect edge == mates_edge and holder != mate
  }
}

test "everything is on the paper, right side out, with a fold for every edge" (
  group: Symmetry,
  seed: u32,
  size: ModelSize,
) {
  model = sample(group, seed, 8).cut() else return
  made = Net(model, size)
  expect made.sheets.sum(it => it.folds.size) == model.edges.size
  expect made.sheets.sum(it => it.cuts.size) == 4 * made.tabs
  for paper in made.sheets {
    for points in paper.tabs + paper.panels.map(it => it.points) {
      expect points.all(it => -1e-6 < it.x < 186.000001 and -1e-6 < it.y < 236.000001)
      expect as_seen(points).area() > 0.0
    }
  }
}
