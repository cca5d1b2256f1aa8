// Checks finished sheets as someone with scissors would find them.
import ../crystal/samples { each_mineral_name, mineral, sample, solid_of }
import ../crystal/solid { Solid }
import ../crystal/symmetry { Symmetry }
import ./gauges { as_seen, nearest_approach, shared_area }
import ./net { Net }
import ./stencil { ModelSize }

fn sides_of(points: [V2]) -> List<Line> {
  List.filled_by(points.size, i => Line { from: points[i], to: points[(i + 1) % points.size] })
}

fn are_same(a: Line, b: Line) -> Bool {
  (a.from - b.from).length() + (a.to - b.to).length() < 1e-6
    or (a.from - b.to).length() + (a.to - b.from).length() < 1e-6
}

fn expect_same_lines(drawn: [Line], wanted: [Line]) {
  var spare: List<Line> = drawn
  for it in wanted {
    position = spare.find_where(other => are_same(it, other)) else panic("a line is missing")
    _ = spare.swap_remove(position)
  }

  expect spare.is_empty()
}

// A face is folded where it's joined to another or to a tab, and every other side has to be cut.
fn expect_right_lines(paper: Sheet, model: Solid) {
  bases = paper.tabs.map(it => sides_of(it)[0])
  var folds = copy bases, cuts = paper.tabs.flat_map(it => sides_of(it)[1..])
  var hinges = Map<Int, List<Line>>()
  for edge in paper.panels.filter_map(it => it.hinge) { hinges[edge] = [] }
  for panel in paper.panels {
    for i, side in sides_of(panel.points) {
      if edit hinges.get(model.faces[panel.face].edges[i]) is some(halves) {
        halves.push(side)
      } else if not bases.any(it => are_same(it, side)) {
        cuts.push(side)
      }
    }
  }

  for _, halves in hinges {
    expect halves.size == 2 and are_same(halves[0], halves[1])
    folds.push(halves[0])
  }

  expect_same_lines(paper.folds, folds)
  expect_same_lines(paper.cuts, cuts)
}

test "the solid lines go all around each piece, and the dashed ones are where it's joined" (
  group: Symmetry,
  seed: u32,
  size: ModelSize,
  is_draft: Bool,
) {
  model = sample(group, seed, 5).cut() else return
  for paper in Net(model, size, is_draft: is_draft).sheets { expect_right_lines(paper, model) }
}

// The faces and tabs of each piece on a sheet.
fn pieces_on(paper: Sheet, model: Solid) -> List<List<Polygon>> {
  var pieces = List<List<Polygon>>(), piece_of = Map<Int, Int>()
  for panel in paper.panels {
    piece = panel.hinge.map(edge => piece_of[model.edges[edge].across(panel.face)]) else pieces.size
    if piece == pieces.size { pieces.push([]) }
    piece_of[panel.face] = piece
    pieces[piece].push(as_seen(panel.points))
  }

  for points in paper.tabs {
    holder = paper.panels.first_where(panel => {
      sides_of(panel.points).any(it => are_same(it, sides_of(points)[0]))
    })

    pieces[piece_of[holder?.face else panic("a tab hangs from a face")]].push(as_seen(points))
  }

  pieces
}

fn expect_pieces_apart(model: Solid, made: Net) {
  var count = 0
  for paper in made.sheets {
    pieces = pieces_on(paper, model)
    count += pieces.size
    shapes = pieces.flat_map(it => it)
    for i, shape in shapes {
      expect shapes[..i].all(other => shared_area(shape, other) < 0.05)
    }

    for i, piece in pieces {
      for other in pieces[..i].flat_map(it => it) {
        expect piece.all(
          it => min(nearest_approach(it, other), nearest_approach(other, it)) > 2.999
        )
      }
    }
  }

  expect count == made.pieces
}

test "nothing on a sheet covers anything else, and its pieces are 3 mm apart" (
  group: Symmetry,
  seed: u32,
  size: ModelSize,
  is_draft: Bool,
) {
  model = sample(group, seed, 5).cut() else return
  expect_pieces_apart(model, Net(model, size, is_draft: is_draft))
}

// The drafts are here because they have more pieces to a sheet.
test "each specimen's sheets have the right lines, and room for the scissors" {
  model = solid_of(mineral(each_mineral_name()))
  made = Net(model, each(30, 80, 160), is_draft: each(false, true))
  expect_pieces_apart(model, made)
  for paper in made.sheets { expect_right_lines(paper, model) }
}

test "each face is printed at its true size and shape" (
  group: Symmetry,
  seed: u32,
  size: ModelSize,
) {
  model = sample(group, seed, 5).cut() else return
  tip_to_tip = model.corners.flat_map(a => model.corners.map(b => (a - b).length())).max()
  scale = F64(size) / (tip_to_tip else panic("a solid has corners"))
  made = Net(model, size, is_draft: true)
  panels = made.sheets.flat_map(it => it.panels)
  for panel in panels {
    real = model.points(panel.face)
    expect panel.points.size == real.size and panel.facet == model.faces[panel.face].facet
    for i, point in panel.points {
      for j in 0..i {
        expect (point - panel.points[j]).length()
          .is_near((real[i] - real[j]).length() * scale, 1e-6)
      }
    }
  }

  // The warning goes by this figure.
  lengths = panels.flat_map(it => sides_of(it.points)).map(it => (it.to - it.from).length())
  expect lengths.min() is some(shortest) and made.shortest_edge.is_near(shortest, 1e-6)
}
