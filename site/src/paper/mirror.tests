// Checks the sheets that are folded with the printed side in.
import vectors { vec3 }
import extra/space
import ../crystal/samples { each_mineral_name, mineral, sample, solid_of }
import ../crystal/solid { Solid }
import ../crystal/symmetry { Symmetry, System }
import ./gauges { ink, shared_area }
import ./labels
import ./net { Net }
import ./polygon { Polygon }
import ./stencil { ModelSize }

// Folding toward you puts the rest of the model on your side of a face, and folding back puts it
// behind. With three of the face's corners, that settles the model's hand.
fn expect_same_hand(model: Solid, sheets: [Sheet], is_folded_toward_you: Bool) {
  var total = vec3(0.0, 0.0, 0.0)
  for corner in model.corners { total += corner }
  inside = total / F64(model.corners.size)
  for panel in sheets.flat_map(it => it.panels) {
    [a, b, c, ..] = model.points(panel.face) else panic("a face has three corners")

    // On the table, x is to the right, y is up the sheet and z is toward you.
    [p, q, r, ..] = panel.points.map(it => vec3(it.x, -it.y, 0.0)) else panic("so has its panel")
    inward = vec3(0.0, 0.0, if is_folded_toward_you { 1.0 } else { -1.0 })
    expect (b - a).cross(c - a).dot(inside - a) * (q - p).cross(r - p).dot(inward) > 0.0
  }
}

test "whichever side is in, the model is the crystal and not its mirror image" (
  group: Symmetry,
  seed: u32,
  size: ModelSize,
  is_side_in: Bool,
) {
  model = sample(group, seed, 4).cut() else return
  expect_same_hand(model, Net(model, size, is_draft: true).as_printed(is_side_in), is_side_in)
}

// Every point that's drawn, in order.
fn landmarks(paper: Sheet) -> List<V2> {
  paper.panels.flat_map(it => it.points + [it.center])
    + paper.tabs.flat_map(it => it)
    + (paper.cuts + paper.folds).flat_map(it => [it.from, it.to])
    + (paper.tab_marks + paper.edge_marks).map(it => it.at)
}

fn expect_as_good(back: Sheet, front: Sheet, system: System) {
  // Held up to the light, back to back, the two sheets have everything in the same places.
  (points, fronts) = (landmarks(back), landmarks(front))
  expect points.size == fronts.size
  for i, point in points {
    expect (point.x + fronts[i].x).is_near(186.0, 1e-9) and point.y == fronts[i].y
  }

  shapes = (back.tabs + back.panels.map(it => it.points)).map(it => Polygon(it))
  for i, shape in shapes {
    expect shape.area() > 0.0 and shapes[..i].all(other => shared_area(shape, other) < 0.05)
    expect shape.points.all(it => -1e-6 < it.x < 186.000001 and -1e-6 < it.y < 236.000001)
  }

  for i, mark in back.tab_marks {
    expect_along(mark, shapes[i].side(0))
    expect ink(mark).points.all(it => shapes[i].holds(it))
  }

  for mark in back.edge_marks {
    panel = back.panels.first_where(it => it.face == mark.rim.face) else panic("it's on a face")
    expect ink(mark).points.all(it => Polygon(panel.points).holds(it))
  }

  expect (back.panels + front.panels).all(it => it.outline().area() > 0.0)
  expect back.short_numbers() == front.short_numbers()
  expect labels.on_sheet(back, system).map(it => (it.face, it.symbol, it.size))
    == labels.on_sheet(front, system).map(it => (it.face, it.symbol, it.size))
}

fn expect_along(mark: Mark, side: (V2, V2)) {
  along = (side.1 - side.0).normalize_or_zero()
  expect along.cross(space.direction_from_degrees(mark.degrees)).abs() < 1e-6
  expect -90.0 <= mark.degrees <= 90.0
}

test "with the printed side in, nothing overlaps, and the tabs, numbers and indices are as good" (
  group: Symmetry,
  seed: u32,
  size: ModelSize,
) {
  made = Net(sample(group, seed, 4).cut() else return, size, is_draft: true)
  for i, back in made.as_printed(true) { expect_as_good(back, made.sheets[i], group.system) }
}

test "with the printed side in, each mineral keeps its hand, and its sheets are as good" {
  crystal = mineral(each_mineral_name())
  model = solid_of(crystal)
  made = Net(model, each(30, 80, 160))
  backs = made.as_printed(true)
  expect backs.size == made.sheets.size
  expect_same_hand(model, backs, true)
  for i, back in backs {
    expect_as_good(back, made.sheets[i], crystal.symmetry.system)
  }
}
