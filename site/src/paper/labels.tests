import vectors { vec2 }
import ../crystal/samples { each_mineral_name, mineral, sample, solid_of }
import ../crystal/symmetry { Symmetry }
import ./gauges { as_seen, ink, shared_area }
import ./net { Net }
import ./polygon { Polygon }
import ./stencil { ModelSize }

// The box that a label fills in a wide font, from its bars down to the tails of its brackets.
fn label_ink(label: Label) -> Polygon {
  ems = 0.62 * F64(label.symbol.bytes.count(it => it.is_digit()))
    + 0.39 * F64(label.symbol.bytes.count(it => it is '(' | ')' | ' '))
  corners = [vec2(-ems, -1.15), vec2(ems, -1.15), vec2(ems, 1.15), vec2(-ems, 1.15)]
  Polygon(corners.map(it => label.at + it * (label.size / 2.0)))
}

fn expect_legible(made: Net, system: System) {
  for paper in made.sheets {
    labels = on_sheet(paper, system)
    for panel in paper.panels {
      face = as_seen(panel.points)
      own = labels.filter(it => it.face == panel.face)

      // There's room here for the longest label, with numbers on every side.
      if face.clearance(face.center()) >= 12.0 { expect own.size == 1 }
      for label in own {
        expect label.size >= 1.8 and label_ink(label).points.all(it => face.holds(it))
        expect paper.edge_marks.all(it => shared_area(ink(it), label_ink(label)) == 0.0)
      }
    }
  }
}

test "a face's indices are readable, within its lines and clear of its numbers" (
  group: Symmetry,
  seed: u32,
  size: ModelSize,
) {
  expect_legible(Net(sample(group, seed, 4).cut() else return, size, is_draft: true), group.system)
}

test "each mineral's indices are readable and in the clear, at every size on the slider" {
  set_time_limit(120s)
  crystal = mineral(each_mineral_name())
  model = solid_of(crystal)
  for size in 30..=160 by 5 { expect_legible(Net(model, size), crystal.symmetry.system) }
}
