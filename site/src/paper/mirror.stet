// A sheet as it would look through the paper. Folded with its printed side in, that makes the same
// model as the sheet itself does with its printed side out.
import vectors { vec2 }
import ./polygon { V2 }
import ./sheet { Line, Mark, Panel, Sheet }
import ./span { room_width }

// Each shape keeps the order of its points, so they go round the other way.
pub fn mirrored(paper: Sheet) -> Sheet {
  Sheet {
    panels: paper.panels.map(flip_panel),
    tabs: paper.tabs.map(it => it.map(flip)),
    cuts: paper.cuts.map(flip_line),
    folds: paper.folds.map(flip_line),
    tab_marks: paper.tab_marks.map(flip_mark),
    edge_marks: paper.edge_marks.map(flip_mark),
  }
}

fn flip(point: V2) -> V2 { vec2(F64(room_width) - point.x, point.y) }

fn flip_panel(panel: Panel) -> Panel {
  Panel { ..panel, points: panel.points.map(flip), center: flip(panel.center) }
}

fn flip_line(line: Line) -> Line { Line { from: flip(line.from), to: flip(line.to) } }

// A number moves and turns with its edge, but still reads forward.
fn flip_mark(mark: Mark) -> Mark { Mark { ..mark, at: flip(mark.at), degrees: -mark.degrees } }
