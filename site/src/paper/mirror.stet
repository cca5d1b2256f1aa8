// A sheet as it would look through the paper. Folded with its printed side in, that makes the same
// model as the sheet itself does with its printed side out.
import vectors { vec2 }
import ../crystal/solid { Solid }
import ./audit { has_everything, hinges_for, is_numbered, panels_for, partners_for, tabs_for }
import ./dimensions { room_width }
import ./polygon { V2 }
import ./sheet { Line, Mark, Panel, Sheet }

// The two sheets have the same faces, hinges and numbers, in type of the same sizes.
pub spec fn has_same_parts(back: Sheet, front: Sheet) -> Bool {
  back.tabs.size == front.tabs.size
    and back.panels.size == front.panels.size
    and (every i, panel in back.panels {
      panel.face == front.panels[i].face and panel.hinge == front.panels[i].hinge
    })
    and are_same_marks(back.tab_marks, front.tab_marks)
    and are_same_marks(back.edge_marks, front.edge_marks)
}

spec fn are_same_marks(back: [Mark], front: [Mark]) -> Bool {
  back.size == front.size and every i, mark in back {
    mark.number == front[i].number
      and mark.rim == front[i].rim
      and identical(mark.size, front[i].size)
  }
}

// Each shape keeps the order of its points, so they go round the other way.
pub fn mirrored(paper: Sheet) -> Sheet {
  claim has_same_parts(result, paper)

  Sheet {
    panels: paper.panels.map(flip_panel),
    tabs: paper.tabs.map(it => it.map(flip)),
    cuts: paper.cuts.map(flip_line),
    folds: paper.folds.map(flip_line),
    tab_marks: paper.tab_marks.map(flip_mark),
    edge_marks: paper.edge_marks.map(flip_mark),
  }
}

fn flip(point: V2) -> V2 { vec2(F64(room_width) - point.x, point.y) }

fn flip_panel(panel: Panel) -> Panel {
  Panel {
    ..panel,
    points: panel.points.map(flip),
    is_mirrored: not panel.is_mirrored,
    center: flip(panel.center),
  }
}

fn flip_line(line: Line) -> Line { Line { from: flip(line.from), to: flip(line.to) } }

// A number moves and turns with its edge, but still reads forward.
fn flip_mark(mark: Mark) -> Mark { Mark { ..mark, at: flip(mark.at), degrees: -mark.degrees } }

pub proof fn stays_whole(backs: [Sheet], fronts: [Sheet], model: Solid, tabs: Int) {
  require backs.size == fronts.size and every i, back in backs { has_same_parts(back, fronts[i]) }
  require has_everything(fronts, model) and is_numbered(fronts, model, tabs)
  claim has_everything(backs, model) and is_numbered(backs, model, tabs)

  prove every face in 0..model.faces.size { panels_for(backs, face) == 1 } by {
    counts_agree(backs, fronts, face)
  }

  prove every edge in 0..model.edges.size {
    hinges_for(backs, edge) + tabs_for(backs, edge) == 1
      and partners_for(backs, edge) == tabs_for(backs, edge)
  } by {
    counts_agree(backs, fronts, edge)
  }
}

// `index` is a face's or an edge's.
proof fn counts_agree(backs: [Sheet], fronts: [Sheet], index: Int) {
  require backs.size == fronts.size and every i, back in backs { has_same_parts(back, fronts[i]) }
  claim panels_for(backs, index) == panels_for(fronts, index)
  claim hinges_for(backs, index) == hinges_for(fronts, index)
  claim tabs_for(backs, index) == tabs_for(fronts, index)
  claim partners_for(backs, index) == partners_for(fronts, index)

  if backs.size > 0 {
    counts_agree(backs[..backs.size - 1], fronts[..backs.size - 1], index)
  }
}
