// Draws the pieces on their sheets, with their lines and numbers.
import ../crystal/solid { Solid }
import ./audit { has_everything, hinges_for, is_numbered, panels_for, partners_for, tabs_for }
import ./lettering
import ./packing { Spot }
import ./piece { Part, Piece }
import ./seam { Seam, are_seams_of, has_seams_for, is_in_order, tabs_among }
import ./sheet { Rim, Sheet }
import ./span { Frame }
import ./tally { all_belong, copies, is_complete, joints, one_if }

// Each number on the sheet is its edge's own, and is on the right side of that edge.
spec fn follows(paper: Sheet, model: Solid, seams: Map<Int, Seam>) -> Bool {
  paper.tabs.size == paper.tab_marks.size
    and (every mark in paper.tab_marks {
      seams.get(mark.rim.edge) == Seam { number: mark.number, holder: mark.rim.face }
    })
    and (every mark in paper.edge_marks {
      seams.get(mark.rim.edge) is some(seam)
        and seam.number == mark.number
        and seam.holder != mark.rim.face
        and model.edges[mark.rim.edge].borders(mark.rim.face)
    })
}

// How many of the parts are the face that this edge's tab is glued under.
spec fn mates_among(parts: [Part], edge: Int, model: Solid, seams: Map<Int, Seam>) -> Int {
  seam = seams.get(edge) else return 0
  parts.count(it => it.shows(model.edges[edge].across(seam.holder)))
}

// Since `before`, the sheet has gained just what these parts call for.
spec fn has_gained(
  paper: Sheet,
  before: Sheet,
  parts: [Part],
  model: Solid,
  seams: Map<Int, Seam>,
) -> Bool {
  paper.tabs.size == before.tabs.size + parts.count(it => it.is_tab())
    and (every face in 0..model.faces.size {
      paper.panels.count(it => it.face == face)
        == before.panels.count(it => it.face == face) + parts.count(it => it.shows(face))
    })
    and (every edge in 0..model.edges.size {
      paper.panels.count(it => it.hinge == edge) + paper.tab_marks.count(it => it.rim.edge == edge)
        == before.panels.count(it => it.hinge == edge)
          + before.tab_marks.count(it => it.rim.edge == edge)
          + parts.count(it => it.joins(edge))
    })
    and (every edge in 0..model.edges.size {
      paper.tab_marks.count(it => it.rim.edge == edge)
        == before.tab_marks.count(it => it.rim.edge == edge) + tabs_among(parts, edge)
    })
    and (every edge in 0..model.edges.size {
      paper.edge_marks.count(it => it.rim.edge == edge)
        == before.edge_marks.count(it => it.rim.edge == edge)
          + mates_among(parts, edge, model, seams)
    })
}

pub fn draw_sheets(
  pieces: [Piece],
  spots: [Spot],
  model: Solid,
  seams: Map<Int, Seam>,
) -> List<Sheet> {
  proved require spots.size == pieces.size
  proved require is_complete(pieces, model) and are_seams_of(seams, pieces, model)
  claim has_everything(result, model)
  claim is_numbered(result, model, seams.size)

  var sheets = List<Sheet>()
  for i, spot in spots {
    invariant every paper in sheets { follows(paper, model, seams) }
    invariant sheets.sum(it => it.tabs.size)
      == pieces[..i].sum(it => it.parts.count(part => part.is_tab()))
    invariant every face in 0..model.faces.size {
      panels_for(sheets, face) == copies(pieces[..i], face)
    }

    invariant every edge in 0..model.edges.size {
      hinges_for(sheets, edge) + tabs_for(sheets, edge) == joints(pieces[..i], edge)
    }

    invariant every edge in 0..model.edges.size {
      tabs_for(sheets, edge) == pieces[..i].sum(it => tabs_among(it.parts, edge))
    }

    invariant every edge in 0..model.edges.size {
      partners_for(sheets, edge)
        == if seams.get(edge) is some(seam) {
          copies(pieces[..i], model.edges[edge].across(seam.holder))
        } else {
          0
        }
    }

    if spot.sheet == sheets.size { sheets.push(Sheet {}) }
    frame = pieces[i].frame().moved(spot.x, spot.y)
    draw_piece(edit sheets[spot.sheet], pieces[i].parts, frame, model, seams)
  }

  sheets
}

fn draw_piece(edit paper: Sheet, parts: [Part], frame: Frame, model: Solid, seams: Map<Int, Seam>) {
  proved require is_in_order(seams, model) and follows(paper, model, seams)
  proved require all_belong(parts, model) and has_seams_for(seams, parts)
  claim follows(paper, model, seams) and has_gained(paper, old paper, parts, model, seams)

  for at, part in parts {
    invariant follows(paper, model, seams)
      and has_gained(paper, old paper, parts[..at], model, seams)

    if part.role is :tab(edge) {
      paper.add_tab(seams[edge].number, Rim { face: part.face, edge }, part.shape, frame)
    } else {
      paper.add_panel(model.faces[part.face].facet, part, frame)
      draw_sides(edit paper, part, frame, model, seams)
    }
  }
}

// Draws a face's fold, and its numbered edges.
fn draw_sides(edit paper: Sheet, part: Part, frame: Frame, model: Solid, seams: Map<Int, Seam>) {
  proved require is_in_order(seams, model) and follows(paper, model, seams)
  proved require 0 <= part.face < model.faces.size
  claim follows(paper, model, seams)
  claim identical(paper.panels, old paper.panels)
    and identical(paper.tab_marks, old paper.tab_marks)
  claim every edge in 0..model.edges.size {
    paper.edge_marks.count(it => it.rim.edge == edge)
      == (old paper.edge_marks).count(it => it.rim.edge == edge) + one_if(
        seams.get(edge) is some(seam) and part.face == model.edges[edge].across(seam.holder)
      )
  }

  edges = model.faces[part.face].edges
  numbers = edges.map(edge => {
    if seams.get(edge) is some(seam) and seam.holder != part.face { seam.number } else { none }
  })

  settings = lettering.on_face(part.shape, numbers.map(it => it.map(lettering.width) else 0.0))
  for side, edge in edges {
    invariant follows(paper, model, seams)
    invariant every index in 0..model.edges.size {
      paper.edge_marks.count(it => it.rim.edge == index)
        == (old paper.edge_marks).count(it => it.rim.edge == index)
          + if seams.get(index) is some(seam) and seam.holder != part.face {
            edges[..side].count(it => it == index)
          } else {
            0
          }
    }

    line = sheet.line(part.shape, side, frame)
    if part.role == :hinged(edge) { paper.folds.push(line) }
    if numbers[side] is some(number) {
      paper.add_cut_edge(number, Rim { face: part.face, edge }, settings[side], line, frame)
    }
  }
}
