// What it means for a net to be complete. Only claims use these.
import ../crystal/solid { Edge, Solid }
import ./piece { Part, Piece }
import ./tab { Tabs }

pub spec fn copies(pieces: [Piece], face: Int) -> Int {
  pieces.sum(it => it.parts.count(part => part.shows(face)))
}

// How many folds and tabs there are for an edge.
pub spec fn joints(pieces: [Piece], edge: Int) -> Int {
  pieces.sum(it => it.parts.count(part => part.joins(edge)))
}

// A part is of one of the solid's faces, and is hinged or has its tab along one of that face's
// edges.
pub spec fn belongs(part: Part, model: Solid) -> Bool {
  match part.role {
    :root => 0 <= part.face < model.faces.size
    :hinged(edge) | :tab(edge) =>
      0 <= edge < model.edges.size and model.edges[edge].borders(part.face)
  }
}

pub spec fn all_belong(parts: [Part], model: Solid) -> Bool {
  every part in parts { belongs(part, model) }
}

// Every face is there once, and every edge is either one fold or else cut, with exactly one tab.
pub spec fn is_complete(pieces: [Piece], model: Solid) -> Bool {
  (every face in 0..model.faces.size { copies(pieces, face) == 1 })
    and (every edge in 0..model.edges.size { joints(pieces, edge) == 1 })
    and (every piece in pieces { all_belong(piece.parts, model) })
}

pub spec fn one_if(condition: Bool) -> Int {
  if condition { 1 } else { 0 }
}

// An edge has its fold or its tab once each face that could carry the tab has been laid.
pub spec fn is_closed(edge: Edge, tabs: Tabs, is_laid: [Bool]) -> Bool {
  (is_laid[edge.left] or tabs.on_left.is_empty())
    and (is_laid[edge.right] or tabs.on_right.is_empty())
}

// The parts are just those for the faces and edges that were laid between `before` and `after`.
pub spec fn accounts_for(
  parts: [Part],
  model: Solid,
  tabs: [Tabs],
  before: [Bool],
  after: [Bool],
) -> Bool {
  before.size == model.faces.size
    and after.size == model.faces.size
    and (every face in 0..model.faces.size {
      parts.count(part => part.shows(face)) == one_if(after[face]) - one_if(before[face])
    })
    and (every index in 0..model.edges.size {
      parts.count(part => part.joins(index))
        == one_if(is_closed(model.edges[index], tabs[index], after))
          - one_if(is_closed(model.edges[index], tabs[index], before))
    })
}
