// Unfolds a solid into pieces. A piece grows a face at a time, and a face joins it only if there's
// room for the face and for the tabs that it brings. Whatever is left starts another piece.
import ../crystal/solid { Edge, Solid }
import ./piece { Part, Piece }
import ./stencil { Stencils }
import ./tab
import ./tally { accounts_for, copies, is_closed, is_complete, joints, one_if }

// Which edge to hinge next. Long hinges leave less to glue, and near ones keep a piece compact.
pub type Order = longest | nearest

// An edge of the part at `parent`, where another face might be hinged.
data Offer { parent: Int, edge: Int, rank: Int }

pub fn unfold(model: Solid, stencils: Stencils, first: Int, order: Order) -> List<Piece> {
  require 0 <= first < model.faces.size
  claim is_complete(result, model)

  var is_laid = List.filled(model.faces.size, false)
  var pieces: List<Piece> = [grow(model, stencils, edit is_laid, first, order)]
  while is_laid.find(false) is some(root) {
    invariant every face in 0..model.faces.size { copies(pieces, face) == one_if(is_laid[face]) }
    invariant every edge in 0..model.edges.size {
      joints(pieces, edge) == one_if(is_closed(model.edges[edge], is_laid))
    }

    pieces.push(grow(model, stencils, edit is_laid, root, order))
  }

  pieces
}

fn grow(
  model: Solid,
  stencils: Stencils,
  edit is_laid: List<Bool>,
  root: Int,
  order: Order,
) -> Piece {
  proved require is_laid.size == model.faces.size and 0 <= root < is_laid.size and not is_laid[root]
  claim accounts_for(result.parts, model, old is_laid, is_laid)

  var grown = Piece()
  start = Part { face: root, role: :root, shape: stencils.shape(root) }
  if not lay(edit grown, model, stencils, is_laid, start) { panic("a lone face always has room") }
  is_laid[root] = true

  var offers = offers_around(grown, 0, model, order)
  while offers.find_min_by(offer => offer.rank) is some(best) {
    // The piece has just what has been laid since it was started.
    invariant accounts_for(grown.parts, model, old is_laid, is_laid)

    Offer { parent, edge, .. } = offers.remove(best)
    Edge { left, right, .. } = model.edges[edge]
    if is_laid[left] == is_laid[right] { continue }

    face = if is_laid[left] { right } else { left }
    position = grown.parts.size
    shape = stencils.beside(grown.parts[parent], edge, face)
    if lay(edit grown, model, stencils, is_laid, Part { face, role: :hinged(edge), shape }) {
      is_laid[face] = true
      offers.extend(offers_around(grown, position, model, order))
    }
  }

  grown
}

fn offers_around(grown: Piece, parent: Int, model: Solid, order: Order) -> List<Offer> {
  part = grown.parts[parent]
  edges = model.faces[part.face].edges
  List.filled_by(edges.size, side => {
    // Lengths are rounded so that like edges tie, and the earliest offer wins a tie.
    length = (part.shape.length(side) * 10.0).round().to_int_clamped(0, 9999)
    Offer { parent, edge: edges[side], rank: if order == :longest { -length } else { 0 } }
  })
}

// Whether laying this face means that both of the edge's faces have been laid.
fn closes(face: Int, edge: Edge, is_laid: [Bool]) -> Bool {
  (edge.left == face and is_laid[edge.right]) or (edge.right == face and is_laid[edge.left])
}

// Since `before`, the parts have gained the face, its hinge, and the tabs for the first `done`
// edges.
spec fn is_extended(
  parts: [Part],
  before: [Part],
  model: Solid,
  is_laid: [Bool],
  new: Part,
  done: Int,
) -> Bool {
  (every face in 0..model.faces.size {
    parts.count(part => part.shows(face))
      == before.count(part => part.shows(face)) + one_if(face == new.face)
  })
    and (every index in 0..model.edges.size {
      parts.count(part => part.joins(index))
        == before.count(part => part.joins(index)) + one_if(
          new.joins(index) or (index < done and closes(new.face, model.edges[index], is_laid))
        )
    })
}

// Adds a face, and a tab for each edge that it closes apart from its hinge. If there isn't room for
// all of those, it adds nothing.
fn lay(edit grown: Piece, model: Solid, stencils: Stencils, is_laid: [Bool], part: Part) -> Bool {
  proved require is_laid.size == model.faces.size and not part.is_tab()
  claim if not result { identical(grown.parts, old grown.parts) }
  claim if result {
    is_extended(grown.parts, old grown.parts, model, is_laid, part, model.edges.size)
  }

  size = grown.parts.size
  if not grown.add(part) { return false }
  for index, edge in model.edges {
    // The earlier parts are untouched, so truncating brings back the piece as it was.
    invariant grown.parts.size > size and identical(grown.parts[..size], old grown.parts[..])
    invariant is_extended(grown.parts, old grown.parts, model, is_laid, part, index)

    needs_tab = closes(part.face, edge, is_laid) and not part.joins(index)
    if needs_tab and not add_tab(edit grown, stencils, part, index, edge.across(part.face)) {
      grown.truncate(size)
      return false
    }
  }

  true
}

// Adds the roomiest tab that fits, on this face or else on its mate, if that's in the same piece.
fn add_tab(edit grown: Piece, stencils: Stencils, part: Part, edge: Int, mate: Int) -> Bool {
  claim if not result { identical(grown.parts, old grown.parts) }
  claim if result {
    grown.parts.last() is some(added)
      and added.role == :tab(edge)
      and identical(grown.parts, old grown.parts + [added])
  }

  var holders: List<(Part, Int)> = [(part, mate)]
  if grown.parts.first_where(it => it.shows(mate)) is some(other) {
    holders.push((other, part.face))
  }

  for taper in tab.tapers_for(part.shape.length(stencils.side(part.face, edge))) {
    for (holder, target) in holders {
      shape = tab.under(stencils.beside(holder, edge, target), stencils.side(target, edge), taper)
      if grown.add(Part { face: holder.face, role: :tab(edge), shape }) { return true }
    }
  }

  false
}
