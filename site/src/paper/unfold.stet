// Unfolds a solid into pieces. A piece grows a face at a time, and a face joins it only if there's
// room for the face and for the tabs that it brings. Whatever is left starts another piece.
import ../crystal/solid { Edge, Solid }
import ./piece { Part, Piece }
import ./stencil { Stencils }
import ./tab { Tabs }
import ./tally { accounts_for, all_belong, belongs, copies, is_closed, is_complete, joints, one_if }

// Which edge to hinge next. Long hinges leave less to glue, and near ones keep a piece compact.
pub type Order = longest | nearest

// An edge of the face `parent`, where another face might be hinged.
data Offer { parent: Int, edge: Int, rank: Int }

pub fn unfold(model: Solid, stencils: Stencils, first: Int, order: Order) -> List<Piece> {
  require 0 <= first < model.faces.size and stencils.tabs.size == model.edges.size
  claim is_complete(result, model)

  var is_laid = List.filled(model.faces.size, false)
  var pieces: List<Piece> = [grow(model, stencils, edit is_laid, first, order)]
  while is_laid.find(false) is some(root) {
    invariant every face in 0..model.faces.size { copies(pieces, face) == one_if(is_laid[face]) }
    invariant every edge in 0..model.edges.size {
      joints(pieces, edge) == one_if(is_closed(model.edges[edge], stencils.tabs[edge], is_laid))
    }

    invariant every piece in pieces { all_belong(piece.parts, model) }

    pieces.push(grow(model, stencils, edit is_laid, root, order))
  }

  pieces
}

fn grow(
  model: Solid,
  stencils: Stencils,
  edit is_laid: List<Bool>,
  root: Int,
  order: Order,
) -> Piece {
  proved require is_laid.size == model.faces.size and 0 <= root < is_laid.size and not is_laid[root]
  proved require stencils.tabs.size == model.edges.size
  claim accounts_for(result.parts, model, stencils.tabs, old is_laid, is_laid)
  claim all_belong(result.parts, model)

  var grown = Piece()
  start = Part { face: root, role: :root, shape: stencils.shape(root) }
  if not lay(edit grown, model, stencils, is_laid, start) { panic("a lone face always has room") }
  is_laid[root] = true

  var offers = offers_around(start, model, order)
  while offers.find_min_by(offer => offer.rank) is some(best) {
    // The piece has just what has been laid since it was started.
    invariant accounts_for(grown.parts, model, stencils.tabs, old is_laid, is_laid)

    Offer { parent, edge, .. } = offers.remove(best)
    Edge { left, right, .. } = model.edges[edge]
    if is_laid[left] == is_laid[right] { continue }

    face = if is_laid[left] { right } else { left }
    neighbor = grown.parts.first_where(it => it.shows(parent)) else panic("an offer has a parent")
    next = Part { face, role: :hinged(edge), shape: stencils.beside(neighbor, edge, face) }
    if hinge(edit grown, model, stencils, is_laid, next, edge) {
      is_laid[face] = true
      offers.extend(offers_around(next, model, order))
    }
  }

  grown
}

fn offers_around(part: Part, model: Solid, order: Order) -> List<Offer> {
  edges = model.faces[part.face].edges
  List.filled_by(edges.size, side => {
    // Lengths are rounded so that like edges tie, and the earliest offer wins a tie.
    length = (part.shape.length(side) * 10.0).round().to_int_clamped(0, 9999)
    Offer {
      parent: part.face,
      edge: edges[side],
      rank: if order == :longest { -length } else { 0 },
    }
  })
}

// Whether this face is the last to be laid of those that could carry the edge's tab.
fn closes(face: Int, edge: Edge, tabs: Tabs, is_laid: [Bool]) -> Bool {
  if face == edge.left {
    not tabs.on_left.is_empty() and (is_laid[edge.right] or tabs.on_right.is_empty())
  } else if face == edge.right {
    not tabs.on_right.is_empty() and (is_laid[edge.left] or tabs.on_left.is_empty())
  } else {
    false
  }
}

// Since `before`, the parts have gained the face, its hinge, and the tabs for the first `done`
// edges.
spec fn is_extended(
  parts: [Part],
  before: [Part],
  model: Solid,
  tabs: [Tabs],
  is_laid: [Bool],
  new: Part,
  done: Int,
) -> Bool {
  (every face in 0..model.faces.size {
    parts.count(part => part.shows(face))
      == before.count(part => part.shows(face)) + one_if(face == new.face)
  })
    and (every index in 0..model.edges.size {
      parts.count(part => part.joins(index))
        == before.count(part => part.joins(index)) + one_if(
          new.joins(index)
            or (index < done and closes(new.face, model.edges[index], tabs[index], is_laid))
        )
    })
}

// Lays a face by its hinge. If only the face across the hinge could carry that edge's tab, the tab
// is there already, and gives way.
fn hinge(
  edit grown: Piece,
  model: Solid,
  stencils: Stencils,
  is_laid: [Bool],
  part: Part,
  edge: Int,
) -> Bool {
  proved require is_laid.size == model.faces.size and stencils.tabs.size == model.edges.size
  proved require 0 <= edge < model.edges.size and part.role == :hinged(edge)
  proved require all_belong(grown.parts, model) and belongs(part, model)
  claim all_belong(grown.parts, model)
  claim every face in 0..model.faces.size {
    grown.parts.count(it => it.shows(face))
      == (old grown.parts).count(it => it.shows(face)) + one_if(result and face == part.face)
  }

  claim every index in 0..model.edges.size {
    grown.parts.count(it => it.joins(index))
      == (old grown.parts).count(it => it.joins(index))
        + one_if(result and closes(part.face, model.edges[index], stencils.tabs[index], is_laid))
  }

  if closes(part.face, model.edges[edge], stencils.tabs[edge], is_laid) {
    return lay(edit grown, model, stencils, is_laid, part)
  }

  position = grown.parts.find_where(it => it.role == :tab(edge)) else panic("the edge has its tab")
  displaced = grown.remove(position)
  if lay(edit grown, model, stencils, is_laid, part) { return true }
  if not grown.add(displaced) { panic("a tab has room where it was") }
  false
}

// Adds a face, and a tab for each edge that it closes apart from its hinge. If there isn't room for
// all of those, it adds nothing.
fn lay(edit grown: Piece, model: Solid, stencils: Stencils, is_laid: [Bool], part: Part) -> Bool {
  proved require is_laid.size == model.faces.size and not part.is_tab()
  proved require stencils.tabs.size == model.edges.size
  proved require all_belong(grown.parts, model) and belongs(part, model)
  claim all_belong(grown.parts, model)
  claim if not result { identical(grown.parts, old grown.parts) }
  claim if result {
    is_extended(grown.parts, old grown.parts, model, stencils.tabs, is_laid, part, model.edges.size)
  }

  size = grown.parts.size
  if not grown.add(part) { return false }
  for index, edge in model.edges {
    // The earlier parts are untouched, so truncating brings back the piece as it was.
    invariant grown.parts.size > size and identical(grown.parts[..size], old grown.parts[..])
    invariant is_extended(grown.parts, old grown.parts, model, stencils.tabs, is_laid, part, index)

    needs_tab = closes(part.face, edge, stencils.tabs[index], is_laid) and not part.joins(index)
    if needs_tab and not add_tab(edit grown, model, stencils, part, index) {
      grown.truncate(size)
      return false
    }
  }

  true
}

// Adds the roomiest tab that fits, on this face or else on its mate, if that's in the same piece.
fn add_tab(edit grown: Piece, model: Solid, stencils: Stencils, part: Part, edge: Int) -> Bool {
  proved require 0 <= edge < model.edges.size and model.edges[edge].borders(part.face)
  claim if not result { identical(grown.parts, old grown.parts) }
  claim if result {
    grown.parts.last() is some(added)
      and added.role == :tab(edge)
      and belongs(added, model)
      and identical(grown.parts, old grown.parts + [added])
  }

  mate = model.edges[edge].across(part.face)
  var holders: List<Part> = [part]
  if grown.parts.first_where(it => it.shows(mate)) is some(other) { holders.push(other) }
  for rank in 0..max(stencils.tabs[edge].on_left.size, stencils.tabs[edge].on_right.size) {
    for holder in holders {
      choice = stencils.tabs_on(holder.face, edge, model).get(rank) else continue
      shape = stencils.attach(holder, edge, choice, 0)
      if grown.add(Part { face: holder.face, role: :tab(edge), shape }) { return true }
    }
  }

  false
}
