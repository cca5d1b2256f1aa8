// Numbers the edges that are cut.
import ../crystal/solid { Solid }
import ./piece { Part, Piece }
import ./tally { is_complete, joints, one_if }

// A cut edge: its number, and the face that carries its tab.
pub data Seam { number: Int, holder: Int }

pub spec fn tabs_among(parts: [Part], edge: Int) -> Int { parts.count(it => it.role == :tab(edge)) }

// The seams are numbered in order, and each is held by one of its edge's faces.
pub spec fn is_in_order(seams: Map<Int, Seam>, model: Solid) -> Bool {
  (every edge, seam in seams {
    1 <= seam.number <= seams.size
      and 0 <= edge < model.edges.size
      and model.edges[edge].borders(seam.holder)
  })
    and (every edge, seam in seams {
      every other_edge, other in seams { edge == other_edge or seam.number != other.number }
    })
}

pub spec fn has_seams_for(seams: Map<Int, Seam>, parts: [Part]) -> Bool {
  every part in parts {
    if part.role is :tab(edge) { seams.get(edge) is some(seam) and seam.holder == part.face }
  }
}

// There's a seam for each of the pieces' tabs, and no other.
pub spec fn are_seams_of(seams: Map<Int, Seam>, pieces: [Piece], model: Solid) -> Bool {
  is_in_order(seams, model)
    and seams.size == pieces.sum(it => it.parts.count(part => part.is_tab()))
    and (every piece in pieces { has_seams_for(seams, piece.parts) })
    and (every edge in 0..model.edges.size {
      pieces.sum(it => tabs_among(it.parts, edge)) == one_if(seams.has(edge))
    })
}

// Returns the seams by their edges.
pub fn number_seams(pieces: [Piece], model: Solid) -> Map<Int, Seam> {
  proved require is_complete(pieces, model)
  claim are_seams_of(result, pieces, model)

  var seams = Map<Int, Seam>()
  for done, piece in pieces {
    invariant are_seams_of(seams, pieces[..done], model)

    for at, part in piece.parts {
      invariant is_in_order(seams, model) and has_seams_for(seams, piece.parts[..at])
      invariant seams.size
        == pieces[..done].sum(it => it.parts.count(one => one.is_tab()))
          + piece.parts[..at].count(it => it.is_tab())
      invariant every earlier in pieces[..done] { has_seams_for(seams, earlier.parts) }
      invariant every edge in 0..model.edges.size {
        pieces[..done].sum(it => tabs_among(it.parts, edge)) + tabs_among(piece.parts[..at], edge)
          == one_if(seams.has(edge))
      }

      if part.role is :tab(edge) {
        proof is_only_tab(pieces, done, at, edge)
        seams[edge] = Seam { number: seams.size + 1, holder: part.face }
      }
    }
  }

  seams
}

proof fn is_only_tab(pieces: [Piece], done: Int, at: Int, edge: Int) {
  require 0 <= done < pieces.size and 0 <= at < pieces[done].parts.size
  require pieces[done].parts[at].role == :tab(edge) and joints(pieces, edge) == 1
  claim pieces[..done].sum(it => tabs_among(it.parts, edge)) == 0
  claim tabs_among(pieces[done].parts[..at], edge) == 0
}
