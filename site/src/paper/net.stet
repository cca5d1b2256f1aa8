// The finished net: the best of several unfoldings, with its tabs numbered, laid out on sheets.
import ../crystal/solid { Solid }
import ./audit { has_everything, hinges_for, is_numbered }
import ./layout { draw_sheets }
import ./mirror { mirrored }
import ./packing { Spot }
import ./piece { Piece }
import ./seam { number_seams }
import ./sheet { Sheet }
import ./stencil { ModelSize, Stencils }
import ./tally { is_complete }
import ./unfold { Order, unfold }

// The search stops after laying about this many faces, so that nobody has to wait for it.
const effort = 700

// An edge that's shorter than this, in millimeters, is hard to fold or glue.
pub const fiddly_edge = 3.0

// `scale` is how many millimeters one of the solid's units takes. Only `Net.new` makes one, and
// other files can't change it, so its claims hold for every Net.
pub type Net {
  pub readonly sheets: List<Sheet>,
  pub readonly scale: F64,
  pub readonly pieces: Int,
  pub readonly tabs: Int,
  pub readonly shortest_edge: F64,
}

// A draft is just as foldable, but takes the first unfolding without looking for a handier one.
pub fn Net.new(model: Solid, size: ModelSize, is_draft: Bool = false) -> Net {
  claim has_everything(result.sheets, model)
  claim is_numbered(result.sheets, model, result.tabs)

  tries = if is_draft { 1 } else { (effort / model.faces.size).clamp(1, 20) }
  pieces = best_pieces(model, size, tries)
  seams = number_seams(pieces, model)
  sheets = draw_sheets(pieces, spots_for(pieces), model, seams)
  scale = F64(size) / model.diameter()
  shortest_edge = model.shortest_edge() * scale
  Net { sheets, scale, pieces: pieces.size, tabs: seams.size, shortest_edge }
}

// Folded the other way, the same sheets would make the crystal's mirror image.
pub fn Net.as_printed(self, is_side_in: Bool) -> List<Sheet> {
  claim result.size == @sheets.size
  claim if not is_side_in { identical(result, @sheets) }
  claim if is_side_in {
    every i, back in result { mirror.has_same_parts(back, @sheets[i]) }
  }

  if is_side_in { @sheets.map(mirrored) } else { @sheets }
}

// Whichever side is in, each face is printed once, and each cut edge has one tab and its number.
pub proof fn is_whole_either_way(model: Solid, size: ModelSize, is_draft: Bool, is_side_in: Bool) {
  claim if Net(model, size, is_draft: is_draft) returns made {
    if made.as_printed(is_side_in) returns sheets {
      has_everything(sheets, model) and is_numbered(sheets, model, made.tabs)
    }
  }

  if is_side_in and Net(model, size, is_draft: is_draft) returns made {
    if made.as_printed(is_side_in) returns sheets {
      mirror.stays_whole(sheets, made.sheets, model, made.tabs)
    }
  }
}

// How many tabs fall short in their depth, or in the type of either of their numbers.
pub fn Net.short_tabs(self) -> Int { Set.of(@sheets.flat_map(it => it.short_numbers())).size }

pub fn Net.needs_warning(self) -> Bool {
  // The page warns of any net that would be hard to make, and of no other.
  claim result == (@shortest_edge < 3.0 or any paper in @sheets { not sheet.is_workable(paper) })

  @shortest_edge < fiddly_edge or @short_tabs() > 0
}

// With no warning, any edge that isn't a fold has a deep tab and two readable numbers.
pub proof fn can_be_glued(model: Solid, size: ModelSize, is_draft: Bool) {
  claim if Net(model, size, is_draft: is_draft) returns made {
    if made.needs_warning() returns false {
      every edge in 0..model.edges.size {
        hinges_for(made.sheets, edge) == 1 or audit.has_good_tab(made.sheets, edge)
      }
    }
  }

  if Net(model, size, is_draft: is_draft) returns made {
    if made.needs_warning() returns false { audit.has_good_tabs(made.sheets, model) }
  }
}

// Returns the pieces of the handiest unfolding that it finds, with the tallest first.
fn best_pieces(model: Solid, size: ModelSize, tries: Int) -> List<Piece> {
  claim is_complete(result, model)

  stencils = Stencils(model, size)
  count = model.faces.size
  var best = tallest_first(unfold(model, stencils, 0, :longest))
  var least = trouble(best)
  for attempt in 1..tries {
    // Whichever unfolding is ahead, it's complete.
    invariant is_complete(best, model)

    order = if attempt % 2 == 0 { Order.longest } else { Order.nearest }
    pieces = tallest_first(unfold(model, stencils, attempt * count / tries, order))
    found = trouble(pieces)
    if found < least { (best, least) = (pieces, found) }
  }

  best
}

fn tallest_first(take pieces: List<Piece>) -> List<Piece> {
  claim is_permutation(result, old pieces)

  pieces.sort_by(it => -it.frame().footprint.height)
  pieces
}

// Fewer pieces are best, then fewer sheets, and then less edge to glue.
fn trouble(pieces: [Piece]) -> (Int, Int, Int) {
  last_sheet = spots_for(pieces).map(spot => spot.sheet).max() else 0
  glued =
    pieces.sum(it => it.parts.sum(part => if part.is_tab() { part.shape.length(0) } else { 0.0 }))
  (pieces.size, last_sheet, glued.round().to_int_clamped())
}

fn spots_for(pieces: [Piece]) -> List<Spot> { packing.pack(pieces.map(it => it.frame().footprint)) }
