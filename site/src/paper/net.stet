// The finished net: the best of several unfoldings, with its tabs numbered, laid out on sheets.
import ../crystal/solid { Solid }
import ./lettering
import ./packing { Spot }
import ./piece { Part, Piece }
import ./sheet { Sheet }
import ./span { Frame }
import ./stencil { ModelSize, Stencils }
import ./tally { is_complete }
import ./unfold { Order, unfold }

// The search stops after laying about this many faces, so that nobody has to wait for it.
const effort = 700

// An edge that's shorter than this, in millimeters, is hard to fold or glue.
pub const fiddly_edge = 3.0

// `scale` is how many millimeters one of the solid's units takes.
pub data Net { sheets: List<Sheet>, scale: F64, pieces: Int, tabs: Int, shortest_edge: F64 }

// A cut edge: its number, and the face that carries its tab.
data Seam { number: Int, holder: Int }

// A draft is just as foldable, but takes the first unfolding without looking for a handier one.
pub fn Net.new(model: Solid, size: ModelSize, is_draft: Bool = false) -> Net {
  tries = if is_draft { 1 } else { (effort / model.faces.size).clamp(1, 20) }
  pieces = best_pieces(model, size, tries)
  seams = number_seams(pieces)
  var sheets = List<Sheet>()
  for i, spot in spots_for(pieces) {
    if spot.sheet == sheets.size { sheets.push(Sheet {}) }
    frame = pieces[i].frame().moved(spot.x, spot.y)
    for part in pieces[i].parts { draw(edit sheets[spot.sheet], part, frame, model, seams) }
  }

  scale = F64(size) / model.diameter()
  shortest_edge = model.shortest_edge() * scale
  Net { sheets, scale, pieces: pieces.size, tabs: seams.size, shortest_edge }
}

// How many tabs fall short in their depth, or in the type of either of their numbers.
pub fn Net.short_tabs(self) -> Int { Set.of(@sheets.flat_map(it => it.short_numbers())).size }

pub fn Net.needs_warning(self) -> Bool {
  // The page warns of any net that would be hard to make, and of no other.
  claim result == (@shortest_edge < 3.0 or any paper in @sheets { not sheet.is_workable(paper) })

  @shortest_edge < fiddly_edge or @short_tabs() > 0
}

// Returns the pieces of the handiest unfolding that it finds, with the tallest first.
fn best_pieces(model: Solid, size: ModelSize, tries: Int) -> List<Piece> {
  claim is_complete(result, model)

  stencils = Stencils(model, size)
  count = model.faces.size
  var best = tallest_first(unfold(model, stencils, 0, :longest))
  var least = trouble(best)
  for attempt in 1..tries {
    order = if attempt % 2 == 0 { Order.longest } else { Order.nearest }
    pieces = tallest_first(unfold(model, stencils, attempt * count / tries, order))
    found = trouble(pieces)
    if found < least { (best, least) = (pieces, found) }
  }

  best
}

fn tallest_first(take pieces: List<Piece>) -> List<Piece> {
  pieces.sort_by(it => -it.frame().footprint.height)
  pieces
}

// Fewer pieces are best, then fewer sheets, and then less edge to glue.
fn trouble(pieces: [Piece]) -> (Int, Int, Int) {
  last_sheet = spots_for(pieces).map(spot => spot.sheet).max() else 0
  glued =
    pieces.sum(it => it.parts.sum(part => if part.is_tab() { part.shape.length(0) } else { 0.0 }))
  (pieces.size, last_sheet, glued.round().to_int_clamped())
}

fn spots_for(pieces: [Piece]) -> List<Spot> { packing.pack(pieces.map(it => it.frame().footprint)) }

fn number_seams(pieces: [Piece]) -> Map<Int, Seam> {
  var seams = Map<Int, Seam>()
  for part in pieces.flat_map(it => it.parts) {
    if part.role is :tab(edge) {
      seams[edge] = Seam { number: seams.size + 1, holder: part.face }
    }
  }

  seams
}

fn draw(edit paper: Sheet, part: Part, frame: Frame, model: Solid, seams: Map<Int, Seam>) {
  if part.role is :tab(edge) {
    paper.add_tab(seams[edge].number, part.shape, frame)
    return
  }

  paper.add_panel(model.faces[part.face].facet, part, frame)
  edges = model.faces[part.face].edges
  numbers = edges.map(edge => {
    if seams.get(edge) is some(seam) and seam.holder != part.face { seam.number } else { none }
  })

  settings = lettering.on_face(part.shape, numbers.map(it => it.map(lettering.width) else 0.0))
  for side, edge in edges {
    line = sheet.line(part.shape, side, frame)
    if part.role == :hinged(edge) { paper.folds.push(line) }
    if numbers[side] is some(number) { paper.add_cut_edge(number, settings[side], line, frame) }
  }
}
