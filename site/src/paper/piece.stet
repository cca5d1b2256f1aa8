// One piece of a net, to be cut out whole.
import vectors
import ./polygon { Polygon, are_apart }
import ./span { Frame, Span }

// A piece starts with a root face. Each other face is hinged to an earlier one along an edge of the
// solid, and a tab sticks out from a face along an edge that's cut.
pub type Role = root | hinged(edge: Int) | tab(edge: Int)

pub data Part { face: Int, role: Role, shape: Polygon }

pub fn Part.is_tab(self) -> Bool { @role is :tab(_) }

pub fn Part.shows(self, face: Int) -> Bool { @face == face and not @is_tab() }

pub fn Part.joins(self, edge: Int) -> Bool { @role == :hinged(edge) or @role == :tab(edge) }

// spans[i] is the room that the first i parts take, along with any that were removed from among
// them.
pub type Piece { pub readonly parts: List<Part>, spans: List<Span> }
  // No face or tab ever covers another.
  claim every later in 0..@parts.size {
    every earlier in 0..later { are_apart(@parts[earlier].shape, @parts[later].shape) }
  }

pub fn Piece.new() -> Piece { Piece { parts: [], spans: [Span()] } }

// Refuses a part that would overlap another, or make the piece too large for a sheet.
pub fn Piece.add(edit self, take part: Part) -> Bool {
  claim identical(@parts, if result { old @parts + [old part] } else { old @parts })

  // The latest parts are the likeliest to be in the way.
  if @parts.find_last_where(it => not are_apart(it.shape, part.shape)) is not none { return false }
  wider = @spans[@parts.size].including(part.shape.points)
  if not wider.fits() { return false }
  @parts.push(part)
  @spans.push(wider)
  true
}

// Takes back all but the first `size` parts.
pub fn Piece.truncate(edit self, size: Size) {
  @parts.truncate(size)
  @spans.truncate(size + 1)
}

// Lets other parts go where this one was. The piece's frame may still leave room for it.
pub fn Piece.remove(edit self, position: Int) -> Part {
  _ = @spans.remove(position + 1)
  @parts.remove(position)
}

pub fn Piece.frame(self) -> Frame {
  @spans[@parts.size].best_frame() else panic("a piece only takes parts that fit")
}

fn square(x: F64, size: F64) -> Part {
  corners = [(x, 0.0), (x + size, 0.0), (x + size, size), (x, size)]
  Part { face: 0, role: :root, shape: Polygon(corners.map(it => vectors.vec2(it.0, it.1))) }
}

test "a piece refuses a part that overlaps or runs off the sheet, until room is made" {
  var piece = Piece()
  expect piece.add(square(0.0, 100.0)) and piece.add(square(100.0, 100.0))
  expect not piece.add(square(150.0, 10.0))
  expect not piece.add(square(-100.0, 100.0))
  piece.truncate(1)
  expect piece.add(square(-100.0, 100.0)) and piece.parts.size == 2
}

test "a part that's removed makes way for another, and the later ones stay" {
  var piece = Piece()
  expect piece.add(square(0.0, 10.0)) and piece.add(square(10.0, 10.0))
  expect piece.remove(0).shape.points[0].x == 0.0
  expect piece.add(square(-10.0, 20.0)) and not piece.add(square(10.0, 10.0))
}
