import ../crystal/family { Family }
import ../crystal/miller { Miller }
import ../crystal/samples { cut_cube, sample, typed_axes }
import ../crystal/symmetry { Symmetry }
import ./gauges { shared_area }
import ./stencil { ModelSize }

fn parts_of(pieces: [Piece]) -> List<Part> { pieces.flat_map(it => it.parts) }

test "a small cube is one piece with seven tabs, and a large one splits" {
  cube = cut_cube(180)
  small = unfold(cube, Stencils(cube, 60), 0, :longest)
  expect small.size == 1 and parts_of(small).count(it => it.is_tab()) == 7

  // Its sides are 92 mm, so a sheet holds three faces at most, and fewer once they have tabs.
  large = unfold(cube, Stencils(cube, 160), 0, :longest)
  expect large.size == 3 and parts_of(large).count(it => it.is_tab()) == 9
}

fn expect_attached(part: Part, earlier: [Part], model: Solid, stencils: Stencils) {
  (edge, holder, side) = match part.role {
    :root => return
    :hinged(edge) => (edge, model.edges[edge].across(part.face), stencils.side(part.face, edge))
    :tab(edge) => (edge, part.face, 0)
  }

  neighbor = earlier.first_where(it => it.shows(holder)) else panic("it hangs from nothing")
  (from, to) = neighbor.shape.side(stencils.side(holder, edge))
  (start, end) = part.shape.side(side)
  expect (start - to).length() < 1e-4 and (end - from).length() < 1e-4
}

fn expect_true_shape(part: Part, model: Solid, scale: F64) {
  (real, flat) = (model.points(part.face), part.shape.points)
  expect part.shape.area() > 0.0
  for i in 0..real.size {
    for j in 0..i {
      expect (flat[i] - flat[j]).length().is_near((real[i] - real[j]).length() * scale, 1e-6)
    }
  }
}

fn expect_within_mate(part: Part, edge: Int, earlier: [Part], model: Solid, stencils: Stencils) {
  holder = earlier.first_where(it => it.shows(part.face)) else panic("it hangs from nothing")
  mate = stencils.beside(holder, edge, model.edges[edge].across(part.face))
  expect part.shape.points.all(it => mate.holds(it))
}

test "any net has true faces and tabs that fit under them, hangs together and never overlaps" (
  group: Symmetry,
  seed: u32,
  size: ModelSize,
  order: Order,
) {
  model = sample(group, seed, 8).cut() else return
  stencils = Stencils(model, size)
  scale = F64(size) / model.diameter()
  pieces = unfold(model, stencils, Int(seed) % model.faces.size, order)
  for each_piece in pieces {
    for i, part in each_piece.parts {
      expect (part.role == :root) == (i == 0)
      expect_attached(part, each_piece.parts[..i], model, stencils)
      if not part.is_tab() { expect_true_shape(part, model, scale) }
      if part.role is :tab(edge) {
        expect_within_mate(part, edge, each_piece.parts[..i], model, stencils)
      }

      for other in each_piece.parts[..i] { expect shared_area(part.shape, other.shape) < 0.05 }
    }
  }

  tabs = parts_of(pieces).filter(it => it.is_tab())
  expect tabs.size == model.corners.size + pieces.size - 2
  expect tabs.all(it => it.shape.area() > 0.0)
}

// The depth of each cut edge's tab, as far as 3 mm. Edges that are too short for a digit are left
// out.
fn depths(pieces: [Piece]) -> Map<Int, F64> {
  var found = Map<Int, F64>()
  for part in parts_of(pieces) {
    if part.role is :tab(edge) and part.shape.length(0) > 1.501 {
      found[edge] = min(tab.depth(part.shape.points), 3.0)
    }
  }

  found
}

test "how far a tab falls short doesn't depend on how the net is laid out" (
  group: Symmetry,
  seed: u32,
  size: ModelSize,
) {
  expect_same_depths(sample(group, seed, 6).cut() else return, size)
}

test "a tab's depth doesn't depend on the layout, even where a shallower one has a larger number" {
  families = [(-2, -1, 1, 3), (0, 1, 2, 4), (-1, 0, 2, 4), (-1, 2, -2, 4), (-1, -1, -2, 4)].map(
    it => { Family { facing: Miller(it.0, it.1, it.2), layers: it.3 } }
  )

  axes = typed_axes(:hexagonal, "15.3576 55.2896")
  expect_same_depths(solid.cut(:d6, axes, families) else panic("it's closed"), 30)
}

fn expect_same_depths(model: Solid, size: ModelSize) {
  stencils = Stencils(model, size)
  one_way = depths(unfold(model, stencils, 0, :longest))
  for edge, depth in depths(unfold(model, stencils, model.faces.size - 1, :nearest)) {
    if one_way.get(edge) is some(other) { expect depth.is_near(other, 0.01) }
  }
}
