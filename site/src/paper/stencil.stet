// A solid's faces at the size of the paper model, each lying flat.
import vectors { vec2 }
import ../crystal/solid { Solid }
import ./piece { Part }
import ./polygon { Polygon }

// The distance between the model's two farthest corners, in millimeters. At the largest, any one
// face still fits on a sheet with tabs all around it.
pub type ModelSize = Int where 30 <= it <= 160

// Each face is seen from outside the crystal, so that the model isn't its mirror image.
pub type Stencils { shapes: List<Polygon>, edges: List<List<Int>> }

pub fn Stencils.new(model: Solid, size: ModelSize) -> Stencils {
  scale = F64(size) / model.diameter()
  shapes = List.filled_by(model.faces.size, face => {
    normal = model.faces[face].normal
    right = normal.unit_perpendicular() else panic("a face has a normal")
    up = normal.cross(right)
    Polygon(model.points(face).map(point => vec2(point.dot(right), point.dot(up)) * scale))
  })

  Stencils { shapes, edges: model.faces.map(face => face.edges) }
}

pub fn Stencils.shape(self, face: Int) -> Polygon { @shapes[face] }

// Which of a face's sides is this edge of the solid.
pub fn Stencils.side(self, face: Int, edge: Int) -> Int {
  @edges[face].find(edge) else panic("the edge belongs to the face")
}

// Where `face` would lie if it were hinged to `neighbor` along `edge`.
pub fn Stencils.beside(self, neighbor: Part, edge: Int, face: Int) -> Polygon {
  (end, start) = neighbor.shape.side(@side(neighbor.face, edge))
  (from, to) = @shapes[face].side(@side(face, edge))
  (before, after) = ((to - from).normalize_or_zero(), (end - start).normalize_or_zero())
  turn = vec2(before.dot(after), before.cross(after))
  Polygon(@shapes[face].points.map(point => start + (point - from).rotate(turn)))
}
