// A solid's faces at the size of the paper model, each lying flat, and the tabs that can join them.
import vectors { vec2 }
import ../crystal/solid { Solid }
import ./lettering
import ./piece { Part }
import ./polygon { Polygon }
import ./tab { Tabs }

// The distance between the model's two farthest corners, in millimeters. At the largest, any one
// face still fits on a sheet with tabs all around it.
pub type ModelSize = Int where smallest_model <= it <= largest_model

pub const smallest_model = 30
pub const largest_model = 160

// Each face is seen from outside the crystal, so that the model isn't its mirror image.
// `tabs` goes by the solid's edges, and is settled before anything is laid out.
pub type Stencils { shapes: List<Polygon>, edges: List<List<Int>>, pub readonly tabs: List<Tabs> }

pub fn Stencils.new(model: Solid, size: ModelSize) -> Stencils {
  scale = F64(size) / model.diameter()
  shapes = List.filled_by(model.faces.size, face => {
    normal = model.faces[face].normal
    right = normal.unit_perpendicular() else panic("a face has a normal")
    up = normal.cross(right)
    Polygon(model.points(face).map(point => vec2(point.dot(right), point.dot(up)) * scale))
  })

  Stencils { shapes, edges: model.faces.map(face => face.edges), tabs: best_tabs(model, shapes) }
}

fn best_tabs(model: Solid, shapes: [Polygon]) -> List<Tabs> {
  // The tabs aren't numbered yet, so this allows for the widest number on every side.
  ems = List.filled_by(model.edges.size, i => lettering.width(i + 1)).max()
    else panic("a solid has edges")
  settings = shapes.map(it => lettering.on_face(it, List.filled(it.points.size, ems)))
  List.filled_by(model.edges.size, edge => {
    under = [model.edges[edge].right, model.edges[edge].left].map(mate => {
      side = model.faces[mate].edges.find(edge) else panic("the edge belongs to the face")
      tab.choices(shapes[mate], side, ems, settings[mate][side].size)
    })

    tab.best(under[0], under[1])
  })
}

pub fn Stencils.shape(self, face: Int) -> Polygon { @shapes[face] }

// Which of a face's sides is this edge of the solid.
pub fn Stencils.side(self, face: Int, edge: Int) -> Int {
  @edges[face].find(edge) else panic("the edge belongs to the face")
}

// The tabs that `face` can carry along `edge`, with the roomiest first.
pub fn Stencils.tabs_on(self, face: Int, edge: Int, model: Solid) -> [Polygon] {
  if face == model.edges[edge].left { @tabs[edge].on_left } else { @tabs[edge].on_right }
}

// Where `face` would lie if it were hinged to `neighbor` along `edge`.
pub fn Stencils.beside(self, neighbor: Part, edge: Int, face: Int) -> Polygon {
  @attach(neighbor, edge, @shapes[face], @side(face, edge))
}

// Moves a shape so that its `side` lies against `neighbor` along `edge`.
pub fn Stencils.attach(self, neighbor: Part, edge: Int, shape: Polygon, side: Int) -> Polygon {
  (end, start) = neighbor.shape.side(@side(neighbor.face, edge))
  (from, to) = shape.side(side)
  (before, after) = ((to - from).normalize_or_zero(), (end - start).normalize_or_zero())
  turn = vec2(before.dot(after), before.cross(after))
  Polygon(shape.points.map(point => start + (point - from).rotate(turn)))
}
