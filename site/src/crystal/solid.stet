// The crystal as corners, edges and faces.
import vectors { vec3 }
import ./family { Facet, Family }
import ./lattice { Lattice, V3 }
import ./outline { Outline, Point }
import ./symmetry { Symmetry }

// Seen from outside, the corners go counterclockwise, and edges[i] leaves from corners[i].
pub data Face { facet: Facet, normal: V3, corners: List<Int>, edges: List<Int> }

// An edge runs between two corners, and has a face on each side.
pub data Edge { from: Int, to: Int, left: Int, right: Int }

pub fn Edge.across(self, face: Int) -> Int {
  if face == @left { @right } else { @left }
}

pub fn Edge.borders(self, face: Int) -> Bool { face == @left or face == @right }

// Whether each edge is one side of each of its two faces, and the faces have no other sides.
fn is_joined_up(edges: [Edge], faces: [Face]) -> Bool {
  claim result == is_closed_surface(edges, faces)

  for index, edge in edges {
    if not (0 <= edge.left < edge.right < faces.size) { return false }
    if faces[edge.left].edges.count(it => it == index) != 1 { return false }
    if faces[edge.right].edges.count(it => it == index) != 1 { return false }
  }

  for index, face in faces {
    if not face.edges.all(it => 0 <= it < edges.size and edges[it].borders(index)) { return false }
  }

  true
}

pub spec fn is_closed_surface(edges: [Edge], faces: [Face]) -> Bool {
  (every index, edge in edges {
    0 <= edge.left < edge.right < faces.size
      and faces[edge.left].edges.count(it => it == index) == 1
      and faces[edge.right].edges.count(it => it == index) == 1
  })
    and (every index, face in faces {
      every side in face.edges { 0 <= side < edges.size and edges[side].borders(index) }
    })
}

pub type Solid {
  pub readonly corners: List<V3>,
  pub readonly edges: List<Edge>,
  pub readonly faces: List<Face>,
}
  claim @corners.size - @edges.size + @faces.size == 2
  claim is_closed_surface(@edges, @faces)

// Cuts the solid from the families' planes, in units of a cell. Returns none if they leave it open
// on some side, as a prism with no ends does.
pub fn cut(symmetry: Symmetry, axes: Lattice, families: [Family]) -> Solid? {
  claim if result is some(solid) {
    family.is_symmetric(solid.faces.map(it => it.facet), symmetry)
  }

  // A face looks the way that its indices and the axes say, however far it has grown.
  claim if result is some(solid) {
    every face in solid.faces { identical(face.normal, axes.normal(face.facet.plane.facing)) }
  }

  spec shown = family.showing(symmetry, families)
  claim if result is some(solid) { solid.faces.map(it => it.facet) == shown }
  claim if result is none {
    shown.is_empty() or outline.runs_on(shown.map(it => it.plane))
  }

  facets = family.showing(symmetry, families)
  planes = facets.map(facet => facet.plane)
  if planes.is_empty() { return none }

  var mesh = Mesh {}
  for i, facet in facets {
    invariant mesh.faces.map(it => it.facet) == facets[..i]
    invariant every face in mesh.faces {
      identical(face.normal, axes.normal(face.facet.plane.facing))
    }

    found = Outline(facet.plane, planes)
    if found.is_endless() { return none }
    mesh.add(facet, axes.normal(facet.plane.facing), found.corners())
  }

  mesh.finish(axes)
}

pub fn Solid.points(self, face: Int) -> List<V3> { @faces[face].corners.map(i => @corners[i]) }

pub fn Solid.area(self, face: Int) -> F64 {
  points = @points(face)
  var doubled = 0.0
  for i, point in points {
    doubled += point.cross(points[(i + 1) % points.size]).dot(@faces[face].normal)
  }

  doubled / 2.0
}

// The distance between the two corners that are farthest apart.
pub fn Solid.diameter(self) -> F64 {
  var squared = 0.0
  for i, corner in @corners {
    for other in @corners[..i] { squared = max(squared, (corner - other).length_squared()) }
  }

  squared.sqrt()
}

pub fn Solid.shortest_edge(self) -> F64 {
  var shortest = F64.infinity()
  for edge in @edges {
    shortest = min(shortest, (@corners[edge.to] - @corners[edge.from]).length())
  }

  shortest
}

// Faces that are being joined up, by the corners and edges that they share.
type Mesh {
  corners: Map<Point, Int> = Map(),
  edges: Map<(Int, Int), Edge> = Map(),
  faces: List<Face> = [],
}

fn Mesh.add(edit self, facet: Facet, normal: V3, points: [Point]) {
  corners = points.map(point => @corners.position_or_insert(point, 0))
  face = @faces.size
  var edges = List<Int>()
  for i, from in corners {
    to = corners[(i + 1) % corners.size]
    edge = Edge { from, to, left: face, right: face }
    position = @edges.position_or_insert((min(from, to), max(from, to)), edge)
    @edges.value_at(position).right = face
    edges.push(position)
  }

  @faces.push(Face { facet, normal, corners, edges })
}

fn Mesh.finish(take self, axes: Lattice) -> Solid {
  to_space = axes.basis()
  corners =
    @corners.keys().map(it => to_space.apply(vec3(F64(it.x), F64(it.y), F64(it.z)) / F64(it.w)))
  edges = @edges.values()

  // Exact outlines always join up, so only a bug could fail either of these.
  if corners.size - edges.size + @faces.size != 2 { panic("the solid breaks Euler's rule") }
  if not is_joined_up(edges, @faces) { panic("the solid has a loose edge") }
  Solid { corners, edges, faces: @faces }
}
