// Families of faces, and which of their planes show on the crystal.
import ./miller { Miller }
import ./outline { Outline, Plane, has_face, touches }
import ./symmetry { Move, Symmetry, all_or_none }

pub type Layers = Int where 1 <= it <= 9999

// One face, which stands for all that the symmetry relates to it, and how far they have grown.
pub data Family { facing: Miller, layers: Layers }

fn Family.plane(self) -> Plane { Plane { facing: @facing, layers: @layers } }

// A plane, with the position of the family that it belongs to.
pub data Facet { plane: Plane, family: Int }

spec fn is_image(facet: Facet, move: Move, image: Facet) -> Bool {
  image.plane.facing == move.apply(facet.plane.facing) and image.plane.layers == facet.plane.layers
}

pub spec fn is_symmetric(facets: [Facet], symmetry: Symmetry) -> Bool {
  every facet in facets {
    every move in symmetry.moves {
      any image in facets { is_image(facet, move, image) }
    }
  }
}

// The plane is one that the symmetry makes of the family's own.
spec fn Family.has(self, plane: Plane, symmetry: Symmetry) -> Bool {
  plane.layers == @layers
    and symmetry.related(@facing) returns _
    and symmetry.related(@facing).has(plane.facing)
}

pub spec fn are_distinct(facets: [Facet]) -> Bool {
  every later in 0..facets.size {
    every earlier in 0..later { facets[earlier].plane != facets[later].plane }
  }
}

fn Family.facets(self, symmetry: Symmetry, position: Int) -> List<Facet> {
  claim is_symmetric(result, symmetry) and are_distinct(result)
  claim result[0].plane == @plane()
  claim every facet in result { facet.family == position and @has(facet.plane, symmetry) }
  claim result.map(it => it.plane.facing) == symmetry.related(@facing)

  symmetry.related(@facing).map(facing => {
    Facet { plane: Plane { facing, layers: @layers }, family: position }
  })
}

// Every plane of every family, whether or not it shows.
pub fn all_planes(symmetry: Symmetry, families: [Family]) -> List<Plane> {
  claim every plane in result {
    any family in families { family.has(plane, symmetry) }
  }

  claim every family in families {
    every facing in symmetry.related(family.facing) {
      result.has(Plane { facing, layers: family.layers })
    }
  }

  families.flat_map(it => it.facets(symmetry, 0)).map(facet => facet.plane)
}

// Each facet is from the family that it names, and that family reaches the crystal that all the
// planes leave. Any family that has a face on that crystal is there.
pub spec fn are_right(
  facets: [Facet],
  symmetry: Symmetry,
  families: [Family],
  planes: [Plane],
) -> Bool {
  (every facet in facets {
    0 <= facet.family < families.size
      and families[facet.family].has(facet.plane, symmetry)
      and touches(families[facet.family].plane(), planes)
  })
    and (every family in families {
      if has_face(family.plane(), planes) {
        any facet in facets { facet.plane == family.plane() }
      }
    })
}

// Returns the planes that are faces of the crystal. One plane of each family decides for them all.
pub fn showing(symmetry: Symmetry, families: [Family]) -> List<Facet> {
  // Faces that the symmetry relates appear and vanish together.
  claim is_symmetric(result, symmetry)
  claim are_right(result, symmetry, families, all_planes(symmetry, families))
  claim are_distinct(result)

  planes = all_planes(symmetry, families)
  var facets = List<Facet>()
  for position, family in families {
    invariant are_right(facets, symmetry, families[..position], planes)

    // A family's faces all go in at once.
    invariant every facet in facets {
      every facing in symmetry.related(families[facet.family].facing) {
        any other in facets { other.plane == Plane { facing, layers: facet.plane.layers } }
      }
    }

    plane = family.plane()

    // Two families become the same one when the symmetry is raised, and the first keeps the faces.
    is_repeat = facets.any(facet => facet.plane == plane)
    if not is_repeat and not Outline(plane, planes).is_empty() {
      prove every facet in facets { not family.has(facet.plane, symmetry) } by {
        shares_all(symmetry, families[facet.family], family, facet.plane)
      }

      facets.extend(family.facets(symmetry, position))
    }
  }

  facets
}

// Two families that have one plane in common are the same family.
proof fn shares_all(symmetry: Symmetry, first: Family, second: Family, plane: Plane) {
  claim if first.has(plane, symmetry) and second.has(plane, symmetry) {
    first.has(second.plane(), symmetry)
  }

  if first.has(plane, symmetry) and second.has(plane, symmetry) {
    (kept, faces) = (symmetry.related(first.facing), symmetry.related(second.facing))
    if faces.find(plane.facing) is some(at) { all_or_none(symmetry, faces, kept, at) }
  }
}
