// Families of faces, and which of their planes show on the crystal.
import ./miller { Miller }
import ./outline { Outline, Plane }
import ./symmetry { Move, Symmetry }

pub type Layers = Int where 1 <= it <= 9999

// One face, which stands for all that the symmetry relates to it, and how far they have grown.
pub data Family { facing: Miller, layers: Layers }

// A plane, with the position of the family that it belongs to.
pub data Facet { plane: Plane, family: Int }

spec fn is_image(facet: Facet, move: Move, image: Facet) -> Bool {
  image.plane.facing == move.apply(facet.plane.facing) and image.plane.layers == facet.plane.layers
}

pub spec fn is_symmetric(facets: [Facet], symmetry: Symmetry) -> Bool {
  every facet in facets {
    every move in symmetry.moves {
      any image in facets { is_image(facet, move, image) }
    }
  }
}

fn Family.facets(self, symmetry: Symmetry, position: Int) -> List<Facet> {
  claim is_symmetric(result, symmetry)

  symmetry.related(@facing).map(facing => {
    Facet { plane: Plane { facing, layers: @layers }, family: position }
  })
}

// Returns the planes that are faces of the crystal. One plane of each family decides for them all.
pub fn showing(symmetry: Symmetry, families: [Family]) -> List<Facet> {
  // Faces that the symmetry relates appear and vanish together.
  claim is_symmetric(result, symmetry)

  planes = families.flat_map(it => it.facets(symmetry, 0)).map(facet => facet.plane)
  var facets = List<Facet>()
  for position, family in families {
    plane = Plane { facing: family.facing, layers: family.layers }

    // Two families become the same one when the symmetry is raised, and the first keeps the faces.
    is_repeat = facets.any(facet => facet.plane == plane)
    if not is_repeat and not Outline(plane, planes).is_empty() {
      facets.extend(family.facets(symmetry, position))
    }
  }

  facets
}
