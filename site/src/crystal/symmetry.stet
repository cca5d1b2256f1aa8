// The 32 symmetries that a crystal can have, and the faces that each of them relates.
import ./miller { Miller }

pub table System | label: Str {
  cubic          | "Cubic"
  tetragonal     | "Tetragonal"
  hexagonal      | "Hexagonal"
  trigonal       | "Trigonal"
  orthorhombic   | "Orthorhombic"
  monoclinic     | "Monoclinic"
  triclinic      | "Triclinic"
}

// A turn or a reflection. Turns are about the upright axis, c, unless their name gives another.
pub type Move =
  | invert
  | half_a
  | half_b
  | half
  | half_ab
  | third
  | third_abc
  | quarter
  | quarter_inverted
  | mirror_b
  | mirror_c
  | mirror_ab

pub fn Move.apply(self, face: Miller) -> Miller {
  Miller { h, k, l } = face
  match self {
    :invert => Miller(-h, -k, -l)
    :half_a => Miller(h, -k, -l)
    :half_b => Miller(-h, k, -l)
    :half => Miller(-h, -k, l)
    :half_ab => Miller(k, h, -l)
    :third => Miller(k, -h - k, l)
    :third_abc => Miller(k, l, h)
    :quarter => Miller(-k, h, l)
    :quarter_inverted => Miller(k, -h, -l)
    :mirror_b => Miller(h, -k, l)
    :mirror_c => Miller(h, k, -l)
    :mirror_ab => Miller(-k, -h, l)
  }
}

// Each case is named by its Schoenflies symbol, and shown by its Hermann-Mauguin one. All of a
// symmetry's operations can be made by repeating its moves.
pub table Symmetry | system: System | symbol: Str | label: Str                 | moves: List<Move> {
  oh               | :cubic         | "m-3m"      | "Hexoctahedral"            | [:third_abc, :quarter, :invert]
  o                | :cubic         | "432"       | "Gyroidal"                 | [:third_abc, :quarter]
  td               | :cubic         | "-43m"      | "Hextetrahedral"           | [:third_abc, :quarter_inverted]
  th               | :cubic         | "m-3"       | "Diploidal"                | [:third_abc, :half, :invert]
  t                | :cubic         | "23"        | "Tetartoidal"              | [:third_abc, :half]
  d4h              | :tetragonal    | "4/mmm"     | "Ditetragonal dipyramidal" | [:quarter, :half_a, :invert]
  d4               | :tetragonal    | "422"       | "Trapezohedral"            | [:quarter, :half_a]
  c4v              | :tetragonal    | "4mm"       | "Ditetragonal pyramidal"   | [:quarter, :mirror_b]
  d2d              | :tetragonal    | "-42m"      | "Scalenohedral"            | [:quarter_inverted, :half_a]
  c4h              | :tetragonal    | "4/m"       | "Dipyramidal"              | [:quarter, :invert]
  s4               | :tetragonal    | "-4"        | "Disphenoidal"             | [:quarter_inverted]
  c4               | :tetragonal    | "4"         | "Pyramidal"                | [:quarter]
  d6h              | :hexagonal     | "6/mmm"     | "Dihexagonal dipyramidal"  | [:third, :half, :half_ab, :invert]
  d6               | :hexagonal     | "622"       | "Trapezohedral"            | [:third, :half, :half_ab]
  c6v              | :hexagonal     | "6mm"       | "Dihexagonal pyramidal"    | [:third, :half, :mirror_ab]
  d3h              | :hexagonal     | "-6m2"      | "Ditrigonal dipyramidal"   | [:third, :mirror_c, :mirror_ab]
  c6h              | :hexagonal     | "6/m"       | "Dipyramidal"              | [:third, :half, :invert]
  c3h              | :hexagonal     | "-6"        | "Trigonal dipyramidal"     | [:third, :mirror_c]
  c6               | :hexagonal     | "6"         | "Pyramidal"                | [:third, :half]
  d3d              | :trigonal      | "-3m"       | "Scalenohedral"            | [:third, :half_ab, :invert]
  d3               | :trigonal      | "32"        | "Trapezohedral"            | [:third, :half_ab]
  c3v              | :trigonal      | "3m"        | "Ditrigonal pyramidal"     | [:third, :mirror_ab]
  s6               | :trigonal      | "-3"        | "Rhombohedral"             | [:third, :invert]
  c3               | :trigonal      | "3"         | "Pyramidal"                | [:third]
  d2h              | :orthorhombic  | "mmm"       | "Dipyramidal"              | [:half, :half_a, :invert]
  d2               | :orthorhombic  | "222"       | "Disphenoidal"             | [:half, :half_a]
  c2v              | :orthorhombic  | "mm2"       | "Pyramidal"                | [:half, :mirror_b]
  c2h              | :monoclinic    | "2/m"       | "Prismatic"                | [:half_b, :invert]
  c2               | :monoclinic    | "2"         | "Sphenoidal"               | [:half_b]
  cs               | :monoclinic    | "m"         | "Domatic"                  | [:mirror_b]
  ci               | :triclinic     | "-1"        | "Pinacoidal"               | [:invert]
  c1               | :triclinic     | "1"         | "Pedial"                   | []
}

spec fn Move.takes(self, face: Miller, to: Miller) -> Bool {
  @apply(face) returns _ and @apply(face) == to
}

// None of the symmetry's moves leads out of these faces.
pub spec fn Symmetry.keeps(self, faces: [Miller]) -> Bool {
  every face in faces {
    every move in @moves { move.apply(face) returns _ and faces.has(move.apply(face)) }
  }
}

// Each face after the first is what one of the symmetry's moves makes of an earlier one.
pub spec fn Symmetry.leads_to(self, faces: [Miller]) -> Bool {
  every later in 1..faces.size {
    any earlier in 0..later {
      any move in @moves { move.takes(faces[earlier], faces[later]) }
    }
  }
}

// What a face's spacing depends on, whichever of the system's axes the crystal has.
spec fn measures(system: System, face: Miller) -> [Int] {
  Miller { h, k, l } = face
  match system {
    :cubic => [h * h + k * k + l * l]
    :tetragonal => [h * h + k * k, l * l]
    :hexagonal | :trigonal => [h * h + h * k + k * k, l * l]
    :orthorhombic => [h * h, k * k, l * l]
    :monoclinic => [h * h, k * k, l * l, h * l]
    :triclinic => [h * h, k * k, l * l, h * l, h * k, k * l]
  }
}

// Returns the face, and every other that the symmetry makes of it, once each.
pub fn Symmetry.related(self, face: Miller) -> List<Miller> {
  // The next claim implies this one, but without it the proof of `family.showing` takes a long and
  // unsteady search.
  claim result.has(face)
  claim result[0] == face and @leads_to(result) and @keeps(result)
  claim every later in 0..result.size {
    every earlier in 0..later { result[earlier] != result[later] }
  }

  // At the same number of layers, related faces are equally far from the center.
  claim every found in result { measures(@system, found) == measures(@system, face) }

  var faces: List<Miller> = [face]
  var done = 0
  while done < faces.size {
    for move in @moves {
      image = move.apply(faces[done])
      proof keeps_measures(self, move, faces[done], image)
      if not faces.has(image) { faces.push(image) }
    }

    done += 1
  }

  faces
}

proof fn keeps_measures(group: Symmetry, move: Move, face: Miller, image: Miller) {
  require group.moves.has(move) and image == move.apply(face)
  claim measures(group.system, image) == measures(group.system, face) by { cases move }
}

// Repeating a move comes back to where it started, so none leads into such faces either.
proof fn none_leads_in(group: Symmetry, kept: [Miller], move: Move, face: Miller, image: Miller) {
  require group.keeps(kept)
    and group.moves.has(move)
    and move.takes(face, image)
    and kept.has(image)
  claim kept.has(face)

  prove move.apply(image) returns _

  second = move.apply(image)
  prove kept.has(second) and move.apply(second) returns _

  // No move takes more than four turns to come back.
  prove move.apply(second) == face or move.apply(move.apply(second)) == face by { cases move }
}

// Faces that the symmetry keeps include either all of a family or none of it.
pub proof fn all_or_none(group: Symmetry, family: [Miller], kept: [Miller], at: Int) {
  require group.leads_to(family) and group.keeps(kept) and 0 <= at < family.size
  claim kept.has(family[at]) == kept.has(family[0])
  decreases at

  prove every earlier in 0..at { kept.has(family[earlier]) == kept.has(family[0]) } by {
    all_or_none(group, family, kept, earlier)
  }

  prove every earlier in 0..at {
    every move in group.moves {
      if move.takes(family[earlier], family[at]) {
        kept.has(family[at]) == kept.has(family[earlier])
      }
    }
  } by {
    if kept.has(family[at]) {
      none_leads_in(group, kept, move, family[earlier], family[at])
    }
  }
}
