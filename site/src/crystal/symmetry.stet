// The 32 symmetries that a crystal can have, and the faces that each of them relates.
import ./miller { Miller }

pub table System | label: Str {
  cubic          | "Cubic"
  tetragonal     | "Tetragonal"
  hexagonal      | "Hexagonal"
  trigonal       | "Trigonal"
  orthorhombic   | "Orthorhombic"
  monoclinic     | "Monoclinic"
  triclinic      | "Triclinic"
}

// A turn or a reflection. Turns are about the upright axis, c, unless their name gives another.
pub type Move =
  | invert
  | half_a
  | half_b
  | half
  | half_ab
  | third
  | third_abc
  | quarter
  | quarter_inverted
  | mirror_b
  | mirror_c
  | mirror_ab

pub fn Move.apply(self, face: Miller) -> Miller {
  Miller { h, k, l } = face
  match self {
    :invert => Miller(-h, -k, -l)
    :half_a => Miller(h, -k, -l)
    :half_b => Miller(-h, k, -l)
    :half => Miller(-h, -k, l)
    :half_ab => Miller(k, h, -l)
    :third => Miller(k, -h - k, l)
    :third_abc => Miller(k, l, h)
    :quarter => Miller(-k, h, l)
    :quarter_inverted => Miller(k, -h, -l)
    :mirror_b => Miller(h, -k, l)
    :mirror_c => Miller(h, k, -l)
    :mirror_ab => Miller(-k, -h, l)
  }
}

// Each case is named by its Schoenflies symbol, and shown by its Hermann-Mauguin one. All of a
// symmetry's operations can be made by repeating its moves.
pub table Symmetry | system: System | symbol: Str | label: Str                 | moves: List<Move> {
  oh               | :cubic         | "m-3m"      | "Hexoctahedral"            | [:third_abc, :quarter, :invert]
  o                | :cubic         | "432"       | "Gyroidal"                 | [:third_abc, :quarter]
  td               | :cubic         | "-43m"      | "Hextetrahedral"           | [:third_abc, :quarter_inverted]
  th               | :cubic         | "m-3"       | "Diploidal"                | [:third_abc, :half, :invert]
  t                | :cubic         | "23"        | "Tetartoidal"              | [:third_abc, :half]
  d4h              | :tetragonal    | "4/mmm"     | "Ditetragonal dipyramidal" | [:quarter, :half_a, :invert]
  d4               | :tetragonal    | "422"       | "Trapezohedral"            | [:quarter, :half_a]
  c4v              | :tetragonal    | "4mm"       | "Ditetragonal pyramidal"   | [:quarter, :mirror_b]
  d2d              | :tetragonal    | "-42m"      | "Scalenohedral"            | [:quarter_inverted, :half_a]
  c4h              | :tetragonal    | "4/m"       | "Dipyramidal"              | [:quarter, :invert]
  s4               | :tetragonal    | "-4"        | "Disphenoidal"             | [:quarter_inverted]
  c4               | :tetragonal    | "4"         | "Pyramidal"                | [:quarter]
  d6h              | :hexagonal     | "6/mmm"     | "Dihexagonal dipyramidal"  | [:third, :half, :half_ab, :invert]
  d6               | :hexagonal     | "622"       | "Trapezohedral"            | [:third, :half, :half_ab]
  c6v              | :hexagonal     | "6mm"       | "Dihexagonal pyramidal"    | [:third, :half, :mirror_ab]
  d3h              | :hexagonal     | "-6m2"      | "Ditrigonal dipyramidal"   | [:third, :mirror_c, :mirror_ab]
  c6h              | :hexagonal     | "6/m"       | "Dipyramidal"              | [:third, :half, :invert]
  c3h              | :hexagonal     | "-6"        | "Trigonal dipyramidal"     | [:third, :mirror_c]
  c6               | :hexagonal     | "6"         | "Pyramidal"                | [:third, :half]
  d3d              | :trigonal      | "-3m"       | "Scalenohedral"            | [:third, :half_ab, :invert]
  d3               | :trigonal      | "32"        | "Trapezohedral"            | [:third, :half_ab]
  c3v              | :trigonal      | "3m"        | "Ditrigonal pyramidal"     | [:third, :mirror_ab]
  s6               | :trigonal      | "-3"        | "Rhombohedral"             | [:third, :invert]
  c3               | :trigonal      | "3"         | "Pyramidal"                | [:third]
  d2h              | :orthorhombic  | "mmm"       | "Dipyramidal"              | [:half, :half_a, :invert]
  d2               | :orthorhombic  | "222"       | "Disphenoidal"             | [:half, :half_a]
  c2v              | :orthorhombic  | "mm2"       | "Pyramidal"                | [:half, :mirror_b]
  c2h              | :monoclinic    | "2/m"       | "Prismatic"                | [:half_b, :invert]
  c2               | :monoclinic    | "2"         | "Sphenoidal"               | [:half_b]
  cs               | :monoclinic    | "m"         | "Domatic"                  | [:mirror_b]
  ci               | :triclinic     | "-1"        | "Pinacoidal"               | [:invert]
  c1               | :triclinic     | "1"         | "Pedial"                   | []
}

// Returns the face, and every other that the symmetry makes of it.
pub fn Symmetry.related(self, face: Miller) -> List<Miller> {
  claim result.has(face)
  claim every found in result {
    every move in @moves { result.has(move.apply(found)) }
  }

  var faces: List<Miller> = [face]
  var done = 0
  while done < faces.size {
    for move in @moves {
      image = move.apply(faces[done])
      if not faces.has(image) { faces.push(image) }
    }

    done += 1
  }

  faces
}
