// The lengths and angles of a crystal's cell, and the rules for those that someone gives.
import ./symmetry { System }

pub type Length = Decimal(4)
pub type Angle = Decimal(2)

// The limits on someone's own axes. `is_within_limits` states them again on purpose, so that a slip
// here fails the proof.
pub const least_length: Length = 0.1
pub const most_length: Length = 100
pub const most_ratio = 8
pub const least_angle: Angle = 45
pub const most_angle: Angle = 135

pub data Cell { a: Length, b: Length, c: Length, alpha: Angle, beta: Angle, gamma: Angle }

pub table Figure | label: Str | is_angle: Bool {
  a              | "a"        | false
  b              | "b"        | false
  c              | "c"        | false
  alpha          | "α"        | true
  beta           | "β"        | true
  gamma          | "γ"        | true
}

pub table free_figures(system: System) -> List<Figure> {
  :cubic                                 => []
  :tetragonal or :hexagonal or :trigonal => [:a, :c]
  :orthorhombic                          => [:a, :b, :c]
  :monoclinic                            => [:a, :b, :c, :beta]
  :triclinic                             => [:a, :b, :c, :alpha, :beta, :gamma]
}

// What γ is where it isn't free. Any other angle that isn't free is 90°, and such a b equals a.
table fixed_gamma(system: System) -> Angle {
  :hexagonal or :trigonal => 120
  else                    => 90
}

// The texts for the figures that a system leaves free, which `OwnCell.read` reads.
pub fn Cell.texts(self, system: System) -> List<Text> {
  all = [@a.text(), @b.text(), @c.text(), @alpha.text(), @beta.text(), @gamma.text()]
  free_figures(system).map(it => all[Int(it)].without_trailing_zeros())
}

pub fn radians(angle: Angle) -> F64 { F64(angle).to_radians() }

// Whether the volume is at least half of a × b × c.
fn Cell.is_roomy(self) -> Bool {
  (x, y, z) = (radians(@alpha).cos(), radians(@beta).cos(), radians(@gamma).cos())

  // Rounding mustn't refuse exactly half, as at 90°, 45° and 60°. Of the angles that do fall short,
  // the nearest miss by 4e-11.
  1.0 - x * x - y * y - z * z + 2.0 * x * y * z >= 0.25 - 1e-12
}

spec fn Cell.is_within_limits(self) -> Bool {
  (every length in [@a, @b, @c] { 0.1 <= length <= 100 })
    and (every one in [@a, @b, @c] {
      every other in [@a, @b, @c] { one.units <= 8 * other.units }
    })
    and (every angle in [@alpha, @beta, @gamma] { 45 <= angle <= 135 })
    and @is_roomy()
}

// Any other cell would stretch related faces into different shapes.
pub spec fn Cell.suits(self, system: System) -> Bool {
  match system {
    :cubic => @a == @b and @b == @c and @alpha == 90 and @beta == 90 and @gamma == 90
    :tetragonal => @a == @b and @alpha == 90 and @beta == 90 and @gamma == 90
    :hexagonal | :trigonal => @a == @b and @alpha == 90 and @beta == 90 and @gamma == 120
    :orthorhombic => @alpha == 90 and @beta == 90 and @gamma == 90
    :monoclinic => @alpha == 90 and @gamma == 90
    :triclinic => true
  }
}

pub type Refusal =
  | wrong_count
  | unreadable(Figure)
  | out_of_range(Figure)
  | too_long(longest: Figure, shortest: Figure)
  | too_flat

fn Cell.check(self) {
  claim succeeds == @is_within_limits()

  lengths = [(Figure.a, @a), (Figure.b, @b), (Figure.c, @c)]
  for (figure, length) in lengths {
    if length < least_length or length > most_length { fail Refusal.out_of_range(figure) }
  }

  for (figure, angle) in [(Figure.alpha, @alpha), (Figure.beta, @beta), (Figure.gamma, @gamma)] {
    if angle < least_angle or angle > most_angle { fail Refusal.out_of_range(figure) }
  }

  longest = lengths.max_by(it => it.1) else panic("there are three")
  shortest = lengths.min_by(it => it.1) else panic("there are three")
  if longest.1 > shortest.1 * most_ratio { fail Refusal.too_long(longest.0, shortest.0) }
  if not @is_roomy() { fail Refusal.too_flat }
}

// A cell that someone has given, and that meets the rules.
pub type OwnCell { pub readonly system: System, pub readonly cell: Cell }
  claim @system != :cubic and @cell.suits(@system) and @cell.is_within_limits()

// `typed` has a text for each of the system's free figures, in their order.
pub fn OwnCell.read(system: System, typed: [Text]) -> OwnCell {
  claim if succeeds { result.system == system }

  free = free_figures(system)
  if free.is_empty() or typed.size != free.size { fail Refusal.wrong_count }
  given = Map.of_pairs(List.filled_by(free.size, i => (free[i], typed[i])))
  a = read_figure<Length>(given, :a)
  cell = Cell {
    a,
    b: read_if_free<Length>(given, :b, a),
    c: read_figure<Length>(given, :c),
    alpha: read_if_free<Angle>(given, :alpha, 90),
    beta: read_if_free<Angle>(given, :beta, 90),
    gamma: read_if_free<Angle>(given, :gamma, fixed_gamma(system)),
  }

  cell.check()
  OwnCell { system, cell }
}

fn read_if_free<D: Decimal>(given: Map<Figure, Text>, figure: Figure, fixed: D) -> D {
  if given.has(figure) { read_figure<D>(given, figure) } else { fixed }
}

// Some phones' keypads have a comma in place of the point.
fn read_figure<D: Decimal>(given: Map<Figure, Text>, figure: Figure) -> D {
  D.read(given[figure].trim().replace(",", ".")) else fail Refusal.unreadable(figure)
}
