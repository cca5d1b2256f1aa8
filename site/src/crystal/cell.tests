const albite: List<Text> = ["8.144", "12.787", "7.16", "94.26", "116.6", "87.67"]

fn albite_with(figure: Figure, text: Str) -> OwnCell {
  var typed = copy albite
  typed[Int(figure)] = text
  OwnCell.read(:triclinic, typed)
}

fn with_angles(alpha: Str, beta: Str, gamma: Str) -> OwnCell {
  OwnCell.read(:triclinic, ["1", "1", "1", alpha, beta, gamma])
}

test "a system fills in the figures that it doesn't leave free" {
  for (system, typed, whole) in [
    (System.tetragonal, "2 3", "2 2 3 90 90 90"),
    (System.hexagonal, "2 3", "2 2 3 90 90 120"),
    (System.trigonal, "2 3", "2 2 3 90 90 120"),
    (System.orthorhombic, "2 3 4", "2 3 4 90 90 90"),
    (System.monoclinic, "2 3 4 100.5", "2 3 4 90 100.5 90"),
    (System.triclinic, "2 3 4.0001 80 100 95.01", "2 3 4.0001 80 100 95.01"),
  ] {
    made = OwnCell.read(system, typed.words().list().map(it => Text(it))).cell
    expect made.texts(system).join(" ") == typed and made.texts(:triclinic).join(" ") == whole
  }

  expect OwnCell.read(:cubic, []) fails Refusal.wrong_count
  expect OwnCell.read(:tetragonal, ["1", "1", "2"]) fails Refusal.wrong_count
}

test "a figure has to be a number, with no more decimals than it's allowed" {
  bad = each("", " ", "abc", "8.14401", "8.1.4", "8 1", "NaN", "inf", "1e999", "9".repeat(30))
  expect albite_with(:a, bad) fails Refusal.unreadable(:a)
  expect albite_with(:gamma, "87.671") fails Refusal.unreadable(:gamma)
  expect albite_with(:a, each(" 8.144 ", "8,144", "08.1440")).cell.texts(:triclinic) == albite
}

test "each limit can be reached, and not passed" {
  expect OwnCell.read(:tetragonal, ["0.1", "0.8"]).cell.c == 0.8
  expect OwnCell.read(:tetragonal, ["100", "12.5"]).cell.a == 100
  expect OwnCell.read(:tetragonal, [each("0.0999", "0", "-1"), "0.1"]) fails Refusal.out_of_range(
    :a
  )
  expect OwnCell.read(:tetragonal, ["100", "100.0001"]) fails Refusal.out_of_range(:c)
  expect OwnCell.read(:tetragonal, ["0.1", "0.8001"]) fails Refusal.too_long(:c, :a)
  expect OwnCell.read(:tetragonal, ["100", "12.4999"]) fails Refusal.too_long(:a, :c)
  expect albite_with(:b, "57.28").cell.b == 57.28
  expect albite_with(:b, "57.29") fails Refusal.too_long(:b, :c)
  expect with_angles("45", "90", "90").cell.alpha == 45
  expect with_angles("90", "135", "90").cell.beta == 135
  expect with_angles("90", "90", "44.99") fails Refusal.out_of_range(:gamma)
  expect albite_with(:beta, "135.01") fails Refusal.out_of_range(:beta)
}

test "a cell that's too flat is refused, even if it misses by the least that any can" {
  expect albite_with(:gamma, "130").cell.gamma == 130
  expect albite_with(:gamma, "135") fails Refusal.too_flat
  expect with_angles("120", "120", "120") fails Refusal.too_flat
  expect with_angles("135", "135", "135") fails Refusal.too_flat
  expect with_angles("45.38", "46.51", "52.23") fails Refusal.too_flat
}

// A search of every three angles, in higher precision, found just these.
test "a volume of exactly half is enough, with its angles in any order" {
  for angles in [
    [45, 45, 60], [45, 60, 90], [45, 90, 120], [45, 120, 135], [60, 60, 108], [60, 72, 120],
    [60, 90, 135], [60, 135, 135], [90, 120, 135], [108, 120, 120],
  ] {
    for (i, j, k) in [(0, 1, 2), (0, 2, 1), (1, 0, 2), (1, 2, 0), (2, 0, 1), (2, 1, 0)] {
      expect with_angles("{angles[i]}", "{angles[j]}", "{angles[k]}").system == :triclinic
    }
  }
}

type Hundredths = Int where 4500 <= it <= 13500

test "the volume agrees with the formula that goes by half the angles' sum" (
  alpha: Hundredths,
  beta: Hundredths,
  gamma: Hundredths,
) {
  half = F64(alpha + beta + gamma) / 2.0
  var squared = 4.0
  for angle in [Int(0), alpha, beta, gamma] {
    squared *= ((half - F64(angle)) / 100.0).to_radians().sin()
  }

  (x, y, z) = (Angle.units(alpha).text(), Angle.units(beta).text(), Angle.units(gamma).text())
  if squared > 0.25 - 1e-13 {
    expect with_angles(x, y, z).cell.gamma.units == gamma
  } else {
    expect with_angles(x, y, z) fails Refusal.too_flat
  }
}
