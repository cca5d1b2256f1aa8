// Miller indices, which name the direction that a face looks in by three whole numbers.

part proofs/miller

pub data Miller { h: Int, k: Int, l: Int }

pub fn Miller.new(h: Int, k: Int, l: Int) -> Miller { Miller { h, k, l } }

pub fn Miller.opposite(self) -> Miller { Miller(-@h, -@k, -@l) }

pub fn Miller.dot(self, other: Miller) -> Int { @h * other.h + @k * other.k + @l * other.l }

pub fn Miller.cross(self, other: Miller) -> Miller {
  Miller(@k * other.l - @l * other.k, @l * other.h - @h * other.l, @h * other.k - @k * other.h)
}

// The indices have no common factor. That rules out 0 0 0, and gives each plane just one name.
pub spec fn Miller.is_in_lowest_terms(self) -> Bool {
  every factor: Int {
    factor < 2 or @h % factor != 0 or @k % factor != 0 or @l % factor != 0
  }
}

// Returns the same direction in lowest terms, or none for 0 0 0, which points nowhere.
pub fn Miller.reduced(self) -> Miller? {
  claim (result is none) == (@h == 0 and @k == 0 and @l == 0)
  claim if result is some(least) { least.is_in_lowest_terms() }

  partial = gcd(@h, @k)
  divisor = gcd(partial, @l)
  if divisor == 0 { return none }
  prove every factor: Int {
    factor < 2
      or @h / divisor % factor != 0
      or @k / divisor % factor != 0
      or @l / divisor % factor != 0
  } by {
    is_greatest(self, partial, divisor, factor)
  }

  Miller(@h / divisor, @k / divisor, @l / divisor)
}

pub fn gcd(first: Int, second: Int) -> Int {
  claim is_gcd(result, first, second)

  if second == 0 { return first.abs() }
  found = gcd(second, first % second)
  proof takes_a_step(found, first, second)
  found
}

expect Miller(4, -2, 0).reduced() == Miller(2, -1, 0)
expect Miller(0, 0, -3).reduced() == Miller(0, 0, -1)
expect Miller(0, 0, 0).reduced() is none
