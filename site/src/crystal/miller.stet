// Miller indices, which name the direction that a face looks in by three whole numbers.

pub data Miller { h: Int, k: Int, l: Int }

pub fn Miller.new(h: Int, k: Int, l: Int) -> Miller { Miller { h, k, l } }

pub fn Miller.opposite(self) -> Miller { Miller(-@h, -@k, -@l) }

pub fn Miller.dot(self, other: Miller) -> Int { @h * other.h + @k * other.k + @l * other.l }

pub fn Miller.cross(self, other: Miller) -> Miller {
  Miller(@k * other.l - @l * other.k, @l * other.h - @h * other.l, @h * other.k - @k * other.h)
}

// Returns the same direction in lowest terms, or none for 0 0 0, which points nowhere.
pub fn Miller.reduced(self) -> Miller? {
  divisor = gcd(gcd(@h, @k), @l)
  if divisor == 0 { return none }
  Miller(@h / divisor, @k / divisor, @l / divisor)
}

pub fn gcd(first: Int, second: Int) -> Int {
  if second == 0 { first.abs() } else { gcd(second, first % second) }
}

expect Miller(4, -2, 0).reduced() == Miller(2, -1, 0)
expect Miller(0, 0, -3).reduced() == Miller(0, 0, -1)
expect Miller(0, 0, 0).reduced() is none
