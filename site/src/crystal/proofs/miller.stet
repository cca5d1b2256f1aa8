// Why dividing by the greatest common divisor leaves no common factor.
part of miller

spec fn divides(factor: Int, number: Int) -> Bool {
  if factor == 0 { number == 0 } else { factor > 0 and number % factor == 0 }
}

// A factor can be 2^63, which an Int is too small for.
spec fn is_gcd(divisor: Int, first: Int, second: Int) -> Bool {
  divides(divisor, first) and divides(divisor, second) and every factor: i128 {
    if divides(factor, first) and divides(factor, second) { divides(factor, divisor) }
  }
}

proof fn takes_a_step(divisor: Int, first: Int, second: Int) {
  require second != 0 and is_gcd(divisor, second, first % second)
  claim is_gcd(divisor, first, second)

  prove every factor: i128 {
    if divides(factor, first) and divides(factor, second) { divides(factor, first % second) }
  }
}

proof fn divides_product(divisor: Int, factor: Int, number: Int) {
  require divisor > 0
    and factor > 0
    and divides(divisor, number)
    and divides(factor, number / divisor)
  claim divides(divisor * factor, number)
  claim number == 0 or divisor * factor <= number.abs()
}

proof fn is_greatest(face: Miller, partial: Int, divisor: Int, factor: Int) {
  require divisor > 0 and is_gcd(partial, face.h, face.k) and is_gcd(divisor, partial, face.l)
  require divides(divisor, face.h) and divides(divisor, face.k)
  claim factor < 2
    or face.h / divisor % factor != 0
    or face.k / divisor % factor != 0
    or face.l / divisor % factor != 0

  if factor >= 2 and [face.h, face.k, face.l].all(it => it / divisor % factor == 0) {
    divides_product(divisor, factor, face.h)
    divides_product(divisor, factor, face.k)
    divides_product(divisor, factor, face.l)
  }
}
