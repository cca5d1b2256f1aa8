// Why trimming an outline keeps it convex, and never loses a face.
part of outline

// Seen from outside `plane`, this is positive if a side along `b` turns left from one along `a`.
spec fn turn(plane: Plane, a: Plane, b: Plane) -> Int {
  (n, p, q) = (plane.facing, a.facing, b.facing)
  n.h * (p.k * q.l - p.l * q.k) + n.k * (p.l * q.h - p.h * q.l) + n.l * (p.h * q.k - p.k * q.h)
}

// This is positive if going from one point to the other climbs toward the plane.
spec fn rise(plane: Plane, from: Point, to: Point) -> Int {
  from.w * level(plane, to) - to.w * level(plane, from)
}

spec fn is_wall(plane: Plane) -> Bool {
  Miller { h, k, l } = plane.facing
  plane.layers == far and h.abs() + k.abs() + l.abs() == 1
}

spec fn is_within(sides: [Side], plane: Plane) -> Bool {
  every side in sides { level(plane, side.start) <= 0 }
}

spec fn lies_on(side: Side, plane: Plane) -> Bool {
  side.start.w > 0 and level(plane, side.start) == 0 and level(side.along, side.start) == 0
}

// The side starts where one along `before` ends, and turns left from it.
spec fn follows(side: Side, before: Plane, plane: Plane) -> Bool {
  level(before, side.start) == 0 and turn(plane, before, side.along) > 0
}

// The sides lead on from one along `first`, and end with one along `last`.
spec fn is_chain(sides: [Side], plane: Plane, first: Plane, last: Plane) -> Bool {
  if sides.is_empty() { return first == last }
  follows(sides[0], first, plane)
    and sides[sides.size - 1].along == last
    and every i in 1..sides.size { follows(sides[i], sides[i - 1].along, plane) }
}

spec fn is_convex(sides: [Side], plane: Plane) -> Bool {
  if sides.is_empty() { return true }
  last = sides[sides.size - 1].along
  is_chain(sides, plane, last, last)
    and every side in sides { lies_on(side, plane) and is_within(sides, side.along) }
}

spec fn previous(sides: [Side], corner: Int) -> Plane {
  require 0 <= corner <= sides.size and sides.size > 0

  sides[if corner == 0 { sides.size - 1 } else { corner - 1 }].along
}

// What the trimmed outline is running along when it gets as far as this corner.
spec fn arrival(sides: [Side], knife: Plane, corner: Int) -> Plane {
  require 0 <= corner <= sides.size and sides.size > 0

  is_inside = level(knife, sides[if corner == sides.size { 0 } else { corner }].start) < 0
  if is_inside { previous(sides, corner) } else { knife }
}

// Any plane that cuts off none of the corners leaves this point too.
spec fn is_among(point: Point, sides: [Side]) -> Bool {
  every other: Plane {
    if is_within(sides, other) { level(other, point) <= 0 }
  }
}

spec fn is_kept(side: Side, sides: [Side], plane: Plane, knife: Plane) -> Bool {
  lies_on(side, plane)
    and level(knife, side.start) <= 0
    and is_among(side.start, sides)
    and (side.along == knife or any before in sides { before.along == side.along })
}

proof fn is_small_product(layers: Int, a: Int, b: Int, c: Int, d: Int) {
  require 1 <= layers <= 9999
    and a.abs() <= 18
    and b.abs() <= 18
    and c.abs() <= 18
    and d.abs() <= 18
  claim (layers * (a * b - c * d)).abs() <= 9999 * 648
}

// Each coordinate of a corner is the sum of three of these.
proof fn is_small_term(a: Plane, b: Plane, c: Plane) {
  spec (p, q) = (b.facing, c.facing)
  claim if is_real(a) and is_real(b) and is_real(c) {
    (a.layers * (p.k * q.l - p.l * q.k)).abs() <= 9999 * 648
      and (a.layers * (p.l * q.h - p.h * q.l)).abs() <= 9999 * 648
      and (a.layers * (p.h * q.k - p.k * q.h)).abs() <= 9999 * 648
  }

  if is_real(a) and is_real(b) and is_real(c) {
    is_small_product(a.layers, p.k, q.l, p.l, q.k)
    is_small_product(a.layers, p.l, q.h, p.h, q.l)
    is_small_product(a.layers, p.h, q.k, p.k, q.h)
  }
}

proof fn is_inside_walls(wall: Plane, point: Point) {
  claim if is_wall(wall) and is_near(point) { level(wall, point) < 0 }
}

spec fn are_opposite(a: Plane, b: Plane) -> Bool {
  a.facing.h == -b.facing.h
    and a.facing.k == -b.facing.k
    and a.facing.l == -b.facing.l
    and a.layers == far
    and b.layers == far
}

proof fn is_parallelogram(sides: [Side], plane: Plane) {
  require sides.size == 4
  require every i in 0..4 {
    lies_on(sides[i], plane) and follows(sides[i], previous(sides, i), plane)
  }

  require are_opposite(sides[0].along, sides[2].along)
    and are_opposite(sides[1].along, sides[3].along)
  claim is_convex(sides, plane)

  prove every i in 0..4 {
    every j in 0..4 { level(sides[j].along, sides[i].start) <= 0 }
  } by {
    // A corner on one wall is inside the opposite one.
    is_across(sides[0].along, sides[2].along, sides[i].start)
    is_across(sides[1].along, sides[3].along, sides[i].start)
  }
}

proof fn is_across(a: Plane, b: Plane, point: Point) {
  require are_opposite(a, b)
  claim level(a, point) + level(b, point) == -2 * far * point.w
}

// Cramer's rule again: within a plane, the rise toward two others settles that toward any third.
proof fn rises(plane: Plane, a: Plane, b: Plane, other: Plane, from: Point, to: Point) {
  require level(plane, from) == 0 and level(plane, to) == 0
  claim turn(plane, a, b) * rise(other, from, to)
    == turn(plane, other, b) * rise(a, from, to) + turn(plane, a, other) * rise(b, from, to)
}

// The same for two points on one side.
proof fn rises_along(plane: Plane, side: Plane, a: Plane, b: Plane, from: Point, to: Point) {
  require level(plane, from) == 0 and level(plane, to) == 0
  require level(side, from) == 0 and level(side, to) == 0
  claim turn(plane, side, a) * rise(b, from, to) == turn(plane, side, b) * rise(a, from, to)

  rises(plane, side, a, b, from, to)
}

// Where the knife crosses a side, the outline turns left, at a point between that side's ends.
proof fn crosses(sides: [Side], plane: Plane, knife: Plane, i: Int, cut: Point) {
  require is_convex(sides, plane) and 0 <= i < sides.size
  require (level(knife, sides[i].start) < 0)
    != (level(knife, sides[(i + 1) % sides.size].start) < 0)
  require level(plane, cut) == 0 and level(sides[i].along, cut) == 0 and level(knife, cut) == 0
  require cut.w >= 0 and (cut.w == 0) == (turn(plane, sides[i].along, knife) == 0)
  claim if level(knife, sides[i].start) < 0 {
    turn(plane, sides[i].along, knife) > 0
  } else {
    turn(plane, knife, sides[i].along) > 0
  }

  claim cut.w > 0 and is_among(cut, sides)

  (from, to, along) = (sides[i].start, sides[(i + 1) % sides.size].start, sides[i].along)
  prove is_within(sides, previous(sides, i)) and follows(sides[i], previous(sides, i), plane)
  turns_left(plane, previous(sides, i), along, knife, from, to)
  prove every other: Plane {
    if is_within(sides, other) { level(other, cut) <= 0 }
  } by {
    if level(knife, from) < 0 {
      is_between(plane, along, knife, other, from, to, cut)
    } else {
      is_between(plane, along, knife, other, to, from, cut)
    }
  }
}

proof fn turns_left(
  plane: Plane,
  before: Plane,
  along: Plane,
  knife: Plane,
  from: Point,
  to: Point,
) {
  require from.w > 0 and to.w > 0 and level(plane, from) == 0 and level(plane, to) == 0
  require level(along, from) == 0 and level(along, to) == 0
  require level(before, from) == 0 and level(before, to) <= 0 and turn(plane, before, along) > 0
  claim if level(knife, from) < 0 <= level(knife, to) { turn(plane, along, knife) > 0 }
  claim if level(knife, to) < 0 <= level(knife, from) {
    turn(plane, along, knife) < 0 < turn(plane, knife, along)
  }

  rises_along(plane, along, before, knife, from, to)
  swaps(plane, along, before)
  sign_of_rise(before, to, from)
  sign_of_rise(knife, from, to)
  sign_of_rise(knife, to, from)
}

proof fn swaps(plane: Plane, a: Plane, b: Plane) { claim turn(plane, a, b) == -turn(plane, b, a) }

proof fn signs(a: Int, b: Int) {
  claim (a * b > 0) == ((a > 0 and b > 0) or (a < 0 and b < 0))
  claim (a * b == 0) == (a == 0 or b == 0)
}

proof fn sign_of_rise(plane: Plane, from: Point, to: Point) {
  require from.w > 0 and to.w > 0
  claim rise(plane, to, from) == -rise(plane, from, to)
  claim if level(plane, from) <= 0 <= level(plane, to) {
    rise(plane, from, to) >= 0
      and (rise(plane, from, to) == 0) == (level(plane, from) == level(plane, to))
  }
}

proof fn is_between(
  plane: Plane,
  along: Plane,
  knife: Plane,
  other: Plane,
  inner: Point,
  outer: Point,
  cut: Point,
) {
  require inner.w > 0 and outer.w > 0 and cut.w > 0 and turn(plane, along, knife) != 0
  require level(plane, inner) == 0 and level(plane, outer) == 0 and level(plane, cut) == 0
  require level(along, inner) == 0 and level(along, outer) == 0 and level(along, cut) == 0
  require level(knife, inner) < 0 <= level(knife, outer) and level(knife, cut) == 0
  require level(other, inner) <= 0 and level(other, outer) <= 0
  claim level(other, cut) <= 0

  // If the cut were outside, the side would climb to it from both ends.
  rises_along(plane, along, knife, other, inner, cut)
  rises_along(plane, along, knife, other, outer, cut)
  sign_of_rise(other, inner, cut)
  sign_of_rise(other, outer, cut)
  sign_of_rise(knife, inner, cut)
  sign_of_rise(knife, cut, outer)
  signs(turn(plane, along, knife), rise(other, outer, cut))
  signs(turn(plane, along, other), rise(knife, inner, cut))
}

// If the knife leaves a point that's within all the sides, it leaves one of the corners.
proof fn keeps_a_corner(sides: [Side], plane: Plane, knife: Plane, point: Point) {
  require is_convex(sides, plane) and sides.size > 0
  require point.w > 0 and level(plane, point) == 0 and level(knife, point) < 0
  require every side in sides { level(side.along, point) <= 0 }
  claim any side in sides { level(knife, side.start) < 0 }

  has_lowest_corner(sides, plane, knife)
  prove every i in 0..sides.size {
    if is_lowest(sides, plane, knife, i) { level(knife, sides[i].start) < 0 }
  } by {
    is_below(plane, previous(sides, i), sides[i], knife, point)
  }
}

// The outline goes down to this corner and up from it, as measured toward the knife.
spec fn is_lowest(sides: [Side], plane: Plane, knife: Plane, corner: Int) -> Bool {
  require 0 <= corner < sides.size

  turn(plane, previous(sides, corner), knife) <= 0 <= turn(plane, sides[corner].along, knife)
}

proof fn is_below(plane: Plane, before: Plane, side: Side, knife: Plane, point: Point) {
  require lies_on(side, plane) and follows(side, before, plane)
  require turn(plane, before, knife) <= 0 <= turn(plane, side.along, knife)
  require point.w > 0 and level(plane, point) == 0 and level(knife, point) < 0
  require level(before, point) <= 0 and level(side.along, point) <= 0
  claim level(knife, side.start) < 0

  rises(plane, before, side.along, knife, point, side.start)
  swaps(plane, side.along, knife)
  sign_of_rise(knife, point, side.start)
  sign_of_rise(before, point, side.start)
  sign_of_rise(side.along, point, side.start)
}

// Otherwise every side would go up, or every side down, and the outline could never close.
proof fn has_lowest_corner(sides: [Side], plane: Plane, knife: Plane) {
  require is_convex(sides, plane) and sides.size > 0
  claim any i in 0..sides.size { is_lowest(sides, plane, knife, i) }

  if every i in 0..sides.size { not is_lowest(sides, plane, knife, i) } {
    last = sides.size - 1
    prove not is_lowest(sides, plane, knife, 0)
    prove every i in 0..sides.size {
      if turn(plane, sides[i].along, knife) <= 0 { turn(plane, sides[last].along, knife) <= 0 }
    } by {
      keeps_falling(sides, plane, knife, i, last)
    }

    prove every i in 0..sides.size {
      if turn(plane, sides[last].along, knife) <= 0 { turn(plane, sides[i].along, knife) < 0 }
    }

    if last > 0 { cannot_close(sides, plane, knife, last) }
  }
}

proof fn keeps_falling(sides: [Side], plane: Plane, knife: Plane, from: Int, to: Int) {
  require 0 <= from <= to < sides.size
  require every i in 0..sides.size { not is_lowest(sides, plane, knife, i) }
  claim if from < to and turn(plane, sides[from].along, knife) <= 0 {
    turn(plane, sides[to].along, knife) < 0
  }

  decreases to

  if from < to { keeps_falling(sides, plane, knife, from, to - 1) }
}

proof fn cannot_close(sides: [Side], plane: Plane, knife: Plane, to: Int) {
  require is_convex(sides, plane) and 0 < to < sides.size
  require (every side in sides { turn(plane, side.along, knife) > 0 })
    or (every side in sides { turn(plane, side.along, knife) < 0 })
  claim turn(plane, sides[0].along, sides[to].along) > 0
  decreases to

  if to > 1 {
    cannot_close(sides, plane, knife, to - 1)
    turns_add_up(plane, sides[0].along, sides[to - 1].along, sides[to].along, knife)
  }
}

// Two left turns make a left turn, if all three sides go up or all go down.
proof fn turns_add_up(plane: Plane, a: Plane, b: Plane, c: Plane, knife: Plane) {
  require turn(plane, a, b) > 0 and turn(plane, b, c) > 0
  require ([a, b, c].all(it => turn(plane, it, knife) > 0))
    or ([a, b, c].all(it => turn(plane, it, knife) < 0))
  claim turn(plane, a, c) > 0

  prove turn(plane, a, c) * turn(plane, b, knife)
    == turn(plane, a, b) * turn(plane, c, knife) + turn(plane, b, c) * turn(plane, a, knife)
}
