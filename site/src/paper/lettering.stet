// How a tab's number is written: how large, and where on the tab and on the face across its edge.
import ./polygon { Polygon, V2 }

// Smaller type than this can't be read, in millimeters.
pub const least_type = 1.8

// A dot shows which way up to read a number such as 6, 9 or 68 once it has been cut out.
pub fn label(number: Int) -> Text {
  digits = "{number}"
  can_flip = digits.bytes.all(it => it is '0' | '6' | '8' | '9')
  if can_flip and (digits.has('6') or digits.has('9')) { "{digits}." } else { digits }
}

// The room that a number needs along its line, in ems, with a little to spare at each end.
pub fn width(number: Int) -> F64 {
  0.2 + label(number).bytes.sum(it => if it == '.' { 0.35 } else { 0.65 })
}

// The center of a number, and the size of its type.
pub data Setting { at: V2, size: F64 }

// Sets a number halfway up a tab, or nearer to the fold if the tab is too narrow there.
pub fn on_tab(shape: Polygon, ems: F64) -> Setting {
  (start, end) = shape.side(0)
  (length, along) = ((end - start).length(), (end - start).normalize_or_zero())
  depth = along.cross(shape.points[3] - start)
  start_lean = max(along.dot(shape.points[3] - start), 0.0) / depth
  end_lean = max(along.dot(end - shape.points[2]), 0.0) / depth
  leans = start_lean + end_lean

  size = min(min(0.85 * depth, 4.0), length / (ems + leans))
  spare = length - ems * size
  var top = (depth + size) / 2.0
  if top * leans > spare { top = spare / leans }
  middle = (length + (start_lean - end_lean) * top) / 2.0
  Setting { at: start + along * middle + along.perpendicular() * (top - size / 2.0), size }
}

// How far into its face a number's center is, and how far it reaches, in ems.
const inset = 0.75
const rise = 1.15

// Places are chosen for this width, so that they don't depend on which numbers a face gets.
const typical_width = 2.0

// The place for a number, just inside a face's side at `foot`. `wanted` is the type that suits
// the side and the face, if nothing is in the way.
data Slot { foot: V2, inward: V2, ems: F64, wanted: F64 }

// How far the number reaches from its foot, in ems, times the length of `toward`.
fn Slot.reach(self, toward: V2) -> F64 {
  @ems / 2.0 * @inward.cross(toward).abs() + rise * max(@inward.dot(toward), 0.0)
}

// The largest type that leaves a gap from the other number, in the direction `toward`. The two
// share the way in equal type, unless the other wants less.
fn Slot.size_beside(self, other: Slot, toward: V2) -> F64 {
  (way, own, others) = (toward.dot(other.foot - @foot), @reach(toward), other.reach(-toward))
  max(way / (own + others), (way - others * other.wanted) / own)
}

// The place nearest to the middle of a side where a number is least pinched by the corners.
fn clear_of_corners(shape: Polygon, side: Int) -> V2 {
  (from, to) = shape.side(side)
  length = shape.length(side)
  (before, after) = (berth(shape, side), berth(shape, (side + 1) % shape.points.size))
  if before + after >= length { return from.mix(to, before / (before + after)) }
  from.mix(to, min(max(0.5, before / length), 1.0 - after / length))
}

// How far from a corner a readable number's middle has to be, to stay in its half of the angle.
fn berth(shape: Polygon, corner: Int) -> F64 {
  (at, next) = shape.side(corner)
  previous = shape.points[(corner + shape.points.size - 1) % shape.points.size]
  (one, other) = ((next - at).normalize_or_zero(), (previous - at).normalize_or_zero())
  least_type * (typical_width / 2.0 + rise * (one + other).length() / (one - other).length())
}

// Sets a number inside each side of a face, clear of the other sides and their numbers. `widths`
// has each number's width in ems, or 0 for a side that has none. With fewer or narrower numbers,
// none gets smaller type.
pub fn on_face(shape: Polygon, widths: [F64]) -> List<Setting> {
  // The numbers go at the middles of their sides, unless moving them leaves them more readable.
  middles = List.filled_by(widths.size, side => shape.side(side).0.mix(shape.side(side).1, 0.5))
  moved = List.filled_by(widths.size, side => clear_of_corners(shape, side))
  lacking = shortfall(shape, middles)
  should_move = lacking > 0.0 and shortfall(shape, moved) < lacking
  set_at(shape, if should_move { moved } else { middles }, widths)
}

// How much type would be lacking in all, with a typical number at each of these places.
fn shortfall(shape: Polygon, feet: [V2]) -> F64 {
  set_at(shape, feet, List.filled(feet.size, typical_width))
    .sum(it => max(least_type - it.size, 0.0))
}

fn set_at(shape: Polygon, feet: [V2], widths: [F64]) -> List<Setting> {
  room = shape.clearance(shape.center())
  slots = List.filled_by(widths.size, side => {
    (from, to) = shape.side(side)
    length = shape.length(side)
    Slot {
      foot: feet[side],
      inward: (to - from).normalize_or_zero().perpendicular(),
      ems: widths[side],
      wanted: min(min(0.4 * length, 0.7 * room).clamp(least_type, 3.2), 0.7 * length),
    }
  })

  List.filled_by(slots.size, side => {
    slot = slots[side]
    var size = slot.wanted
    for i, other in slots {
      if i == side { continue }
      apart = other.foot - slot.foot
      gap = -other.inward.dot(apart)
      size = min(size, gap / slot.reach(-other.inward))

      // A number has to be nearer to its own side than to any other.
      across = slot.inward - other.inward
      size = min(size, 0.98 * gap / (inset * across.dot(slot.inward)))
      if other.ems == 0.0 { continue }

      // A gap will do either on the line between the two, or across the angle between their sides.
      size = min(size, max(slot.size_beside(other, apart), slot.size_beside(other, across)))
    }

    Setting { at: slot.foot + slot.inward * (inset * size), size }
  })
}
