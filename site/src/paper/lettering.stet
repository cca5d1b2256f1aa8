// How a tab's number is written: how large, and where on the tab and on the face across its edge.
import ./polygon { Polygon, V2 }

// Smaller type than this can't be read, in millimeters.
pub const least_type = 1.8

// A dot shows which way up to read a number such as 6, 9 or 68 once it has been cut out.
pub fn label(number: Int) -> Text {
  digits = "{number}"
  can_flip = digits.bytes.all(it => it is '0' | '6' | '8' | '9')
  if can_flip and (digits.has('6') or digits.has('9')) { "{digits}." } else { digits }
}

// The room that a number needs along its line, in ems, with a little to spare at each end.
pub fn width(number: Int) -> F64 {
  0.2 + label(number).bytes.sum(it => if it == '.' { 0.35 } else { 0.65 })
}

// The center of a number, and the size of its type.
pub data Setting { at: V2, size: F64 }

// Sets a number halfway up a tab, or nearer to the fold if the tab is too narrow there.
pub fn on_tab(shape: Polygon, ems: F64) -> Setting {
  (start, end) = shape.side(0)
  (length, along) = ((end - start).length(), (end - start).normalize_or_zero())
  depth = along.cross(shape.points[3] - start)
  start_lean = max(along.dot(shape.points[3] - start), 0.0) / depth
  end_lean = max(along.dot(end - shape.points[2]), 0.0) / depth
  leans = start_lean + end_lean

  size = min(min(0.85 * depth, 4.0), length / (ems + leans))
  spare = length - ems * size
  var top = (depth + size) / 2.0
  if top * leans > spare { top = spare / leans }
  middle = (length + (start_lean - end_lean) * top) / 2.0
  Setting { at: start + along * middle + along.perpendicular() * (top - size / 2.0), size }
}

// The place for a number, just inside the middle of a face's side. `wanted` is the type that suits
// the side and the face, if nothing is in the way.
data Slot { middle: V2, inward: V2, ems: F64, wanted: F64 }

// How far the number reaches from the middle of its side, in ems, times the length of `toward`.
fn Slot.reach(self, toward: V2) -> F64 {
  @ems / 2.0 * @inward.cross(toward).abs() + 1.15 * max(@inward.dot(toward), 0.0)
}

// Sets a number inside each side of a face, clear of the other sides and their numbers. `widths`
// has each number's width in ems, or 0 for a side that has none. With fewer or narrower numbers,
// none gets smaller type.
pub fn on_face(shape: Polygon, widths: [F64]) -> List<Setting> {
  room = shape.clearance(shape.center())
  slots = List.filled_by(widths.size, side => {
    (from, to) = shape.side(side)
    length = shape.length(side)
    Slot {
      middle: from.mix(to, 0.5),
      inward: (to - from).normalize_or_zero().perpendicular(),
      ems: widths[side],
      wanted: min(min(0.4 * length, 0.7 * room).clamp(least_type, 3.2), 0.7 * length),
    }
  })

  List.filled_by(slots.size, side => {
    slot = slots[side]
    var size = slot.wanted
    for i, other in slots {
      if i == side { continue }
      apart = other.middle - slot.middle
      size = min(size, -other.inward.dot(apart) / slot.reach(-other.inward))
      if other.ems == 0.0 { continue }

      // Two numbers share the way between them in equal type, unless the other wants less.
      (way, own, others) = (apart.length_squared(), slot.reach(apart), other.reach(-apart))
      size = min(size, max(way / (own + others), (way - others * other.wanted) / own))
    }

    Setting { at: slot.middle + slot.inward * (0.75 * size), size }
  })
}
