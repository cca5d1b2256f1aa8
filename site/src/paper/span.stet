// How much room a piece takes, whichever way it's turned.
import vectors
import extra/space
import ./dimensions { room_height, room_width }
import ./polygon { V2 }

pub data Footprint { width: Int, height: Int }
  where 0 <= width <= room_width and 0 <= height <= room_height

const quarter = 9
const steps = 4 * quarter

const directions: List<V2> =
  List.filled_by(steps, i => space.direction_from_degrees(F64(i) * 360.0 / F64(steps)))

// How far the piece reaches in each of the directions.
pub type Span { reaches: List<F64> }

pub fn Span.new() -> Span { Span { reaches: List.filled(steps, F64.min_value()) } }

pub fn Span.including(self, points: [V2]) -> Span {
  var reaches = copy @reaches
  for i, direction in directions {
    for point in points { reaches[i] = max(reaches[i], direction.dot(point)) }
  }

  Span { reaches }
}

// A way to turn a piece, and the box that it then fills.
pub data Frame { right: V2, down: V2, corner: V2, footprint: Footprint }

// Where a point is in the box, measured from its top left corner as SVG does.
pub fn Frame.locate(self, point: V2) -> V2 {
  vectors.vec2(@right.dot(point), @down.dot(point)) - @corner
}

// The same box, with its top left corner at x, y.
pub fn Frame.moved(self, x: Int, y: Int) -> Frame {
  Frame { ..self, corner: @corner - vectors.vec2(F64(x), F64(y)) }
}

pub fn Span.fits(self) -> Bool {
  for step in 0..steps / 2 {
    if @frame(step) is not none { return true }
  }

  false
}

// Returns the smallest frame that fits on a sheet, leaning toward one that's wide and low.
pub fn Span.best_frame(self) -> Frame? {
  frames = List.filled_by(steps / 2, step => step).filter_map(step => @frame(step))
  frames.min_by(it => (it.footprint.width + 20) * it.footprint.height)
}

fn Span.frame(self, right: Int) -> Frame? {
  (up, left, down) = (right + quarter, right + 2 * quarter, (right + 3 * quarter) % steps)
  width = try (@reaches[right] + @reaches[left]).ceil().to_int(low: 0, high: room_width)
  height = try (@reaches[down] + @reaches[up]).ceil().to_int(low: 0, high: room_height)
  Frame {
    right: directions[right],
    down: directions[down],
    corner: vectors.vec2(-@reaches[left], -@reaches[up]),
    footprint: Footprint { width, height },
  }
}

test "a strip that's longer than the sheet fits only if it can lie aslant" {
  start = vectors.vec2(0.0, 0.0)
  expect Span().including([start, vectors.vec2(280.0, 0.0)]).fits()
  expect not Span().including([start, vectors.vec2(301.0, 0.0)]).fits()
}
