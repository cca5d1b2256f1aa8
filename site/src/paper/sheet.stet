// What's printed on one sheet, in millimeters from the top left corner of its room.
import ../crystal/family { Facet }
import ./piece { Part }
import ./polygon { Polygon, V2 }
import ./span { Frame }
import ./tab

// `room` is the clear radius around the center, where a label can go.
pub data Panel { face: Int, facet: Facet, hinge: Int?, points: List<V2>, center: V2, room: F64 }

pub data Line { from: V2, to: V2 }

// A tab's number, written along its edge.
pub data Mark { number: Int, at: V2, degrees: F64, size: F64 }

// A dot shows which way up to read a number such as 6, 9 or 68 once it has been cut out.
pub fn Mark.label(self) -> Text {
  digits = "{@number}"
  can_flip = digits.bytes.all(it => it is '0' | '6' | '8' | '9')
  if can_flip and (digits.has('6') or digits.has('9')) { "{digits}." } else { digits }
}

pub data Sheet {
  panels: List<Panel> = [],
  tabs: List<List<V2>> = [],
  cuts: List<Line> = [],
  folds: List<Line> = [],
  tab_marks: List<Mark> = [],
  edge_marks: List<Mark> = [],
}

// A sheet is printed to a hundredth of a millimeter, so that's how it's measured.
fn printed(millimeters: F64) -> F64 { millimeters.round_to(2) }

fn printed_depth(points: [V2]) -> F64 { tab.depth(points.map(it => it.map(printed))) }

// Each tab is deep enough to glue, and each number is large enough to read.
pub spec fn is_workable(paper: Sheet) -> Bool {
  (every points in paper.tabs { printed_depth(points) >= 3.0 })
    and (every mark in paper.tab_marks { printed(mark.size) >= 1.8 })
    and (every mark in paper.edge_marks { printed(mark.size) >= 1.8 })
}

pub fn line(shape: Polygon, side: Int, frame: Frame) -> Line {
  (from, to) = shape.side(side)
  Line { from: frame.locate(from), to: frame.locate(to) }
}

pub fn Sheet.add_panel(edit self, facet: Facet, part: Part, frame: Frame) {
  center = part.shape.center()
  @panels.push(Panel {
    face: part.face,
    facet,
    hinge: if part.role is :hinged(edge) { edge } else { none },
    points: part.shape.points.map(point => frame.locate(point)),
    center: frame.locate(center),
    room: part.shape.clearance(center),
  })
}

pub fn Sheet.add_tab(edit self, number: Int, shape: Polygon, frame: Frame) {
  @tabs.push(shape.points.map(point => frame.locate(point)))
  @folds.push(line(shape, 0, frame))
  for side in 1..shape.points.size { @cuts.push(line(shape, side, frame)) }
  center = shape.center()
  size = min(1.7 * shape.clearance(center), 4.0)
  @tab_marks.push(Mark {
    number,
    at: frame.locate(center),
    degrees: line(shape, 0, frame).slope(),
    size,
  })
}

// Writes a tab's number just inside the side of a face that the tab is to be glued under.
pub fn Sheet.add_edge_mark(edit self, number: Int, shape: Polygon, side: Int, frame: Frame) {
  (from, to) = shape.side(side)
  size = min(min(0.4 * (to - from).length(), 0.7 * shape.clearance(shape.center())), 3.2)
  at = from.mix(to, 0.5) + (to - from).normalize_or_zero().perpendicular() * (0.75 * size)
  @edge_marks.push(Mark {
    number,
    at: frame.locate(at),
    degrees: line(shape, side, frame).slope(),
    size,
  })
}

// The line's angle in degrees, from -90 to 90, so that text along it is never upside down.
fn Line.slope(self) -> F64 {
  ((@to.y - @from.y).atan2(@to.x - @from.x).to_degrees() + 90.0).floor_mod(180.0) - 90.0
}

test "only a number that could be misread upside down gets a dot" {
  marks = [6, 8, 16, 90].map(number => Mark { number, at: V2.zero(), degrees: 0.0, size: 1.0 })
  expect marks.map(it => it.label()) == ["6.", "8", "16", "90."]
}
