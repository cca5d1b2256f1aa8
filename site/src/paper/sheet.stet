// What's printed on one sheet, in millimeters from the top left corner of its room.
import ../crystal/family { Facet }
import ./lettering { Setting, least_type }
import ./piece { Part }
import ./polygon { Polygon, V2 }
import ./span { Frame }
import ./tab { least_depth }

// A face on the paper. Its points are in the order of the face's corners, so they look
// counterclockwise, or clockwise if it's mirrored. `room` is the clear radius around the center,
// where a label can go.
pub data Panel { face: Int, facet: Facet, hinge: Int?, points: List<V2>, is_mirrored: Bool = false, center: V2, room: F64 }

// A Polygon takes y to run up, and on a sheet it runs down, which swaps the two ways round.
pub fn Panel.outline(self) -> Polygon {
  Polygon(if @is_mirrored { @points } else { @points.reversed() })
}

pub data Line { from: V2, to: V2 }

// One face's side of an edge of the solid.
pub data Rim { face: Int, edge: Int }

// A tab's number, written along its edge.
pub data Mark { number: Int, rim: Rim, at: V2, degrees: F64, size: F64 }

pub fn Mark.label(self) -> Text { lettering.label(@number) }

fn Mark.is_readable(self) -> Bool { printed(@size) >= least_type }

pub data Sheet {
  panels: List<Panel> = [],
  tabs: List<List<V2>> = [],
  cuts: List<Line> = [],
  folds: List<Line> = [],
  tab_marks: List<Mark> = [],
  edge_marks: List<Mark> = [],
}

// A sheet is printed to a hundredth of a millimeter, so that's how it's measured.
pub fn printed(millimeters: F64) -> F64 { millimeters.round_to(2) }

pub fn printed_depth(points: [V2]) -> F64 { tab.depth(points.map(it => it.map(printed))) }

// Each tab is deep enough to glue, and each number is large enough to read.
pub spec fn is_workable(paper: Sheet) -> Bool {
  (every points in paper.tabs { printed_depth(points) >= 3.0 })
    and (every mark in paper.tab_marks { printed(mark.size) >= 1.8 })
    and (every mark in paper.edge_marks { printed(mark.size) >= 1.8 })
}

// The numbers of the tabs that are too shallow, or in type that's too small. One may come twice.
pub fn Sheet.short_numbers(self) -> List<Int> {
  claim result.is_empty() == is_workable(self)

  small = (@tab_marks + @edge_marks).filter(it => not it.is_readable())
  var numbers = small.map(it => it.number)
  for i, points in @tabs {
    is_deep = printed_depth(points) >= least_depth
    if not is_deep { numbers.push(@tab_marks[i].number) }
  }

  numbers
}

pub fn line(shape: Polygon, side: Int, frame: Frame) -> Line {
  (from, to) = shape.side(side)
  Line { from: frame.locate(from), to: frame.locate(to) }
}

pub fn Sheet.add_panel(edit self, facet: Facet, part: Part, frame: Frame) {
  center = part.shape.center()
  @panels.push(Panel {
    face: part.face,
    facet,
    hinge: if part.role is :hinged(edge) { edge } else { none },
    points: part.shape.points.map(point => frame.locate(point)),
    center: frame.locate(center),
    room: part.shape.clearance(center),
  })
}

pub fn Sheet.add_tab(edit self, number: Int, rim: Rim, shape: Polygon, frame: Frame) {
  @tabs.push(shape.points.map(point => frame.locate(point)))
  fold = line(shape, 0, frame)
  @folds.push(fold)
  for side in 1..shape.points.size { @cuts.push(line(shape, side, frame)) }
  @tab_marks.push(Mark(number, rim, lettering.on_tab(shape, lettering.width(number)), fold, frame))
}

// Cuts the side of a face that a tab is to be glued under, and writes the tab's number by it.
pub fn Sheet.add_cut_edge(
  edit self,
  number: Int,
  rim: Rim,
  setting: Setting,
  side: Line,
  frame: Frame,
) {
  @cuts.push(side)
  @edge_marks.push(Mark(number, rim, setting, side, frame))
}

fn Mark.new(number: Int, rim: Rim, setting: Setting, along: Line, frame: Frame) -> Mark {
  Mark { number, rim, at: frame.locate(setting.at), degrees: along.slope(), size: setting.size }
}

// The line's angle in degrees, from -90 to 90, so that text along it is never upside down.
fn Line.slope(self) -> F64 {
  ((@to.y - @from.y).atan2(@to.x - @from.x).to_degrees() + 90.0).floor_mod(180.0) - 90.0
}
