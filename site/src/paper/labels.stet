// The indices that are written in the middle of a sheet's larger faces.
import extra/space
import ../crystal/forms
import ../crystal/symmetry { System }
import ./lettering { least_type }
import ./polygon { Polygon, V2, are_apart }
import ./sheet { Mark, Panel, Sheet }

// A face with less room than this around its center is left plain, in millimeters.
const least_room = 7.0

const sizes = [3.0, 2.4, least_type]

pub data Label { face: Int, symbol: Text, at: V2, size: F64 }

pub fn on_sheet(paper: Sheet, system: System) -> List<Label> {
  paper.panels.filter(it => it.room >= least_room).filter_map(panel => {
    on_panel(panel, paper.edge_marks.filter(it => it.rim.face == panel.face), system)
  })
}

// The numbers are needed for gluing, so it's the label that gives way, or is left out.
fn on_panel(panel: Panel, numbers: [Mark], system: System) -> Label? {
  symbol = "({forms.symbol(system, panel.facet.plane.facing)})"
  face = panel.outline()
  taken = numbers.map(it => box(it.at, it.degrees, lettering.width(it.number), 0.8, it.size))
  size = try sizes.first_where(size => {
    needed = box(panel.center, 0.0, width(symbol), 1.2, size)
    needed.points.all(it => face.holds(it)) and taken.all(it => are_apart(it, needed))
  })

  Label { face: panel.face, symbol, at: panel.center, size }
}

// The room that a label needs, in ems. A minus sign takes none, since it's printed as a bar.
fn width(symbol: Str) -> F64 {
  symbol.replace("-", "").bytes.sum(it => if it.is_digit() { 0.65 } else { 0.4 })
}

// The box around a line of type, which is `wide` by `high` in ems.
fn box(center: V2, degrees: F64, wide: F64, high: F64, size: F64) -> Polygon {
  along = space.direction_from_degrees(degrees) * (size / 2.0)
  (right, up) = (along * wide, along.perpendicular() * high)
  Polygon([center - right - up, center + right - up, center + right + up, center - right + up])
}
