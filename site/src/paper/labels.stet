// The indices that are written in the middle of a sheet's larger faces.
import ../crystal/forms
import ../crystal/symmetry { System }
import ./polygon { V2 }
import ./sheet { Sheet }

// A face with less room than this around its center is left plain, in millimeters.
const least_room = 7.0

pub data Label { face: Int, symbol: Text, at: V2, size: F64 }

pub fn on_sheet(paper: Sheet, system: System) -> List<Label> {
  paper.panels.filter(it => it.room >= least_room).map(panel => {
    symbol = "({forms.symbol(system, panel.facet.plane.facing)})"
    Label { face: panel.face, symbol, at: panel.center, size: 3.0 }
  })
}
