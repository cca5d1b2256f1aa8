// What it means for the printed sheets to be complete. Only claims use these.
import ../crystal/solid { Solid }
import ./sheet { Mark, Sheet, is_workable, printed, printed_depth }

pub spec fn panels_for(sheets: [Sheet], face: Int) -> Int {
  sheets.sum(paper => paper.panels.count(it => it.face == face))
}

pub spec fn hinges_for(sheets: [Sheet], edge: Int) -> Int {
  sheets.sum(paper => paper.panels.count(it => it.hinge == edge))
}

pub spec fn tabs_for(sheets: [Sheet], edge: Int) -> Int {
  sheets.sum(paper => paper.tab_marks.count(it => it.rim.edge == edge))
}

// How many times a face has a number for this edge, to show where its tab goes.
pub spec fn partners_for(sheets: [Sheet], edge: Int) -> Int {
  sheets.sum(paper => paper.edge_marks.count(it => it.rim.edge == edge))
}

// Every face is printed once. Every edge is either one fold, or else has one tab and one partner.
pub spec fn has_everything(sheets: [Sheet], model: Solid) -> Bool {
  (every face in 0..model.faces.size { panels_for(sheets, face) == 1 })
    and (every edge in 0..model.edges.size {
      hinges_for(sheets, edge) + tabs_for(sheets, edge) == 1
        and partners_for(sheets, edge) == tabs_for(sheets, edge)
    })
    and (every paper in sheets { paper.tabs.size == paper.tab_marks.size })
}

spec fn is_on_model(mark: Mark, model: Solid) -> Bool {
  0 <= mark.rim.edge < model.edges.size and model.edges[mark.rim.edge].borders(mark.rim.face)
}

// The numbers go from 1 to `tabs`. A tab has the same number as a face's side just if that's the
// other side of the tab's own edge, so gluing by the numbers can't join the wrong edges.
pub spec fn is_numbered(sheets: [Sheet], model: Solid, tabs: Int) -> Bool {
  sheets.sum(it => it.tabs.size) == tabs and every paper in sheets {
    (every mark in paper.tab_marks { 1 <= mark.number <= tabs and is_on_model(mark, model) })
      and (every mark in paper.edge_marks { 1 <= mark.number <= tabs and is_on_model(mark, model) })
      and (every other in sheets {
        every tab in paper.tab_marks {
          every partner in other.edge_marks {
            (tab.number == partner.number) == (tab.rim.edge == partner.rim.edge)
              and tab.rim != partner.rim
          }
        }
      })
  }
}

pub spec fn has_good_tab(sheets: [Sheet], edge: Int) -> Bool {
  (any paper in sheets {
    any i, mark in paper.tab_marks {
      mark.rim.edge == edge
        and printed(mark.size) >= 1.8
        and i < paper.tabs.size
        and printed_depth(paper.tabs[i]) >= 3.0
    }
  })
    and (any paper in sheets {
      any mark in paper.edge_marks { mark.rim.edge == edge and printed(mark.size) >= 1.8 }
    })
}

pub proof fn has_good_tabs(sheets: [Sheet], model: Solid) {
  require has_everything(sheets, model) and every paper in sheets { is_workable(paper) }
  claim every edge in 0..model.edges.size {
    hinges_for(sheets, edge) == 1 or has_good_tab(sheets, edge)
  } by {
    if hinges_for(sheets, edge) != 1 { finds_marks(sheets, edge) }
  }
}

proof fn finds_marks(sheets: [Sheet], edge: Int) {
  claim if tabs_for(sheets, edge) > 0 {
    any paper in sheets {
      any mark in paper.tab_marks { mark.rim.edge == edge }
    }
  }

  claim if partners_for(sheets, edge) > 0 {
    any paper in sheets {
      any mark in paper.edge_marks { mark.rim.edge == edge }
    }
  }

  if sheets.size > 0 { finds_marks(sheets[..sheets.size - 1], edge) }
}
