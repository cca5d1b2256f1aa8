// The angles of the crystal that's on the bench, and which row's edges are picked out.
import ./bench
import ./crystal/angles { Meeting }

pub live rows = bench.model.map(angles.rows) else []

// The row that the pointer is on, and the one that was tapped or tabbed to.
var pointed: Meeting? = none
var chosen: Meeting? = none

pub live picked_row = if @pointed is none { @chosen } else { @pointed }
pub live picked_edges = @rows.first_where(it => it.meeting == @picked_row)?.edges else []

// A row that goes doesn't hear the pointer or the focus leave, and mustn't come back picked.
task forget_lost_rows {
  restart on @rows

  if not @rows.any(it => it.meeting == @pointed) { @pointed = none }
  if not @rows.any(it => it.meeting == @chosen) { @chosen = none }
}

pub fn point_at(row: Meeting?) { @pointed = row }

// A row that's tabbed to wins over one that the pointer was left on.
pub fn choose(row: Meeting?) {
  @chosen = row
  if row is not none { @pointed = none }
}
