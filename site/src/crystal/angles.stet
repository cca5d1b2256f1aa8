// The angles between faces that share an edge, as a goniometer would give them.
import extra/space
import ./lattice { V3 }
import ./miller { Miller }
import ./solid { Solid }

// What the edges of one row have in common: the positions of two families, and the angle between
// their faces' normals.
pub data Meeting { earlier: Int, later: Int, minutes: Int }

pub fn Meeting.inside_minutes(self) -> Int { 180 * 60 - @minutes }

// `edges` are positions in the solid's list.
pub data Row { meeting: Meeting, edges: List<Int> }

fn minutes_between(one: V3, other: V3) -> Int {
  minutes = space.angle_between(one, other).to_degrees() * 60.0

  // Some axes put an angle exactly on half a minute. Rounding errors mustn't split its edges.
  (minutes + 1e-8).round().to_int() else panic("an angle is a number")
}

fn meeting_at(model: Solid, edge: Int) -> Meeting {
  (one, other) = (model.faces[model.edges[edge].left], model.faces[model.edges[edge].right])
  Meeting {
    earlier: min(one.facet.family, other.facet.family),
    later: max(one.facet.family, other.facet.family),
    minutes: minutes_between(one.normal, other.normal),
  }
}

pub fn rows(model: Solid) -> List<Row> {
  // A row has only edges with its families and its angle. It has at least one, and none twice.
  claim every row in result {
    every edge in row.edges {
      0 <= edge < model.edges.size and meeting_at(model, edge) == row.meeting
    }
  }

  claim every row in result {
    not row.edges.is_empty() and every i in 1..row.edges.size { row.edges[i - 1] < row.edges[i] }
  }

  // Every edge is in a row, and since no two rows are alike, it's in just one.
  claim every edge in 0..model.edges.size {
    any row in result { row.edges.has(edge) }
  }

  claim every later in 0..result.size {
    every earlier in 0..later { comes_before(result[earlier].meeting, result[later].meeting) }
  }

  meetings = List.filled_by(model.edges.size, edge => meeting_at(model, edge))
  edges = List.filled_by(meetings.size, edge => edge)
  in_order(meetings)
    .map(meeting => Row { meeting, edges: edges.filter(it => meetings[it] == meeting) })
}

// Each of the meetings, once.
fn in_order(meetings: [Meeting]) -> List<Meeting> {
  claim every it in meetings { result.has(it) }
  claim every it in result { meetings.has(it) }
  claim every later in 0..result.size {
    every earlier in 0..later { comes_before(result[earlier], result[later]) }
  }

  var kinds = List<Meeting>()
  for meeting in meetings {
    invariant every later in 0..kinds.size {
      every earlier in 0..later { kinds[earlier] != kinds[later] }
    }

    if not kinds.has(meeting) { kinds.push(meeting) }
  }

  kinds.sorted_by(it => (it.earlier, it.later, it.minutes))
}

spec fn comes_before(a: Meeting, b: Meeting) -> Bool {
  a.earlier < b.earlier
    or (a.earlier == b.earlier
      and (a.later < b.later or (a.later == b.later and a.minutes < b.minutes)))
}

// One pair of the row's faces, with the earlier family's first. It's the pair that comes first
// among the solid's faces, so it has the family's own face if it can, and a slider doesn't shuffle
// it.
pub fn Row.example(self, model: Solid) -> (Miller, Miller) {
  (left, right) = @edges.map(it => (model.edges[it].left, model.edges[it].right)).min()
    else panic("a row has an edge")
  (model.faces[left].facet.plane.facing, model.faces[right].facet.plane.facing)
}

pub fn write(minutes: Int) -> Text { "{minutes / 60}°{(minutes % 60).zero_pad(2)}′" }
