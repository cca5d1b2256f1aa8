// The table of the angles between faces that share an edge.
import fields
import extra/data_table
import ../bench
import ../crystal/angles { Meeting }
import ../crystal/forms
import ../crystal/recipe { Recipe }
import ../crystal/solid { Solid }
import ../goniometer
import ./notation { Indices }

data Form { name: Text, symbol: Text }

// A row as it's written. `other` is none where a family meets itself.
data Entry {
  meeting: Meeting,
  form: Form,
  other: Form?,
  faces: List<Text>,
  normals: Text,
  inside: Text,
  edges: Int,
}

Entry is fields.Fields

fn entry_for(row: angles.Row, crystal: Recipe, model: Solid) -> Entry {
  Meeting { earlier, later, minutes } = row.meeting
  (one, other) = row.example(model)
  Entry {
    meeting: row.meeting,
    form: form_of(crystal, earlier),
    other: if later == earlier { none } else { form_of(crystal, later) },
    faces: [one, other].map(it => forms.symbol(crystal.symmetry.system, it)),
    normals: angles.write(minutes),
    inside: angles.write(row.meeting.inside_minutes()),
    edges: row.edges.size,
  }
}

fn id_of(entry: Entry) -> Text {
  "{entry.meeting.earlier}-{entry.meeting.later}-{entry.meeting.minutes}"
}

fn form_of(crystal: Recipe, position: Int) -> Form {
  facing = crystal.families[position].facing
  Form {
    name: forms.name(crystal.symmetry, facing),
    symbol: forms.symbol(crystal.symmetry.system, facing),
  }
}

pub view AngleTable() {
  live entries = bench.model.map(
    model => goniometer.rows.map(row => entry_for(row, bench.crystal, model))
  ) else []
  live columns = [
    data_table.column("form", "Families", has_data: false),
    data_table.column("faces", "Faces", sortable: false),
    data_table.column("normals", "Between normals", sortable: false, numeric: true),
    data_table.column("inside", "Inside", sortable: false, numeric: true),
    data_table.column("edges", "Edges", sortable: false),
  ]

  live table = data_table.table(@entries, id_of, @columns, is_paged: false)

  <section class="drawer angles" aria-label="Angles">
    <h2 class="step">"Measure its angles"</h2>
    <data_table.Table
      class="angle-table"
      table={@table}
      label="Angles between faces"
      empty="The angles will be here once the faces close."
      cards={false}
    >
      // There are a few dozen rows at most, so all are drawn, and the Tab key finds each.
      view body() {
        <tbody>
          for i, row in @table.page key row.id {
            meeting = row.record.meeting
            // Scrolling sends a pointerenter, which would take the pick from the Tab key.
            <data_table.TableRow
              table={@table}
              index={i}
              row={row}
              cell={Cell}
              class.picked={goniometer.picked == meeting}
              tabindex="0"
              on.pointermove={goniometer.point_at(meeting)}
              on.pointerleave={goniometer.point_at(none)}
              on.focus={goniometer.choose(meeting)}
              on.blur={goniometer.choose(none)}
            />
          }
        </tbody>
      }
    </data_table.Table>
  </section>
}

view Cell(entry: Entry, field: Text) {
  match field {
    "form" => {
      <span class="form">
        "{forms.capitalized(entry.form.name)} " <Indices symbol={entry.form.symbol}/>
      </span> " "
      if entry.other is some(other) {
        <span class="form">"with {other.name} " <Indices symbol={other.symbol}/></span>
      } else {
        <span class="form">"with itself"</span>
      }
    }
    "faces" => {
      <Indices symbol={entry.faces[0]} is_face={true}/> " "
      <Indices symbol={entry.faces[1]} is_face={true}/>
    }
    "normals" => "{entry.normals}"
    "inside" => "{entry.inside}"
    else => "{entry.edges}"
  }
}
