// The table of the angles between faces that share an edge.
import icons { Icon }
import ../bench
import ../crystal/angles { Meeting }
import ../crystal/forms
import ../crystal/recipe { Recipe }
import ../crystal/solid { Solid }
import ../goniometer
import ./notation { Indices }

data Form { name: Text, symbol: Text }

// A row as it's written. `other` is none where a family meets itself.
data Entry {
  meeting: Meeting,
  form: Form,
  other: Form?,
  faces: List<Text>,
  normals: Text,
  inside: Text,
  edges: Int,
}

fn entry_for(row: angles.Row, crystal: Recipe, model: Solid) -> Entry {
  Meeting { earlier, later, minutes } = row.meeting
  (one, other) = row.example(model)
  Entry {
    meeting: row.meeting,
    form: form_of(crystal, earlier),
    other: if later == earlier { none } else { form_of(crystal, later) },
    faces: [one, other].map(it => forms.symbol(crystal.symmetry.system, it)),
    normals: angles.write(minutes),
    inside: angles.write(row.meeting.inside_minutes()),
    edges: row.edges.size,
  }
}

fn id_of(entry: Entry) -> Text {
  "{entry.meeting.earlier}-{entry.meeting.later}-{entry.meeting.minutes}"
}

fn form_of(crystal: Recipe, position: Int) -> Form {
  facing = crystal.families[position].facing
  Form {
    name: forms.name(crystal.symmetry, facing),
    symbol: forms.symbol(crystal.symmetry.system, facing),
  }
}

// This is a plain table, since extra/data_table opts out of the safeguard against injected text.
pub view AngleTable() {
  live entries = bench.model.map(
    model => goniometer.rows.map(row => entry_for(row, bench.crystal, model))
  ) else []

  <section class="drawer angles" aria-label="Angles">
    <h2 class="step">"Measure its angles"</h2>
    <div class="angle-table" role="region" aria-label="Angles between faces" tabindex="0">
      <table aria-label="Angles between faces">
        <thead>
          <tr>
            <th scope="col">"Families"</th>
            <th scope="col">"Faces"</th>
            <th scope="col" class="figure">"Between normals"</th>
            <th scope="col" class="figure">"Inside"</th>
            <th scope="col" class="figure">"Edges"</th>
          </tr>
        </thead>
        <tbody>
          for entry in @entries key id_of(entry) { <Row entry={entry}/> }
        </tbody>
      </table>
      if @entries.is_empty() {
        <p class="no-angles">
          <Icon name={icons.inbox}/><strong>"The angles will be here once the faces close."</strong>
        </p>
      }
    </div>
  </section>
}

view Row(entry: Entry) {
  // Scrolling sends a pointerenter, which would take the pick from the Tab key.
  <tr
    class.picked={goniometer.picked_row == entry.meeting}
    tabindex="0"
    on.pointermove={goniometer.point_at(entry.meeting)}
    on.pointerleave={goniometer.point_at(none)}
    on.focus={goniometer.choose(entry.meeting)}
    on.blur={goniometer.choose(none)}
  >
    <td>
      <span class="form">
        "{forms.capitalized(entry.form.name)} " <Indices symbol={entry.form.symbol}/>
      </span> " "
      if entry.other is some(other) {
        <span class="form">"with {other.name} " <Indices symbol={other.symbol}/></span>
      } else {
        <span class="form">"with itself"</span>
      }
    </td>
    <td>
      <Indices symbol={entry.faces[0]} is_face={true}/> " "
      <Indices symbol={entry.faces[1]} is_face={true}/>
    </td>
    <td class="figure">{entry.normals}</td>
    <td class="figure">{entry.inside}</td>
    <td class="figure">"{entry.edges}"</td>
  </tr>
}
