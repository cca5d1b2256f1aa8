// The fields for someone's own axes, which are applied all at once.
import ../bench
import ../crystal/cell { Angle, Figure, Length, OwnCell, Refusal }
import ../crystal/symmetry { System }

pub view OwnAxes(system: System) {
  var typed = bench.crystal.axes.cell().texts(system)
  var problem = ""

  task follow_axes {
    restart on bench.crystal.axes

    @typed = bench.crystal.axes.cell().texts(system)
    @problem = ""
  }

  fn apply() {
    given = OwnCell.read(system, @typed) catch refusal {
      @problem = explain(refusal)
      return
    }

    bench.change(it => it.set_axes(:own(given)))
  }

  <form class="own-axes" aria-label="My own axes" on.submit={apply()} on.input={@problem = ""}>
    for i, figure in cell.free_figures(system) key i {
      <label class="input">
        <i>{figure.label}</i>
        <input
          aria-label={figure.label}
          inputmode="decimal"
          autocomplete="off"
          value={edit @typed[i]}
        />
        if figure.is_angle { "°" }
      </label>
    }
    <div class="last-line">
      <div>
        if @problem == "" {
          <p class="hint">"Any unit will do, since only the lengths' ratios matter."</p>
        }
        <p class="danger" role="alert">{@problem}</p>
      </div>
      <button>"Apply"</button>
    </div>
  </form>
}

const counts_in_words = ["no", "one", "two", "three", "four"]

fn explain(refusal: Refusal) -> Text {
  match refusal {
    :wrong_count => panic("there's a field for each free figure")
    :unreadable(figure) => {
      decimals = counts_in_words[if figure.is_angle { Angle.places } else { Length.places }]
      "{figure.label} has to be a number {limits(figure)}, with up to {decimals} decimals."
    }
    :out_of_range(figure) => "{figure.label} has to be {limits(figure)}."
    :too_long(longest, shortest) =>
      "{longest.label} can be at most {cell.most_ratio} times as long as {shortest.label}."
    :too_flat =>
      "These angles make the cell too flat. Its volume has to be at least half of a × b × c."
  }
}

fn limits(figure: Figure) -> Text {
  if figure.is_angle {
    "from {plain(cell.least_angle)}° to {plain(cell.most_angle)}°"
  } else {
    "from {plain(cell.least_length)} to {plain(cell.most_length)}"
  }
}

fn plain<D: Decimal>(limit: D) -> Text { limit.text().without_trailing_zeros() }
