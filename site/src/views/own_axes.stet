// The fields for someone's own axes, which are applied all at once.
import ../bench
import ../crystal/cell { Figure, OwnCell, Refusal }
import ../crystal/symmetry { System }

pub view OwnAxes(system: System) {
  var typed = bench.crystal.axes.cell().texts(system)
  var problem = ""

  task follow_axes {
    restart on bench.crystal.axes

    @typed = bench.crystal.axes.cell().texts(system)
    @problem = ""
  }

  fn apply() {
    given = OwnCell.read(system, @typed) catch refusal {
      @problem = explain(refusal)
      return
    }

    bench.change(it => it.set_axes(:own(given)))
  }

  <form class="own-axes" aria-label="My own axes" on.submit={apply()} on.input={@problem = ""}>
    for i, figure in cell.free_figures(system) key i {
      <label class="input">
        <i>{figure.label}</i>
        <input
          aria-label={figure.label}
          inputmode="decimal"
          autocomplete="off"
          value={edit @typed[i]}
        />
        if figure.is_angle { "°" }
      </label>
    }
    <div class="last-line">
      <div>
        if @problem == "" {
          <p class="hint">"Any unit will do, since only the lengths' ratios matter."</p>
        }
        <p class="danger" role="alert">{@problem}</p>
      </div>
      <button>"Apply"</button>
    </div>
  </form>
}

fn explain(refusal: Refusal) -> Text {
  match refusal {
    :wrong_count => panic("there's a field for each free figure")
    :unreadable(figure) => {
      decimals = if figure.is_angle { "two" } else { "four" }
      "{figure.label} has to be a number {limits(figure)}, with up to {decimals} decimals."
    }
    :out_of_range(figure) => "{figure.label} has to be {limits(figure)}."
    :too_long(longest, shortest) =>
      "{longest.label} can be at most 8 times as long as {shortest.label}."
    :too_flat =>
      "These angles make the cell too flat. Its volume has to be at least half of a × b × c."
  }
}

fn limits(figure: Figure) -> Str {
  if figure.is_angle { "from 45° to 135°" } else { "from 0.1 to 100" }
}
