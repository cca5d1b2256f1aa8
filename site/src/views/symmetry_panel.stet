// The controls for the crystal's symmetry, axes and color.
import ../bench
import ../crystal/forms
import ../crystal/lattice { Listed }
import ../crystal/symmetry { Symmetry, System }
import ../crystal/tint { Tint }
import ./own_axes { OwnAxes }

// A system starts with its highest symmetry, which is listed first.
fn choose_system(system: System) {
  highest = Symmetry.all.first_where(it => it.system == system) else return
  bench.change(it => it.set_symmetry(highest))
}

pub view SymmetryPanel() {
  // Choosing "My own" only shows its fields. The crystal waits until they're applied.
  var wants_own = false
  live axes_choice: Text = if not @wants_own and bench.crystal.axes is :listed(mineral) {
    mineral.name
  } else {
    "own"
  }

  task follow_axes {
    restart on bench.crystal.axes

    @wants_own = false
  }

  fn choose_axes(choice: Str) {
    @wants_own = choice == "own"
    if Listed.from_name(choice) is some(mineral) {
      bench.change(it => it.set_axes(:listed(mineral)))
    }
  }

  system = bench.crystal.symmetry.system

  <section class="stack" aria-label="Symmetry">
    <h2 class="step">"Pick a symmetry"</h2>
    <div class="fields">
      <label>
        "System"
        <select value={system} on.change={choose_system(value)}>
          for choice in System.all { <option value={choice.name}>{choice.label}</option> }
        </select>
      </label>
      <label>
        "Axes"
        <select value={@axes_choice} disabled={system == :cubic} on.change={choose_axes(value)}>
          for choice in Listed.all if choice.system == system {
            <option value={choice.name}>
              if choice == :cube { "All equal" } else { "Of {choice.name}" }
            </option>
          }
          if system != :cubic { <option value="own">"My own"</option> }
        </select>
      </label>
      if @axes_choice == "own" {
        <div class="both-columns"><OwnAxes key={system} system={system}/></div>
      }
      <label class="both-columns">
        "Class"
        <select
          value={bench.crystal.symmetry}
          on.change={bench.change(it => it.set_symmetry(value))}
        >
          for choice in Symmetry.all if choice.system == system {
            <option value={choice.name}>"{choice.label} ({choice.symbol})"</option>
          }
        </select>
      </label>
    </div>
  </section>
}

pub view TintPicker() {
  <div class="tints" role="group" aria-label="Tint">
    <span>"Tint"</span>
    for color in Tint.all {
      <button
        class="plain"
        aria-label={forms.capitalized(color.name)}
        aria-pressed={bench.crystal.tint == color}
        style.background-color="hsl({color.hue} {color.saturation}% 56%)"
        on.click={bench.change(it => it.tint = color)}
      ></button>
    }
  </div>
}
