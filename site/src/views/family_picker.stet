// The dialog for adding a family, which shows what each common one would do to the crystal.
import icons { Icon }
import widgets/dialog
import ../bench
import ../crystal/advice { Suggestion }
import ../crystal/code
import ../crystal/forms
import ../crystal/miller { Miller }
import ../crystal/recipe { Recipe, Refusal }
import ./gem { Thumbnail }
import ./notation { Indices }

pub view FamilyPicker(on.close) {
  live offered = advice.suggestions(bench.crystal)

  fn choose(next: Recipe) {
    bench.replace_with(next)
    on.close()
  }

  <dialog.Dialog class="picker" aria-label="Choose a family" on.close={on.close()}>
    <header>
      <h2 class="step">"Which faces would you like?"</h2>
      <button class="ghost icon" aria-label="Close" on.click={on.close()}>
        <Icon name={icons.x}/>
      </button>
    </header>
    <div class="choices">
      for i, suggestion in @offered key i {
        <Choice suggestion={suggestion} on.choose={choose(value)}/>
      }
    </div>
    <OwnIndices on.choose={choose(value)}/>
  </dialog.Dialog>
}

view Choice(suggestion: Suggestion, on.choose: Recipe) {
  Suggestion { facing, crystal } = suggestion

  <button class="plain choice" on.click={on.choose(crystal)}>
    <Thumbnail crystal={crystal} lit_family={crystal.families.size - 1}/>
    <span class="choice-name">{forms.capitalized(forms.name(crystal.symmetry, facing))}</span>
    <Indices symbol={forms.symbol(crystal.symmetry.system, facing)}/>
  </button>
}

view OwnIndices(on.choose: Recipe) {
  var indices: List<Text> = ["", "", ""]
  var problem = ""

  fn add() {
    [h, k, l] = @indices.filter_map(it => code.parse_index(it)) else {
      @problem = explain(:too_steep, bench.crystal)
      return
    }

    next = advice.with_family(bench.crystal, Miller(h, k, l)) catch refusal {
      @problem = explain(refusal, bench.crystal)
      return
    }

    on.choose(next)
  }

  <form on.submit={add()} on.input={@problem = ""}>
    <span>"Or type Miller indices"</span>
    for i, letter in ["h", "k", "l"] key i {
      <input aria-label={letter} placeholder={letter} autocomplete="off" value={edit @indices[i]}/>
    }
    <button>"Add"</button>
    if forms.has_four_axes(bench.crystal.symmetry.system) {
      <p class="hint">
        "Leave out the third of the four indices, which follows from the first two."
      </p>
    }
    <p class="danger" role="alert">{@problem}</p>
  </form>
}

fn explain(refusal: Refusal, crystal: Recipe) -> Text {
  match refusal {
    :full => "There's no room for another family."
    :no_direction => "0 0 0 doesn't face any way. Change one of them."
    :too_steep =>
      "Type three whole numbers, from -{recipe.largest_index} to {recipe.largest_index}."
    :repeat(twin) => {
      name = forms.name(crystal.symmetry, crystal.families[twin].facing)
      "That face belongs to the {name}, which you already have."
    }
  }
}
