// A slider for each family of faces.
import icons { Icon }
import ../bench
import ../crystal/advice
import ../crystal/caption { Share }
import ../crystal/forms
import ../crystal/recipe { Recipe }
import ./family_picker { FamilyPicker }
import ./notation { Indices }
import ./slider { Slider }

pub view Families() {
  var is_adding = false
  live shares = bench.model.map(model => caption.shares(bench.crystal, model))

  <section class="stack" aria-label="Families of faces">
    <h2 class="step">"Grow its faces"</h2>
    <p class="hint">
      "The faster a family grows, the farther its faces get from the center, and the smaller "
      "they become. On the dashes, they're gone."
    </p>
    <ul tabindex="-1">
      for position in 0..bench.crystal.families.size {
        <Row crystal={bench.crystal} position={position} share={@shares.map(it => it[position])}/>
      }
    </ul>
    if bench.crystal.families.size == 1 {
      <p class="hint">
        "One family keeps its shape however it grows. Give it another to compete with."
      </p>
    }
    is_full = bench.crystal.families.size >= recipe.most_families
    <button
      disabled={is_full}
      on.click={
        bench.settle()
        @is_adding = true
      }
    >
      <Icon name={icons.plus}/>"Add a family"
    </button>
    if is_full {
      <p class="hint">
        "A crystal can have {recipe.most_families} families. Remove one to add another."
      </p>
    }
    if @is_adding { <FamilyPicker on.close={@is_adding = false}/> }
  </section>
}

view Row(crystal: Recipe, position: Int, share: Share?) {
  family = crystal.families.get(position) else return
  name = forms.name(crystal.symmetry, family.facing)
  symbol = forms.symbol(crystal.symmetry.system, family.facing)
  (least, most) = crystal.range(family.facing)
  distance = crystal.distance(family.facing, family.layers).to_fixed(2)

  <li
    class="family"
    class.gone={share?.faces == 0}
    style.--hue="hsl({crystal.tint.hue_of(position)} {crystal.tint.saturation}% 62%)"
    style.--shows="{showing_percent(crystal, position)}%"
  >
    <h3
      tabindex="0"
      on.pointerenter={bench.light_family(position)}
      on.pointerleave={bench.light_family(none)}
      on.focus={bench.light_family(position)}
      on.blur={bench.light_family(none)}
    >
      <span class="form-name">{forms.capitalized(name)}</span> " " <Indices symbol={symbol}/>
    </h3>
    if share is not none and crystal.families.size > 1 {
      <PlayButton position={position} family="{name} {symbol}"/>
    }
    <button
      class="ghost icon small"
      aria-label="Remove {name} {symbol}"
      data-tip="Remove"
      on.click={bench.change(it => it.remove(position))}
    >
      <Icon name={icons.x}/>
    </button>
    <Slider
      class="growth"
      aria-label="Distance of {name} {symbol}"
      aria-valuetext={distance}
      min={least}
      max={most}
      amount={family.layers}
      on.slide={bench.slide(position, value)}
      on.pause={bench.pause_slide()}
      on.end={bench.end_slide()}
    />
    <p>
      <span class="share">{describe(crystal, position, share)}</span>
      <span class="distance">"at {distance}"</span>
    </p>
  </li>
}

view PlayButton(position: Int, family: Str) {
  is_playing = bench.playing == position

  <button
    class="ghost icon small play"
    aria-label={if is_playing { "Pause {family}" } else { "Play {family}" }}
    data-tip={if is_playing { "Pause" } else { "Watch it come and go" }}
    on.click={bench.toggle_play(position)}
  >
    <Icon name={if is_playing { icons.pause } else { icons.play }}/>
  </button>
}

// How far along its slider a family has faces.
fn showing_percent(crystal: Recipe, position: Int) -> F64 {
  limit = advice.vanishing_distance(crystal, position) else return 100.0
  (100.0 * (limit - recipe.nearest) / (recipe.farthest - recipe.nearest)).clamp(0.0, 100.0)
    .round_to(1)
}

fn describe(crystal: Recipe, position: Int, share: Share?) -> Text {
  Share { faces, percent } = share else return "Not closed yet"
  if faces == 0 {
    return if crystal.has_twin(position) { "Repeats another family" } else { "Grown out" }
  }

  amount = if percent < 1.0 { "under 1" } else { percent.to_fixed(0) }
  "{faces.with_noun("face")}, {amount}% of the surface"
}
