// The middle of the page: the specimen, with its name and its counts.
import icons { Icon }
import ../bench
import ../crystal/advice
import ../crystal/caption { Caption }
import ../crystal/solid { Solid }
import ../turntable
import ./naming { NameDialog }
import ./slider { Slider }
import ./specimen { Specimen }

pub view Stage() {
  color = bench.crystal.tint

  <section
    class="stage"
    aria-label="The specimen"
    style.--glow="hsl({color.hue} {color.saturation}% 45% / 0.26)"
  >
    <Heading/>
    if bench.model is some(model) {
      <Specimen model={model}/>
      <Counts model={model}/>
      <Toolbar/>
    } else {
      <Unclosed/>
    }
  </section>
}

view Heading() {
  var is_naming = false
  live words = bench.model.map(model => Caption(bench.crystal, model))

  // An open crystal has no forms to be called by, but it keeps its name.
  live title = if @words is some(words) { words.title } else { bench.crystal.name.title() }

  <div class="heading">
    <div class="title">
      if @title is some(title) {
        <h2 dir="auto" class.long={bench.crystal.name.text.char_count() > 20}>{title}</h2>
      }
      <button
        class="ghost icon small"
        aria-label="Name this crystal"
        data-tip="Name this crystal"
        on.click={@is_naming = true}
      >
        <Icon name={icons.pencil}/>
      </button>
    </div>
    if @words is some(words) { <p class="note">{words.note}</p> }
  </div>
  if @is_naming { <NameDialog on.close={@is_naming = false}/> }
}

view Toolbar() {
  <div class="toolbar">
    <button
      class="ghost small"
      disabled={turntable.unfolded > 0}
      aria-pressed={turntable.is_spinning}
      on.click={turntable.toggle_spin()}
    >
      <Icon name={icons.rotate_3d}/>"Spin"
    </button>
    <button
      class="ghost small"
      disabled={turntable.unfolded > 0}
      aria-pressed={turntable.shows_indices}
      on.click={turntable.toggle_indices()}
    >
      <Icon name={icons.tag}/>"Indices"
    </button>
    <button class="small fold" on.click={turntable.toggle_unfolded()}>
      <Icon name={icons.origami}/>
      if turntable.is_opening { "Fold up" } else { "Unfold" }
    </button>
    <Slider
      class="unfolder"
      aria-label="How far unfolded"
      max={turntable.flat}
      amount={turntable.unfolded}
      on.slide={turntable.unfold_by_hand(value)}
    />
  </div>
}

view Counts(model: Solid) {
  (corners, edges, faces) = (model.corners.size, model.edges.size, model.faces.size)

  <p class="euler">
    <b>"{corners}"</b> " corners − " <b>"{edges}"</b> " edges + " <b>"{faces}"</b> " faces = "
    <b>"{corners - edges + faces}"</b>
  </p>
}

view Unclosed() {
  live mended = advice.closed(bench.crystal)

  <div class="unclosed" role="status">
    if bench.crystal.families.is_empty() {
      <h2>"No faces yet"</h2>
      <p>"Add a family of faces, or begin with a plain shape."</p>
    } else {
      <h2>"These faces don't close"</h2>
      <p>"They leave a side open, like a tube with no ends, so the crystal would go on forever."</p>
    }
    if @mended is some(mended) {
      <button on.click={bench.replace_with(mended)}>"Add faces that close it"</button>
    } else {
      <p>"Remove a family, to make room for those that would close it."</p>
    }
  </div>
}
