// The preview of the net, and the controls for printing it.
import icons { Icon }
import extra/zoomable { Zoomable }
import ../bench
import ../paper/lettering { least_type }
import ../paper/net { Net, fiddly_edge }
import ../paper/sheet { Sheet }
import ../paper/stencil { largest_model, smallest_model }
import ../paper/tab { least_depth }
import ../printing
import ./sheets { SheetView }
import ./slider { Slider }

pub view PaperPanel() {
  <section class="drawer paper" aria-label="Paper model">
    <header>
      <h2 class="step">"Fold it from paper"</h2>
      <button
        class="primary"
        disabled={printing.pattern is none}
        on.click={
          bench.settle()
          Window.print()
        }
      >
        <Icon name={icons.printer}/>"Print"
      </button>
    </header>
    if printing.pattern is some(pattern) {
      <Settings pattern={pattern}/>
      <Preview pattern={pattern} sheets={printing.sheets}/>
    } else {
      <p class="hint">"The net will be here once the faces close."</p>
    }
  </section>
}

view Settings(pattern: Net) {
  <div class="settings">
    <Slider
      class="sizer"
      aria-label="Model size"
      min={smallest_model}
      max={largest_model}
      step="5"
      amount={printing.size}
      on.slide={printing.set_size(value)}
    />
    <span class="size">"{printing.size} mm from tip to tip"</span>
  </div>
  <div class="settings">
    <span class="tally">
      "{pattern.pieces.with_noun("piece")} and {pattern.tabs.with_noun("tab")}, on "
      {Int(pattern.sheets.size).with_noun("sheet")}
    </span>
  </div>
  <div class="settings switches">
    <label>
      <input
        type="checkbox"
        role="switch"
        checked={printing.is_tinted}
        on.change={printing.set_tinted(checked)}
      />
      "In color"
    </label>
    <label>
      <input
        type="checkbox"
        role="switch"
        checked={printing.is_side_in}
        on.change={printing.set_side_in(checked)}
      />
      "Printed side in"
    </label>
  </div>
}

view Preview(pattern: Net, sheets: [Sheet]) {
  var wanted: Size = 0

  // The net can lose sheets while a late one is showing.
  count = sheets.size
  shown = min(@wanted, count - 1)

  if count > 1 {
    <div class="pager">
      <button
        class="ghost icon small"
        aria-label="Previous sheet"
        disabled={shown == 0}
        on.click={@wanted = shown - 1}
      >
        <Icon name={icons.chevron_left}/>
      </button>
      <span>"Sheet {shown + 1} of {count}"</span>
      <button
        class="ghost icon small"
        aria-label="Next sheet"
        disabled={shown == count - 1}
        on.click={@wanted = shown + 1}
      >
        <Icon name={icons.chevron_right}/>
      </button>
    </div>
  }
  if pattern.needs_warning() { <Warning pattern={pattern}/> }
  <Zoomable
    class="preview light"
    label="The net"
    index={shown}
    count={count}
    on.swipe={@wanted = value}
  >
    <SheetView paper={sheets[shown]} number={shown + 1} count={count}/>
  </Zoomable>
}

view Warning(pattern: Net) {
  short = pattern.short_tabs()
  have_numbers = if short == 1 { "has a number" } else { "have numbers" }

  <p class="hint fiddly">
    if short > 0 {
      "{short.with_noun("tab is", "tabs are")} under {least_depth.to_fixed(0)} mm deep or "
      "{have_numbers} under {least_type.to_fixed(1)} mm. "
    }
    if pattern.shortest_edge < fiddly_edge {
      "Some edges are under {fiddly_edge.to_fixed(0)} mm, and will be hard to fold. "
    }
    "Try a larger model, or let the smallest faces grow out."
  </p>
}
