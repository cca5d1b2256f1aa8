// The large picture of the crystal, which can be turned by dragging or with the arrow keys.
import extra/gestures
import ../bench
import ../crystal/forms
import ../crystal/solid { Solid }
import ../drawing/peel
import ../drawing/picture { Pane, Picture }
import ../goniometer
import ../printing
import ../turntable
import ./gem { Gem, Leaves }
import ./notation { FaceLabel }

const degrees_a_pixel = 0.4
const degrees_a_press = 10.0

fn press(event: KeyEvent) {
  if event.alt or event.meta { return }
  match event.key {
    "ArrowLeft" => turntable.turn_by_hand(-degrees_a_press, 0.0)
    "ArrowRight" => turntable.turn_by_hand(degrees_a_press, 0.0)
    "ArrowUp" => turntable.turn_by_hand(0.0, -degrees_a_press)
    "ArrowDown" => turntable.turn_by_hand(0.0, degrees_a_press)
    else => return
  }

  event.prevent_default()
}

pub view Specimen(model: Solid) {
  var pointers = gestures.Pointers.new()
  live drawn = Picture(model, turntable.eye, picked_edges: goniometer.picked_edges)

  <svg
    class="specimen"
    viewBox="-104 -104 208 208"
    role="img"
    aria-label="The crystal. Drag it, or use the arrow keys, to turn it."
    tabindex="0"
    on.keydown={press(event)}
    on.pointerdown={@pointers.press(event)}
    on.pointermove={
      motion = @pointers.move(event) else return
      turntable.turn_by_hand(motion.dx * degrees_a_pixel, motion.dy * degrees_a_pixel)
    }
    on.pointerup={@pointers.lift(event)}
    on.pointercancel={@pointers.cancel(event)}
  >
    if turntable.unfolded > 0 and printing.pattern is some(pattern) {
      panes =
        peel.panes(model, pattern, turntable.eye, F64(turntable.unfolded) / F64(turntable.flat))
      <Leaves
        panes={panes}
        color={bench.crystal.tint}
        lit_family={bench.lit_family}
        picked_edges={goniometer.picked_edges}
      />
    } else {
      <Gem drawn={@drawn} color={bench.crystal.tint} lit_family={bench.lit_family}/>
      if turntable.shows_indices { <Labels panes={@drawn.panes}/> }
    }
  </svg>
}

view Labels(panes: [Pane]) {
  <g class="labels">
    for i, pane in panes key i {
      spot = pane.label_spot(5.0) else continue
      symbol = forms.symbol(bench.crystal.symmetry.system, pane.facet.plane.facing)
      <FaceLabel symbol={symbol} x={spot.x} y={spot.y} size={5.5}/>
    }
  </g>
}
