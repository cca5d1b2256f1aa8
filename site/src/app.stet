import icons { Icon }
import widgets/shortcuts
import widgets/tooltips
import ./bench
import ./views/families { Families }
import ./views/gem { Sheen }
import ./views/paper_panel { PaperPanel }
import ./views/sheets { Printout }
import ./views/shelf { Shelf }
import ./views/stage { Stage }
import ./views/symmetry_panel { SymmetryPanel, TintPicker }

type Step = back | forward

const commands = [
  shortcuts.Command { id: Step.back, label: "Undo", keys: "mod+z" },
  shortcuts.Command { id: Step.forward, label: "Redo", keys: "mod+shift+z" },
]

view Page() {
  var listener = shortcuts.Listener()

  <div
    class="cabinet dark"
    on.keydown={
      step = @listener.press(event, commands) else return
      if step == :back { bench.step_back() } else { bench.step_forward() }
    }
  >
    <Masthead/>
    <Shelf/>
    <main class="bench">
      <div class="drawer controls"><SymmetryPanel/><Families/><TintPicker/></div>
      <Stage/>
      <PaperPanel/>
    </main>
    <Printout/>
    <Sheen/>
    <tooltips.Tooltips/>
  </div>
}

view Masthead() {
  <header class="masthead">
    <h1>"A Cabinet of Crystals"</h1>
    <p>"Grow a crystal face by face, then fold it from paper."</p>
    <div class="tools">
      <button
        class="ghost icon"
        aria-label="Undo"
        data-tip="Undo"
        disabled={not bench.history.can_undo()}
        on.click={bench.step_back()}
      >
        <Icon name={icons.undo_2}/>
      </button>
      <button
        class="ghost icon"
        aria-label="Redo"
        data-tip="Redo"
        disabled={not bench.history.can_redo()}
        on.click={bench.step_forward()}
      >
        <Icon name={icons.redo_2}/>
      </button>
    </div>
  </header>
}
