import widgets/shortcuts
import widgets/toasts
import widgets/tooltips
import ./bench
import ./views/angle_table { AngleTable }
import ./views/families { Families }
import ./views/gem { Sheen }
import ./views/masthead { Masthead }
import ./views/paper_panel { PaperPanel }
import ./views/sheets { Printout }
import ./views/shelf { Shelf }
import ./views/stage { Stage }
import ./views/symmetry_panel { SymmetryPanel, TintPicker }

type Step = back | forward

const commands = [
  shortcuts.Command { id: Step.back, label: "Undo", keys: "mod+z" },
  shortcuts.Command { id: Step.forward, label: "Redo", keys: "mod+shift+z" },
]

view Page() {
  var listener = shortcuts.Listener()

  <div
    class="cabinet dark"
    on.keydown={
      step = @listener.press(event, commands) else return
      if step == :back { bench.step_back() } else { bench.step_forward() }
    }
  >
    <Masthead/>
    <Shelf/>
    <main class="bench">
      <div class="drawer controls"><SymmetryPanel/><Families/><TintPicker/></div>
      <Stage/>
      <AngleTable/>
      <PaperPanel/>
    </main>
    <Printout/>
    <Sheen/>
    <tooltips.Tooltips/>
    <toasts.ToastList/>
  </div>
}
