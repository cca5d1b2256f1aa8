// The crystal that's being worked on, and its history.
import extra/undo
import ./crystal/recipe { Recipe }
import ./crystal/specimens

pub var crystal: Recipe = specimens.all[0].recipe
pub live model = @crystal.cut()

// The family that the pointer is resting on.
pub var picked: Int? = none

pub var history = undo.History<Recipe>.new(max_steps: 200)

// The family whose slider is being moved. All of one slide is a single step for Undo.
var sliding: Int? = none

pub fn replace_with(next: Recipe) {
  settle()
  if next != @crystal { @history.record(replace(edit @crystal, next)) }
}

pub fn change(make_change: pure fn(edit Recipe)) {
  var next = copy @crystal
  make_change(edit next)
  replace_with(next)
}

pub fn slide(position: Int, layers: Int) {
  if layers == @crystal.families[position].layers { return }
  if @sliding != position { @history.record(@crystal) }
  @sliding = position
  @crystal.set_layers(position, layers)
}

pub fn pick(position: Int?) { @picked = position }

// Ends whatever refers to a family by its position, since the next change may move or remove it.
pub fn settle() {
  @sliding = none
  @picked = none
}

pub fn step_back() {
  settle()
  @history.undo(edit @crystal)
}

pub fn step_forward() {
  settle()
  @history.redo(edit @crystal)
}
