// The crystal that's being worked on, and its history.
import router
import extra/undo
import ./crystal/code
import ./crystal/recipe { Recipe }
import ./crystal/specimens
import ./crystal/sweep { Sweep }

pub var crystal: Recipe = code.parse(router.query("crystal") else "") else specimens.all[0].recipe
pub live model = @crystal.cut()

// The family whose name has the pointer or the focus. The crystal's other faces are dimmed.
pub var lit_family: Int? = none

pub fn light_family(position: Int?) { @lit_family = position }

var history = undo.History<Recipe>.new(max_steps: 200)

// All of a slide is one step for Undo, which isn't recorded until it's over, since it may yet be
// taken back. views/slider.stet says what begins, pauses and ends one. Playing is a slide too.
data Slide { before: Recipe, is_paused: Bool = false }

var current_slide: Slide? = none

pub live is_moving = @current_slide is some(it) and not it.is_paused
pub live can_undo = @current_slide is not none or @history.can_undo()
pub live can_redo = @current_slide is none and @history.can_redo()

// The family whose slider is moving by itself.
pub var playing: Int? = none

task play {
  restart on @playing

  position = @playing else return
  path = Sweep(@crystal, position)
  began = await Window.next_frame()
  loop {
    distance = path.distance((await Window.next_frame() - began) / 1000.0)
    move_family(position, @crystal.layers_at(@crystal.families[position].facing, distance))
  }
}

pub fn toggle_play(position: Int) {
  was_playing = @playing == position
  settle()
  if not was_playing { @playing = position }
}

pub fn replace_with(next: Recipe) {
  settle()
  if next != @crystal { @history.record(replace(edit @crystal, next)) }
}

pub fn change(make_change: pure fn(edit Recipe)) {
  var next = copy @crystal
  make_change(edit next)
  replace_with(next)
}

pub fn slide(position: Int, layers: Int) {
  if @playing is not none { settle() }
  move_family(position, layers)
}

// Begins a slide, or goes on with the one that's under way.
fn move_family(position: Int, layers: Int) {
  if layers == @crystal.families[position].layers { return }
  if edit @current_slide is some(it) {
    it.is_paused = false
  } else {
    @current_slide = Slide { before: @crystal }
  }

  @crystal.set_layers(position, layers)
}

// The family has stopped for now, but its next move is part of the same step.
pub fn pause_slide() {
  if edit @current_slide is some(it) { it.is_paused = true }
}

// A slide that ends where it began, as one that's taken back does, is no step and keeps Redo.
pub fn end_slide() {
  if @current_slide?.before == @crystal { @current_slide = none }
  settle()
}

// This is where a slide is recorded as a step for Undo, so calling it cuts short any that's under
// way. It also ends whatever refers to a family by its position, since the next change may move or
// remove that family.
pub fn settle() {
  if @current_slide.take() is some(finished) { @history.record(finished.before) }
  @playing = none
  @lit_family = none
}

pub fn step_back() {
  settle()
  @history.undo(edit @crystal)
}

pub fn step_forward() {
  settle()
  @history.redo(edit @crystal)
}
