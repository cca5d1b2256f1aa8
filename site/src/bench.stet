// The crystal that's being worked on, and its history.
import router
import extra/undo
import ./crystal/code
import ./crystal/recipe { Recipe }
import ./crystal/specimens
import ./crystal/sweep { Sweep }

pub var crystal: Recipe = code.parse(router.query("crystal") else "") else specimens.all[0].recipe
pub live model = @crystal.cut()

// The family that the pointer is resting on.
pub var picked: Int? = none

var history = undo.History<Recipe>.new(max_steps: 200)

// The crystal as it was before the slide that's under way. All of a slide is a single step for
// Undo, which isn't recorded until its end, since it may yet be put back.
var before_slide: Recipe? = none

// Whether a family is on the move. One that a key is moving rests between its repeats.
pub var is_moving = false

pub live can_undo = @before_slide is not none or @history.can_undo()
pub live can_redo = @before_slide is none and @history.can_redo()

// The family whose slider is moving by itself.
pub var playing: Int? = none

task play {
  restart on @playing

  position = @playing else return
  path = Sweep(@crystal, position)
  began = await Window.next_frame()
  loop {
    distance = path.distance((await Window.next_frame() - began) / 1000.0)
    move_family(position, @crystal.layers_at(@crystal.families[position].facing, distance))
  }
}

pub fn toggle_play(position: Int) {
  was_playing = @playing == position
  settle()
  if not was_playing { @playing = position }
}

pub fn replace_with(next: Recipe) {
  settle()
  if next != @crystal { @history.record(replace(edit @crystal, next)) }
}

pub fn change(make_change: pure fn(edit Recipe)) {
  var next = copy @crystal
  make_change(edit next)
  replace_with(next)
}

pub fn slide(position: Int, layers: Int) {
  if @playing is not none { settle() }
  move_family(position, layers)
}

// The slide goes on, as the same step.
pub fn pause_slide() { @is_moving = false }

// A slider that ends where it began is no step, and leaves Redo as it was.
pub fn end_slide() {
  if @before_slide == @crystal { @before_slide = none }
  settle()
}

fn move_family(position: Int, layers: Int) {
  if layers == @crystal.families[position].layers { return }
  if @before_slide is none { @before_slide = @crystal }
  @is_moving = true
  @crystal.set_layers(position, layers)
}

pub fn pick(position: Int?) { @picked = position }

// Ends whatever refers to a family by its position, since the next change may move or remove it.
pub fn settle() {
  if @before_slide.take() is some(before) { @history.record(before) }
  @is_moving = false
  @playing = none
  @picked = none
}

pub fn step_back() {
  settle()
  @history.undo(edit @crystal)
}

pub fn step_forward() {
  settle()
  @history.redo(edit @crystal)
}
