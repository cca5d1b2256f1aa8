// How the specimen is being shown, which has no bearing on its shape.
import ./drawing/camera { Camera }

const degrees_a_second = 9.0
const milliseconds_to_unfold = 2200.0

pub const flat = 500

pub var eye = Camera {}
pub var is_spinning = not prefers_less_motion()
pub var shows_indices = false

// How far the crystal is unfolded, from 0 to `flat`.
pub var unfolded = 0

// Where it's going to, while it folds or unfolds by itself.
var unfolding_to: Int? = none

pub live is_opening = (@unfolding_to else @unfolded) > flat / 2

task spin {
  run while @is_spinning and @unfolded == 0

  var last_frame = await Window.next_frame()
  loop {
    now = await Window.next_frame()

    // A hidden tab gets no frames, so the gap is limited.
    @eye = @eye.moved(degrees_a_second * min(now - last_frame, 100.0) / 1000.0, 0.0)
    last_frame = now
  }
}

task unfold {
  restart on @unfolding_to

  (from, to) = (F64(@unfolded), F64(@unfolding_to else return))
  began = await Window.next_frame()
  var progress = 0.0
  while progress < 1.0 {
    progress = min((await Window.next_frame() - began) / milliseconds_to_unfold, 1.0)
    eased = progress * progress * (3.0 - 2.0 * progress)
    @unfolded = (from + (to - from) * eased).round().to_int_clamped()
  }

  @unfolding_to = none
}

fn prefers_less_motion() -> Bool { Window.matches_media("(prefers-reduced-motion: reduce)") }

pub fn toggle_unfolded() {
  target = if @is_opening { 0 } else { flat }
  if prefers_less_motion() { unfold_by_hand(target) } else { @unfolding_to = target }
}

pub fn unfold_by_hand(amount: Int) {
  @unfolding_to = none
  @unfolded = amount
}

// A crystal that's been turned by hand stays where it's left.
pub fn turn_by_hand(turn: F64, tilt: F64) {
  @is_spinning = false
  @eye = @eye.moved(turn, tilt)
}

pub fn toggle_spin() { @is_spinning = not @is_spinning }

pub fn toggle_indices() { @shows_indices = not @shows_indices }
