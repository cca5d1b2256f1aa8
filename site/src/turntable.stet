// How the specimen is being shown, which has no bearing on its shape.
import ./drawing/camera { Camera }

const degrees_a_second = 9.0

pub var eye = Camera {}
pub var is_spinning = not Window.matches_media("(prefers-reduced-motion: reduce)")
pub var shows_indices = false

task spin {
  run while @is_spinning

  var last_frame = await Window.next_frame()
  loop {
    now = await Window.next_frame()

    // A hidden tab gets no frames, so the gap is limited.
    @eye = @eye.moved(degrees_a_second * min(now - last_frame, 100.0) / 1000.0, 0.0)
    last_frame = now
  }
}

// A crystal that's been turned by hand stays where it's left.
pub fn turn_by_hand(turn: F64, tilt: F64) {
  @is_spinning = false
  @eye = @eye.moved(turn, tilt)
}

pub fn toggle_spin() { @is_spinning = not @is_spinning }

pub fn toggle_indices() { @shows_indices = not @shows_indices }
