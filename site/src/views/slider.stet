// The browser's slider, made safe to scroll from. The browser moves a slider as soon as a finger
// lands on it, before anyone can tell whether that's a tap, a drag or the start of a scroll.

type Finger = off | landed | moving | scrolling

// `on.slide` hears each new value, and `on.rest` hears the end of a drag, a tap or a key's move.
pub view Slider(amount: Int, on.slide: Int, on.rest, ...input) {
  var finger = Finger.off

  // Where the finger landed, which only counts if it turns out to be a tap.
  var landing: Int? = none

  // The value before this slide, from its first change until it rests.
  var origin: Int? = none

  fn slide(to: Int) {
    if @origin is none { @origin = amount }
    @landing = none
    on.slide(to)
  }

  fn rest() {
    @origin = none
    on.rest()
  }

  // The browser can take a touch away after it has begun to slide.
  fn take_back() {
    @landing = none
    on.slide(@origin else return)
    rest()
  }

  // A tap or a drag has ended with a pointerup by now, so anything that's left was a scroll.
  fn lift() {
    take_back()
    @finger = :off
  }

  <input
    type="range"
    value={amount}
    on.input={match @finger {
      :off | :moving => slide(value)
      :landed => @landing = value
      :scrolling => {}
    }}
    on.change={if @origin is not none { rest() }}
    // A slider that's let go where it started sends no change.
    on.pointerup={
      if @landing is some(tapped) { slide(tapped) }
      rest()
    }
    on.pointercancel={
      if @finger == :off {
        rest()
      } else {
        take_back()
        @finger = :scrolling
      }
    }
    on.touchstart={
      if @finger == :off {
        @finger = :landed
        @origin = none
      }
    }
    on.touchmove={if @finger == :landed { @finger = :moving }}
    on.touchend={lift()}
    on.touchcancel={lift()}
    ...
  />
}
