// The browser's slider, with its events sorted into slides. A slide is all that one drag, one tap
// or one held key does to the slider.
//
// - It begins with its first new value. `on.slide` hears that one, and each that follows.
// - It pauses after each repeat of a key that's still held, which `on.pause` hears.
// - It ends when the pointer lets go and no key is held, or when the last held key is let go or
//   loses the focus. `on.end` hears that, and also a press that moved nothing.
// - It's taken back if the browser takes its touch away. It slides to where it began, and ends.
//
// A touch that scrolls the page is no slide, and none of the handlers hears of it.

// The browser moves a slider as soon as a finger lands on it, before anyone can tell whether that's
// a tap, a drag or the start of a scroll.
type Finger = off | landed | moving | scrolling

const sliding_keys = [
  "ArrowLeft", "ArrowRight", "ArrowUp", "ArrowDown", "PageUp", "PageDown", "Home", "End",
]

pub view Slider(amount: Int, on.slide: Int, on.pause, on.end, ...input) {
  var finger = Finger.off
  var held_keys = Set<Text>()

  // The value under a finger that has landed, which only counts if it turns out to be a tap.
  var tap_value: Int? = none

  // The value that taking back would restore. It's none unless the slider is on the move.
  var moved_from: Int? = none

  fn begin_or_go_on(to: Int) {
    if @moved_from is none { @moved_from = amount }
    @tap_value = none
    on.slide(to)
  }

  fn pause_or_end() {
    @moved_from = none
    if @held_keys.is_empty() { on.end() } else { on.pause() }
  }

  fn end_if_last_key(key: Str) {
    if @held_keys.swap_remove(key) and @held_keys.is_empty() { on.end() }
  }

  fn take_back() {
    @tap_value = none
    on.slide(@moved_from else return)
    pause_or_end()
  }

  // A tap or a drag has ended with a pointerup by now, so anything that's left was a scroll.
  fn lift_finger() {
    take_back()
    @finger = :off
  }

  <input
    type="range"
    value={amount}
    on.input={match @finger {
      :off | :moving => begin_or_go_on(value)
      :landed => @tap_value = value
      :scrolling => {}
    }}
    on.change={if @moved_from is not none { pause_or_end() }}
    // A slider that's let go where it started sends no change.
    on.pointerup={
      if @tap_value is some(tapped) { begin_or_go_on(tapped) }
      pause_or_end()
    }
    on.pointercancel={
      if @finger == :off {
        pause_or_end()
      } else {
        take_back()
        @finger = :scrolling
      }
    }
    on.touchstart={
      if @finger == :off {
        @finger = :landed
        @moved_from = none
      }
    }
    on.touchmove={if @finger == :landed { @finger = :moving }}
    on.touchend={lift_finger()}
    on.touchcancel={lift_finger()}
    on.keydown={if sliding_keys.has(event.key) { @held_keys.add(event.key) }}
    on.keyup={end_if_last_key(event.key)}
    // A key that's let go elsewhere sends no keyup here.
    on.blur={for key in copy @held_keys { end_if_last_key(key) }}
    ...
  />
}
