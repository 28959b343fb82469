// A browser moves a slider as soon as a finger lands on it, before it knows whether the finger will
// scroll the page. So a finger's moves are held back until it has tapped, or gone sideways.
import browser
import ../studio

// How many pixels a finger can wander before a browser decides which way it's going.
const wobble = 16.0

// A finger that lands this soon after the page has moved is there to stop it.
const coasting_time = 150ms

var last_scroll: MonotonicTime? = none

task follow_scrolling {
  loop {
    await Window.wait_for(["scroll"])
    @last_scroll = Clock.monotonic()
  }
}

data Landing { x: F64, y: F64, stops_scroll: Bool }

// How far a pointer has gone sideways, and how far up or down.
fn Landing.travel(self, pointer: PointerEvent) -> (F64, F64) {
  ((pointer.client_x - @x).abs(), (pointer.client_y - @y).abs())
}

// While a finger is held back, this has the amount that it would have set.
type Finger = off | held_back(Int?) | sliding

// `reading` is the amount in words, with its unit.
pub view Slider(label: Str, reading: Str, least: Int, most: Int, amount: Int, on.slide: Int) {
  var field: HTMLInputElement? = none
  var finger = Finger.off
  var landing: Landing? = none

  fn put_handle_at(stop: Int) {
    if @field is some(input) { input.value = "{stop}" }
  }

  fn hear(offered: Int) {
    if @finger is :held_back(_) {
      @finger = :held_back(offered)
      put_handle_at(amount)
    } else {
      on.slide(offered)
    }
  }

  fn start_sliding() {
    :held_back(held) = @finger else return
    @finger = :sliding
    offered = held else return
    put_handle_at(offered)
    on.slide(offered)
  }

  fn land(pointer: PointerEvent) {
    stops_scroll = @last_scroll is some(time) and Clock.monotonic() - time < coasting_time
    @landing = Landing { x: pointer.client_x, y: pointer.client_y, stops_scroll }
  }

  fn follow(pointer: PointerEvent) {
    from = @landing else return
    (across, along) = from.travel(pointer)
    if across > along + wobble { start_sliding() }
  }

  fn lift(pointer: PointerEvent) {
    from = @landing.take() else return
    (across, along) = from.travel(pointer)
    if along <= max(across, wobble) and not from.stops_scroll { start_sliding() }
  }

  // The browser has taken the finger to scroll with, but may go on moving the handle.
  fn give_way() {
    @landing = none
    if @finger != :sliding { return }
    @finger = :held_back(none)
    studio.abandon()
  }

  fn end_touch() {
    @finger = :off
    studio.settle()
  }

  // With this handler on the field itself, Stet would capture the mouse that drags the handle.
  <label class="slider" on.pointermove={follow(event)}>
    <span>{label}</span>
    <small>{reading}</small>
    <input
      type="range"
      aria-label={label}
      aria-valuetext={reading}
      min={least}
      max={most}
      value={amount}
      on.mount={@field = element}
      on.input={hear(value)}
      on.change={studio.settle()}
      on.blur={studio.settle()}
      on.pointerdown={land(event)}
      on.pointerup={lift(event)}
      on.pointercancel={give_way()}
      // A finger that lands during a scroll sends only these, and none of a pointer's events.
      on.touchstart={@finger = :held_back(none)}
      on.touchend={end_touch()}
      on.touchcancel={end_touch()}
    />
  </label>
}
