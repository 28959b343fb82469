import browser
import ../rules/touches { Landing, Position, Signal, Touch }
import ../studio

// A finger that lands this soon after the page has moved is there to stop it.
const coasting_time = 150ms

var last_scroll: MonotonicTime? = none

task follow_scrolling {
  loop {
    await Window.wait_for(["scroll"])
    @last_scroll = Clock.monotonic()
  }
}

fn position_of(pointer: PointerEvent) -> Position {
  Position { x: pointer.client_x, y: pointer.client_y }
}

fn landing_of(pointer: PointerEvent) -> Landing {
  stops_scroll = @last_scroll is some(time) and Clock.monotonic() - time < coasting_time
  Landing { at: position_of(pointer), stops_scroll }
}

// `reading` is the amount in words, with its unit.
pub view Slider(label: Str, reading: Str, least: Int, most: Int, amount: Int, on.slide: Int) {
  var field: HTMLInputElement? = none
  var touch = Touch.off

  fn put_handle_at(stop: Int) {
    if @field is some(input) { input.value = "{stop}" }
  }

  fn hear(signal: Signal) {
    (next, response) = @touch.after(signal)
    @touch = next
    wanted = response else return
    match wanted {
      :pass_on(offered) => on.slide(offered)
      :hold_back => put_handle_at(amount)
      :release(held) => {
        put_handle_at(held)
        on.slide(held)
      }
      :take_back => studio.abandon()
      :settle => studio.settle()
    }
  }

  // With this handler on the field itself, Stet would capture the mouse that drags the handle.
  <label class="slider" on.pointermove={hear(:pointer_move(position_of(event)))}>
    <span>{label}</span>
    <small>{reading}</small>
    <input
      type="range"
      aria-label={label}
      aria-valuetext={reading}
      min={least}
      max={most}
      value={amount}
      on.mount={@field = element}
      on.input={hear(:offer(value))}
      on.change={studio.settle()}
      on.blur={studio.settle()}
      on.pointerdown={hear(:pointer_down(landing_of(event)))}
      on.pointerup={hear(:pointer_up(position_of(event)))}
      on.pointercancel={hear(:pointer_cancel)}
      on.touchstart={hear(:touch_start)}
      on.touchend={hear(:touch_end)}
      on.touchcancel={hear(:touch_end)}
    />
  </label>
}
