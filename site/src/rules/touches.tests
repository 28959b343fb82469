fn responses(signals: [Signal]) -> List<Response> {
  var touch = Touch.off, found = List<Response>()
  for signal in signals {
    (next, response) = touch.after(signal)
    touch = next
    if response is some(it) { found.push(it) }
  }

  found
}

fn at(x: F64, y: F64) -> Position { Position { x, y } }

// A finger lands at 0, 0, where the slider's amount would be 7, and then these follow.
fn after_landing(rest: [Signal], stops_scroll: Bool = false) -> List<Response> {
  first: List<Signal> = [
    :pointer_down(Landing { at: at(0.0, 0.0), stops_scroll }),
    :touch_start,
    :offer(7),
  ]
  responses(first + rest + [Signal.touch_end])
}

test "the keys and the mouse set an amount at once" {
  landing = Landing { at: at(0.0, 0.0), stops_scroll: true }
  expect responses([:offer(1), :pointer_down(landing), :offer(2), :pointer_up(at(0.0, 90.0))])
    == [:pass_on(1), :pass_on(2)]
}

test "a tap sets its amount as it lifts, unless it strayed or only stopped a scroll" {
  expect after_landing([:pointer_up(at(0.0, 16.0))]) == [:hold_back, :release(7), :settle]
  expect after_landing([:pointer_up(at(0.0, 17.0))]) == [:hold_back, :settle]
  expect after_landing([:pointer_up(at(0.0, 0.0))], stops_scroll: true) == [:hold_back, :settle]
}

test "a drag sets amounts once it has gone sideways, and is taken back if it's interrupted" {
  expect after_landing([:pointer_move(at(20.0, 4.0)), :offer(8), :pointer_cancel])
    == [:hold_back, :hold_back, :settle]
  expect after_landing([:pointer_move(at(21.0, 4.0)), :offer(8), :pointer_cancel, :offer(9)])
    == [:hold_back, :release(7), :pass_on(8), :take_back, :hold_back, :settle]
}

test "a finger that lands during a scroll sets nothing, and the keys work after it" {
  expect responses([:touch_start, :offer(7), :touch_end, :offer(8)])
    == [:hold_back, :settle, :pass_on(8)]
}
