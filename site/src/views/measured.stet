import browser
import ../pictures/layout { Extent }

// A frame for a canvas, which keeps `room` up to date with its own size.
pub view Measured(edit room: Extent, children: view(), ...div) {
  fn watch(frame: HTMLElement) { ResizeObserver(_ => @room = size_of(frame)).observe(frame) }

  <div class="picture" on.mount={watch(element)} ...>children()</div>
}

fn size_of(frame: HTMLElement) -> Extent {
  Extent { width: F64(frame.client_width), height: F64(frame.client_height) }
}
