// When a finger sets a slider. A browser moves the handle as soon as a finger lands, before it
// knows whether the finger will scroll the page. So the amounts that it offers are held back until
// the finger has tapped, or gone sideways.

// How many pixels a finger can wander before a browser decides which way it's going.
const wobble = 16.0

pub data Position { x: F64, y: F64 }
pub data Landing { at: Position, stops_scroll: Bool }

fn Landing.is_drag(self, to: Position) -> Bool {
  (to.x - @at.x).abs() > (to.y - @at.y).abs() + wobble
}

// A short nudge sideways counts too.
fn Landing.is_tap(self, to: Position) -> Bool {
  (to.y - @at.y).abs() <= max((to.x - @at.x).abs(), wobble) and not @stops_scroll
}

// `held` is the amount that the finger would have set.
pub type Touch =
  // No finger is on the slider, so the mouse and the keys set it freely.
  | off
  // So they do while a pointer is down that isn't yet known to be a finger.
  | pressed(Landing)
  | undecided(Landing, held: Int?)
  // The finger began, joined or stopped a scroll, though the browser may go on moving the handle.
  | scrolling(held: Int?)
  | sliding(Landing)
  // It has tapped or slid, and its touch is about to end.
  | lifted

// A finger sends a pointer's events and a touch's, with the pointer's first at each end. One that
// lands during a scroll sends only a touch's.
pub type Signal =
  | pointer_down(Landing)
  | touch_start
  | offer(Int)
  | pointer_move(Position)
  | pointer_up(Position)
  | pointer_cancel
  | touch_end

// What the slider has to do. Only `pass_on` and `release` set an amount.
pub type Response = pass_on(Int) | hold_back | release(Int) | take_back | settle

pub fn Touch.after(self, signal: Signal) -> (Touch, Response?) {
  match signal {
    :pointer_down(landing) => match self {
      :off | :pressed(_) => (:pressed(landing), none)
      :undecided(_, held) | :scrolling(held) => (:undecided(landing, held), none)
      :sliding(_) | :lifted => (:sliding(landing), none)
    }
    :touch_start => match @landing() {
      some(landing) => (:undecided(landing, none), none)
      none => (:scrolling(none), none)
    }
    :offer(amount) => match self {
      :undecided(landing, _) => (:undecided(landing, amount), :hold_back)
      :scrolling(_) => (:scrolling(amount), :hold_back)
      else => (self, :pass_on(amount))
    }
    :pointer_move(to) => match self {
      :undecided(landing, held) if landing.is_drag(to) => (:sliding(landing), released(held))
      else => (self, none)
    }
    :pointer_up(to) => match self {
      :undecided(landing, held) if landing.is_tap(to) => (:lifted, released(held))
      :undecided(_, held) | :scrolling(held) => (:scrolling(held), none)
      :sliding(_) | :lifted => (:lifted, none)
      :off | :pressed(_) => (:off, none)
    }
    // The browser has taken the finger to scroll with.
    :pointer_cancel => match self {
      :sliding(_) | :lifted => (:scrolling(none), :take_back)
      :undecided(_, held) | :scrolling(held) => (:scrolling(held), none)
      :off | :pressed(_) => (:off, none)
    }
    :touch_end => match @landing() {
      some(landing) => (:pressed(landing), :settle)
      none => (:off, :settle)
    }
  }
}

// Where the pointer came down, if it still is.
fn Touch.landing(self) -> Landing? {
  match self {
    :pressed(landing) | :undecided(landing, _) | :sliding(landing) => landing
    :off | :scrolling(_) | :lifted => none
  }
}

fn released(held: Int?) -> Response? { held.map(amount => Response.release(amount)) }
