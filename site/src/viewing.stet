// Which part of the plan the weaver is looking at.
import ./studio

var chosen_step = 0

pub live steps = List.filled_by(studio.baths.size + 1, step => step)
pub live step = min(@chosen_step, studio.baths.size)

pub fn show_step(number: Int) { @chosen_step = number }

// A bundle that's being traced, and the centimeter of it that's under the pointer, if any is.
pub data Tracing { bundle: Int, cm: Int? = none }

var chosen_tracing: Tracing? = none

// An Undo can take a bundle away while the pointer is on it.
pub live tracing: Tracing? = if @chosen_tracing is some(chosen)
    and chosen.bundle < studio.plan.bundles.size {
  chosen
} else {
  none
}

pub live bundle = @tracing?.bundle

pub fn set_tracing(found: Tracing?) { @chosen_tracing = found }

pub fn trace_next(by: Int) {
  from = @bundle else (if by > 0 { -1 } else { 0 })
  @chosen_tracing = Tracing { bundle: (from + by).floor_mod(studio.plan.bundles.size) }
}
