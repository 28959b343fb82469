// Which part of the plan the weaver is looking at.
import ./studio

var chosen_step = 0

pub live steps = List.filled_by(studio.baths.size + 1, step => step)
pub live step = min(@chosen_step, studio.baths.size)

pub fn show_step(number: Int) { @chosen_step = number }
