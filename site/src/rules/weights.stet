// How much dry yarn goes into each bath, to weigh its dye by.
import ./amounts { grams_in }
import ./plans { Plan }
import ./steps { sits_out }
import ./tapes { Tape }
import ./ties { Binding }

// In grams. `bare` is the part of `dipped` that's under no tie.
pub data Weights { dipped: Int, bare: Int }

// It's none for a bath that no bundle goes into, and for the last step, which has no bath.
pub fn weights_for(plan: Plan, tape: Tape, step: Size) -> Weights? {
  if step >= plan.baths.size or plan.bindings.all(binding => sits_out(binding, step)) {
    return none
  }

  cut = 10 * tape.cut_length()
  var dipped = 0, tied = 0
  for at, binding in plan.bindings {
    if sits_out(binding, step) { continue }
    threads = plan.bundles[at].threads.size
    dipped += threads * cut
    tied += threads * length_tied(binding, tape, step)
  }

  grist = tape.winding.grist
  Weights { dipped: grams_in(dipped, grist), bare: grams_in(dipped - tied, grist) }
}

// How many millimeters of a bundle are under its ties during a bath, new or left on.
fn length_tied(binding: Binding, tape: Tape, bath: Size) -> Int {
  binding.ties.sum(tie => if tie.baths.has(bath) { tape.range(tie.along).size() } else { 0 })
}
