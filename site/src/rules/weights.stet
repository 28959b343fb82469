// How much dry yarn goes into each bath, to weigh its dye by.
import ./amounts { grams_in }
import ./folds { layer_length }
import ./lengths { Millimeters }
import ./plans { Plan }
import ./steps { at_most_one_tie, sits_out }
import ./tapes { Tape, tie_ranges_follow_the_cloth }
import ./ties { Binding, Tie }

// In grams. `bare` is the part of `dipped` that's under no tie.
pub data Weights { dipped: Int, bare: Int }

// It's none for a bath that no bundle goes into, and for the last step, which has no bath.
pub fn weights_for(plan: Plan, tape: Tape, step: Size) -> Weights? {
  require tape.length > 0 and plan.bundles.all(bundle => bundle.colors.size == tape.length)
  require tape.is_folded == plan.is_folded
  claim (result is none) == every binding in plan.bindings { binding.is_dipped.get(step) != true }

  // Each is rounded up from its own exact sum.
  claim if result is some(weights) {
    exact = yarn_in_bath(plan, tape, step, plan.bundles.size)
    gram = Millimeters(10) * tape.winding.grist
    gram * (weights.dipped - 1) < exact.0 <= gram * weights.dipped
      and gram * (weights.bare - 1) < exact.1 <= gram * weights.bare
  }

  // Nobody is told to weigh dye for less than no yarn, or for more than goes in.
  claim if result is some(weights) { 0 <= weights.bare <= weights.dipped }

  if step >= plan.baths.size or plan.bindings.all(binding => sits_out(binding, step)) {
    return none
  }

  (cut, layers) = (tape.cut_length(), if tape.is_folded { 2 } else { 1 })
  var dipped = Millimeters(0), tied = Millimeters(0)
  for at, binding in plan.bindings {
    invariant yarn_in_bath(plan, tape, step, at) == (dipped, dipped - tied) and 0 <= tied <= dipped

    if sits_out(binding, step) { continue }
    threads = plan.bundles[at].threads.size
    dipped += threads * cut
    tied += threads * layers * length_tied(binding, tape, step)
  }

  grist = tape.winding.grist
  Weights { dipped: grams_in(dipped, grist), bare: grams_in(dipped - tied, grist) }
}

// What length of the first few bundles goes into a bath, and how much of that is bare.
spec fn yarn_in_bath(
  plan: Plan,
  tape: Tape,
  bath: Int,
  bundles: Int,
) -> (Millimeters, Millimeters) {
  if bundles <= 0 or bundles > plan.bundles.size { return (0, 0) }
  (dipped, bare) = yarn_in_bath(plan, tape, bath, bundles - 1)
  (threads, binding) = (plan.bundles[bundles - 1].threads.size, plan.bindings[bundles - 1])
  if binding.is_dipped.get(bath) != true { return (dipped, bare) }
  cut = tape.cut_length()
  covered = if plan.is_folded {
    2 * covered_above(tape.fold(), binding, tape, bath)
  } else {
    covered_above(tape.tip(), binding, tape, bath)
  }

  (dipped + threads * cut, bare + threads * (cut - covered))
}

// The yarn that's in a tie's range, counted 0.01 mm at a time from the mark down to `end`.
spec fn covered_above(end: Millimeters, binding: Binding, tape: Tape, bath: Int) -> Millimeters {
  claim 0 <= result <= max(0, end)

  if end <= 0 { return 0 }
  is_covered = ties_over_point(end - 0.01, binding.ties, tape, bath) > 0
  covered_above(end - 0.01, binding, tape, bath) + Millimeters(0.01) * Int(is_covered)
}

spec fn ties_over_point(point: Millimeters, ties: [Tie], tape: Tape, bath: Int) -> Int {
  ties.count(tie => tie.baths.has(bath) and tape.tie_range(tie.along).has(point))
}

// What length of one layer is under a bundle's ties during a bath, new or left on.
fn length_tied(binding: Binding, tape: Tape, bath: Size) -> Millimeters {
  proved require tape.length > 0 and bath < binding.is_dipped.size
  proved require binding.is_workable(
    layer_length(tape.length, tape.is_folded),
    binding.is_dipped.size,
  )
  claim result == covered_above(tape.reach(), binding, tape, bath)

  proof no_yarn_counts_twice(binding, tape, bath, tape.reach())
  binding.ties.sum(tie => if tie.baths.has(bath) { tape.tie_range(tie.along).length() } else { 0 })
}

spec fn part_above(end: Millimeters, tie: Tie, tape: Tape, bath: Int) -> Millimeters {
  range = tape.tie_range(tie.along)
  if tie.baths.has(bath) { max(0, min(end, range.to) - range.from) } else { 0 }
}

// No tie lies on another, so their lengths add up to the yarn that they cover.
proof fn no_yarn_counts_twice(binding: Binding, tape: Tape, bath: Size, end: Millimeters) {
  require tape.length > 0 and bath < binding.is_dipped.size and 0 <= end <= tape.reach()
  require binding.is_workable(layer_length(tape.length, tape.is_folded), binding.is_dipped.size)
  claim binding.ties.sum(tie => part_above(end, tie, tape, bath))
    == covered_above(end, binding, tape, bath)

  if end > 0 {
    no_yarn_counts_twice(binding, tape, bath, end - 0.01)
    one_point(binding.ties, tape, bath, end - 0.01)
    at_most_one_tie(
      binding,
      layer_length(tape.length, tape.is_folded),
      binding.is_dipped.size,
      tape.cm_tied_at(end - 0.01),
      bath,
    )
  }
}

// Each tie over this point adds it to the sum, and those are the ties over its centimeter.
proof fn one_point(ties: [Tie], tape: Tape, bath: Size, point: Millimeters) {
  require tape.length > 0 and 0 <= point < tape.reach()
  require every tie in ties {
    0 <= tie.along.from < tie.along.to <= layer_length(tape.length, tape.is_folded)
  }

  claim ties_over_point(point, ties, tape, bath)
    == ties.count(tie => tie.covers(tape.cm_tied_at(point), bath))
  claim ties.sum(tie => part_above(point + 0.01, tie, tape, bath))
    == ties.sum(tie => part_above(point, tie, tape, bath))
      + Millimeters(0.01) * ties_over_point(point, ties, tape, bath)

  if ties.size > 0 {
    one_point(ties[..ties.size - 1], tape, bath, point)
    tie_ranges_follow_the_cloth(tape, ties[ties.size - 1].along, point)
  }
}
