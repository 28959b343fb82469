// The work is done in steps. Each bath has one that leads up to it, and a last step unties the
// rest.
import ./folds { layer_length }
import ./lengths { Millimeters }
import ./plans { Plan }
import ./spans { Span }
import ./tapes { Tape, tie_ranges_follow_the_cloth }
import ./ties { Binding, Tie }

pub type Chore = tie | keep | untie

// What's done with this tie at this step, if anything.
pub fn chore_for(tie: Tie, step: Int) -> Chore? {
  if step == tie.baths.from { return :tie }
  if step == tie.baths.to { return :untie }
  if tie.baths.has(step) { :keep } else { none }
}

// Someone who does each step's chores has just the right ties on for each bath, and is never told
// to untie one that isn't there.
pub proof fn chores_follow_the_ties(tie: Tie, step: Size) {
  require tie.baths.from < tie.baths.to

  spec was_on = tie.baths.has(step - 1)
  claim (chore_for(tie, step) == :tie) == (not was_on and tie.baths.has(step))
  claim (chore_for(tie, step) == :keep) == (was_on and tie.baths.has(step))
  claim (chore_for(tie, step) == :untie) == (was_on and not tie.baths.has(step))
}

// A tie goes on before the first of its baths, stays on for the rest, and comes off after the last.
pub spec fn is_due(chore: Chore, tie: Tie, step: Int) -> Bool {
  (was_on, is_on) =
    (tie.baths.from <= step - 1 < tie.baths.to, tie.baths.from <= step < tie.baths.to)
  match chore {
    :tie => is_on and not was_on
    :keep => is_on and was_on
    :untie => was_on and not is_on
  }
}

pub spec fn places_due(chore: Chore, binding: Binding, step: Int) -> [Span] {
  binding.ties.filter(tie => is_due(chore, tie, step)).map(tie => tie.along)
}

// Where a chore is done on a bundle, from the top down. A place is a stretch of the woven cloth, in
// its centimeters.
pub fn places_for(chore: Chore, binding: Binding, step: Int) -> List<Span> {
  proved require every tie in binding.ties { tie.baths.from < tie.baths.to }
  claim result == places_due(chore, binding, step)

  binding.ties.filter(tie => chore_for(tie, step) == chore).map(tie => tie.along)
}

// How many wrappings a centimeter has after this many steps, for someone who only has the lists.
spec fn wrappings_after(steps: Int, binding: Binding, cm: Int) -> Int {
  if steps <= 0 { return 0 }
  wrappings_after(steps - 1, binding, cm)
    - times_due(:untie, binding, steps - 1, cm)
    + times_due(:tie, binding, steps - 1, cm)
}

spec fn times_due(chore: Chore, binding: Binding, step: Int, cm: Int) -> Int {
  places_due(chore, binding, step).count(place => place.from <= cm < place.to)
}

// Someone who works from the lists alone has the plan's ties on in each bath. They're never told to
// untie bare yarn or to tie over a tie, and the last step leaves nothing on.
pub proof fn the_lists_are_enough(plan: Plan, bundle: Size, cm: Size, step: Size) {
  require bundle < plan.bundles.size and cm < plan.bundles[bundle].colors.size
  require step <= plan.baths.size

  spec binding = plan.bindings[bundle]
  claim wrappings_after(step + 1, binding, cm) == binding.ties.count(tie => tie.covers(cm, step))
  claim times_due(:untie, binding, step, cm) <= wrappings_after(step, binding, cm)
  claim wrappings_after(step + 1, binding, cm) <= (if step < plan.baths.size { 1 } else { 0 })

  if step > 0 { the_lists_are_enough(plan, bundle, cm, step - 1) }
  one_step(binding.ties, cm, step)
  at_most_one_tie(
    binding,
    layer_length(plan.bundles[bundle].colors.size, plan.is_folded),
    plan.baths.size,
    cm,
    step,
  )
}

// So it is with the ranges that are measured on the yarn. From the mark to the other tip, or to the
// fold, each point of the yarn is tied and untied just when its centimeter of the cloth is, and so
// comes out the same color.
pub proof fn the_ranges_are_enough(
  plan: Plan,
  tape: Tape,
  bundle: Size,
  point: Millimeters,
  chore: Chore,
  step: Size,
) {
  require bundle < plan.bundles.size and plan.bundles[bundle].colors.size == tape.length
  require tape.length > 0 and tape.is_folded == plan.is_folded and 0 <= point < tape.reach()

  spec binding = plan.bindings[bundle]
  claim places_due(chore, binding, step).count(place => tape.tie_range(place).has(point))
    == times_due(chore, binding, step, tape.cm_tied_at(point))

  measured_alike(places_due(chore, binding, step), tape, point)
}

proof fn measured_alike(places: [Span], tape: Tape, point: Millimeters) {
  require tape.length > 0 and 0 <= point < tape.reach()
  require every place in places {
    0 <= place.from < place.to <= layer_length(tape.length, tape.is_folded)
  }

  claim places.count(place => tape.tie_range(place).has(point))
    == places.count(place => place.from <= tape.cm_tied_at(point) < place.to)

  if places.size > 0 {
    measured_alike(places[..places.size - 1], tape, point)
    tie_ranges_follow_the_cloth(tape, places[places.size - 1], point)
  }
}

pub proof fn at_most_one_tie(
  binding: Binding,
  length: Size,
  bath_count: Size,
  cm: Size,
  step: Size,
) {
  require binding.is_workable(length, bath_count)
  claim binding.ties.count(tie => tie.covers(cm, step)) <= (if step < bath_count { 1 } else { 0 })
}

proof fn one_step(ties: [Tie], cm: Size, step: Size) {
  spec before = ties.count(tie => tie.covers(cm, step - 1))
  spec untied = ties
    .filter(tie => is_due(:untie, tie, step))
    .map(tie => tie.along)
    .count(place => place.from <= cm < place.to)
  spec tied = ties
    .filter(tie => is_due(:tie, tie, step))
    .map(tie => tie.along)
    .count(place => place.from <= cm < place.to)
  claim untied <= before and before - untied + tied == ties.count(tie => tie.covers(cm, step))

  if ties.size > 0 { one_step(ties[..ties.size - 1], cm, step) }
}

pub fn sits_out(binding: Binding, step: Int) -> Bool { binding.is_dipped.get(step) == false }

pub fn step_title(plan: Plan, step: Int) -> Text {
  if plan.baths.get(step) is some(dye) { "{step + 1}. {dye.label}" } else { "Finish" }
}

pub fn step_summary(plan: Plan, step: Int) -> Text {
  if plan.baths.is_empty() {
    return "There are no dye baths yet, so there's nothing to tie."
  }

  untied = plan.bindings.sum(binding => places_for(:untie, binding, step).size)
  tied = plan.bindings.sum(binding => places_for(:tie, binding, step).size)
  dipped = plan.bindings.count(binding => not sits_out(binding, step))

  var sentences = List<Text>()
  if untied > 0 {
    sentences.push("Untie {untied.with_noun("place", "places")}.")
  }

  if tied > 0 { sentences.push("Tie {tied.with_noun("place", "places")}.") }
  sentences.push(match plan.baths.get(step) {
    none => "Lay the threads out on the loom."
    some(dye) if dipped == 0 => "No bundle needs this {dye.name} bath, so skip it."
    some(dye) => "Dip {dipped.with_noun("bundle", "bundles")} in {dye.name}."
  })

  sentences.join(" ")
}
