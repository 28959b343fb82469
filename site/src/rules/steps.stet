// The work is done in steps. Each bath has one that leads up to it, and a last step unties the
// rest.
import ./plans { Plan }
import ./spans { Span }
import ./ties { Binding, Tie }

pub type Chore = tie | keep | untie

// What's done with this tie at this step, if anything.
pub fn chore_for(tie: Tie, step: Int) -> Chore? {
  if step == tie.baths.from { return :tie }
  if step == tie.baths.to { return :untie }
  if tie.baths.has(step) { :keep } else { none }
}

// Someone who does each step's chores has just the right ties on for each bath, and is never told
// to untie one that isn't there.
pub proof fn chores_follow_the_ties(tie: Tie, step: Size) {
  require tie.baths.from < tie.baths.to

  spec was_on = tie.baths.has(step - 1)
  claim (chore_for(tie, step) == :tie) == (not was_on and tie.baths.has(step))
  claim (chore_for(tie, step) == :keep) == (was_on and tie.baths.has(step))
  claim (chore_for(tie, step) == :untie) == (was_on and not tie.baths.has(step))
}

// Where a chore is done on a bundle, from the top down.
pub fn places_for(chore: Chore, binding: Binding, step: Int) -> List<Span> {
  binding.ties.filter(tie => chore_for(tie, step) == chore).map(tie => tie.along)
}

pub fn sits_out(binding: Binding, step: Int) -> Bool { binding.is_dipped.get(step) == false }

pub fn step_title(plan: Plan, step: Int) -> Text {
  if plan.baths.get(step) is some(dye) { "{step + 1}. {dye.label}" } else { "Finish" }
}

pub fn step_summary(plan: Plan, step: Int) -> Text {
  if plan.baths.is_empty() {
    return "There are no dye baths yet, so there's nothing to tie."
  }

  untied = plan.bindings.sum(binding => places_for(:untie, binding, step).size)
  tied = plan.bindings.sum(binding => places_for(:tie, binding, step).size)
  dipped = plan.bindings.count(binding => not sits_out(binding, step))

  var sentences = List<Text>()
  if untied > 0 {
    sentences.push("Untie {untied.with_noun("place", "places")}.")
  }

  if tied > 0 { sentences.push("Tie {tied.with_noun("place", "places")}.") }
  sentences.push(match plan.baths.get(step) {
    none => "Lay the threads out on the loom."
    some(dye) if dipped == 0 => "No bundle needs this {dye.name} bath, so skip it."
    some(dye) => "Dip {dipped.with_noun("bundle", "bundles")} in {dye.name}."
  })

  sentences.join(" ")
}
