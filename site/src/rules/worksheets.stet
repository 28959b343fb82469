// The plan in words and numbers, to work from with a tape measure.
import fields
import ./bundles { bundle_name }
import ./plans { Plan }
import ./spans { Span }
import ./steps { chore_for, places_for, sits_out }

// What one bundle needs at one step.
pub data Instruction { bundle: Text, threads: Int, untie: Text, tie: Text, next: Text }

pub Instruction is fields.Fields

pub fn instruction_for(plan: Plan, bundle: Int, step: Int) -> Instruction {
  binding = plan.bindings[bundle]
  Instruction {
    bundle: bundle_name(bundle),
    threads: plan.bundles[bundle].threads.size,
    untie: listed(places_for(:untie, binding, step)),
    tie: listed(places_for(:tie, binding, step)),
    next: match plan.baths.get(step) {
      none => "To the loom"
      some(dye) if sits_out(binding, step) => "Keep out of the {dye.name}"
      some(dye) => "Dip in {dye.name}"
    },
  }
}

pub fn instructions(plan: Plan, step: Int) -> List<Instruction> {
  List.filled_by(plan.bundles.size, bundle => instruction_for(plan, bundle, step))
}

fn listed(places: [Span]) -> Text { places.map(place => "{place.from}–{place.to}").join(", ") }

// Some neighboring threads on the loom, which all come from one bundle.
pub data Handful { bundle: Int, threads: Span }

pub fn handfuls(threading: [Int]) -> List<Handful> {
  var found = List<Handful>(), from = 0
  for thread, bundle in threading {
    if threading.get(thread + 1) == bundle { continue }
    found.push(Handful { bundle, threads: Span { from, to: thread + 1 } })
    from = thread + 1
  }

  found
}

// Describes a bundle, and any tie that's dealt with at this centimeter of it.
pub fn spot_summary(plan: Plan, step: Int, bundle: Int, cm: Int?) -> Text {
  count = plan.bundles[bundle].threads.size
  title = "Bundle {bundle_name(bundle)}, {count.with_noun("thread", "threads")}."
  at = cm else return title
  for tie in plan.bindings[bundle].ties {
    if not tie.along.has(at) { continue }
    place = "{listed([tie.along])} cm"
    match chore_for(tie, step) {
      none => continue
      some(:tie) => return "{title} Tie {place}, until after bath {tie.baths.to}."
      some(:keep) => return "{title} Leave {place} tied until after bath {tie.baths.to}."
      some(:untie) => return "{title} Untie {place}."
    }
  }

  title
}
