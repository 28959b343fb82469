// The plan in words and numbers, to work from with a tape measure.
import fields
import ./bundles { bundle_name }
import ./lengths { Range, in_cm }
import ./plans { Plan }
import ./spans { Span }
import ./steps { Chore, chore_for, places_due, places_for, sits_out }
import ./tapes { Tape }

// What one bundle needs at one step.
pub data Instruction { bundle: Text, threads: Int, untie: Text, tie: Text, next: Text }

pub Instruction is fields.Fields

pub fn instruction_for(plan: Plan, tape: Tape, bundle: Int, step: Int) -> Instruction {
  claim result.bundle == bundle_name(bundle) and result.threads == plan.bundles[bundle].threads.size

  // Its lists have just the ties that come off or go on at this step.
  claim result.untie == listed(tape, places_due(:untie, plan.bindings[bundle], step))
  claim result.tie == listed(tape, places_due(:tie, plan.bindings[bundle], step))
  claim if plan.baths.get(step) is some(dye) {
    result.next
      == if plan.bindings[bundle].is_dipped[step] {
        "Dip in {dye.name}"
      } else {
        "Keep out of the {dye.name}"
      }
  }

  claim if step == plan.baths.size { result.next == "To the loom" }

  binding = plan.bindings[bundle]
  Instruction {
    bundle: bundle_name(bundle),
    threads: plan.bundles[bundle].threads.size,
    untie: listed(tape, places_for(:untie, binding, step)),
    tie: listed(tape, places_for(:tie, binding, step)),
    next: match plan.baths.get(step) {
      none => "To the loom"
      some(dye) if sits_out(binding, step) => "Keep out of the {dye.name}"
      some(dye) => "Dip in {dye.name}"
    },
  }
}

pub fn instructions(plan: Plan, tape: Tape, step: Int) -> List<Instruction> {
  claim result.size == plan.bundles.size
  claim every bundle, row in result { row == instruction_for(plan, tape, bundle, step) }

  List.filled_by(plan.bundles.size, bundle => instruction_for(plan, tape, bundle, step))
}

// Places in the cloth, as they're measured on the yarn.
fn listed(tape: Tape, places: [Span]) -> Text {
  places.map(place => range_text(tape.tie_range(place))).join(", ")
}

pub fn range_text(range: Range) -> Text { "{in_cm(range.from)}–{in_cm(range.to)}" }

// Some neighboring threads on the loom, which all come from one bundle.
pub data Handful { bundle: Int, threads: Span }

pub fn handfuls(threading: [Int]) -> List<Handful> {
  // Each takes at least one thread, and only threads that belong to its bundle.
  claim every handful in result {
    0 <= handful.threads.from < handful.threads.to <= threading.size
  }

  claim every handful in result {
    every thread in handful.threads.from..handful.threads.to { threading[thread] == handful.bundle }
  }

  // They go from the left edge to the right, and take every thread once.
  claim every at in 1..result.size { result[at - 1].threads.to == result[at].threads.from }
  claim every thread in 0..threading.size {
    result.count(handful => handful.threads.has(thread)) == 1
  }

  // No two could have been taken as one.
  claim every at in 1..result.size { result[at - 1].bundle != result[at].bundle }

  var found = List<Handful>(), from = 0
  for thread, bundle in threading {
    // The threads before `from` have been taken, and the rest haven't.
    invariant thread < threading.size or from == thread
    invariant every other in 0..threading.size {
      found.count(handful => handful.threads.has(other)) == Int(other < from)
    }

    if threading.get(thread + 1) == bundle { continue }
    found.push(Handful { bundle, threads: Span { from, to: thread + 1 } })
    from = thread + 1
  }

  found
}

// Describes a bundle, and any tie that's dealt with at this centimeter of the cloth, on
// either side of a fold.
pub fn tracing_summary(plan: Plan, tape: Tape, step: Int, bundle: Int, cm: Int?) -> Text {
  title = bundle_sentence(bundle_name(bundle), plan.bundles[bundle].threads.size)
  at = cm else return title
  for tie in plan.bindings[bundle].ties {
    if not tie.along.has(plan.tied_with(bundle, at)) { continue }
    chore = chore_for(tie, step) else continue
    return "{title} {tie_sentence(chore, listed(tape, [tie.along]), tie.baths.to)}"
  }

  title
}

// The page keeps room for this, since no summary is wider. Leaving a tie on has the longest
// sentence, and no name or number is wider than the one that stands for it here.
pub const longest_tracing_summary =
  "{bundle_sentence("WW", 8888)} {tie_sentence(:keep, "888.8–888.888", 8)}"

fn bundle_sentence(name: Str, threads: Int) -> Text {
  "Bundle {name}, {threads.with_noun("thread", "threads")}."
}

fn tie_sentence(chore: Chore, range: Str, last_bath: Int) -> Text {
  match chore {
    :tie => "Tie {range} cm, until after bath {last_bath}."
    :keep => "Leave {range} cm tied until after bath {last_bath}."
    :untie => "Untie {range} cm."
  }
}
