import ./designs { Design }
import ./dyes { Color }
import ./presets { Preset }
import ./routes { Baths }
import ./samples { fringed_garden, lopsided, mirrored }
import ./stripes { Thread }
import ./windings { Winding }
import ./worksheets { instructions }
import ../testing/sheet_reading { bits_in, ranges_in, under }

fn at_every_step(plan: Plan, tape: Tape) -> List<Weights?> {
  List.filled_by(plan.baths.size + 1, step => weights_for(plan, tape, step))
}

fn grams(design: Design) -> List<(Int, Int)> {
  at_every_step(design.plan(), design.tape())
    .filter_map(found => found.map(it => (it.dipped, it.bare)))
}

expect grams(Preset.bukhara.design()) == [(75, 15), (90, 42), (90, 32)]
expect grams(fringed_garden()) == [(132, 51), (157, 97), (157, 80)]
expect grams(Preset.scarf.design()) == [(102, 81)]

test "waste that's shorter than the fringe adds nothing" {
  var design = fringed_garden()
  (design.winding.top_waste, design.winding.bottom_waste) = (0, 5)
  expect grams(design)[0] == (101, 20)
}

test "a bath with no ties is all bare, and one that's not needed has no weights" {
  halves: Thread = List.filled(20, Color.blue) + List.filled(20, Color.green)
  plan = plans.plan_for(List.filled(12, halves), [:weld, :indigo, :indigo])
  winding = Winding { take_up: 10, fringe: 5, bottom_waste: 30, grist: 100 }
  tape = Tape { length: 40, winding }
  expect tape.cut_length() == 790
  expect at_every_step(plan, tape)
    == [Weights { dipped: 10, bare: 7 }, Weights { dipped: 10, bare: 10 }, none, none]
}

// This dyer ties by the sheet's words, and then counts the bare yarn a bit at a time.
fn weighed_by_the_sheet(plan: Plan, tape: Tape) -> List<Weights?> {
  (mark, cut) = (bits_in(tape.mark(), tape), bits_in(tape.cut_length(), tape))
  var is_tied = List.filled(plan.bundles.size, List.filled(cut, false))
  var found = List<Weights?>()
  for step in 0..=plan.baths.size {
    var dipped = 0, bare = 0
    for at, line in instructions(plan, tape, step) {
      for (list, is_on) in [(line.untie, false), (line.tie, true)] {
        for range in ranges_in(list) {
          for bit in under(range, tape) { is_tied[at][mark + bit] = is_on }
        }
      }

      if not line.next.starts_with("Dip") { continue }
      dipped += line.threads * is_tied[at].size
      bare += line.threads * is_tied[at].count(it => not it)
    }

    per_100_g = bits_in(Millimeters(1000) * tape.winding.grist, tape)
    weights = Weights {
      dipped: (100 * dipped).ceil_div(per_100_g),
      bare: (100 * bare).ceil_div(per_100_g),
    }

    found.push(if dipped > 0 { weights } else { none })
  }

  found
}

// With a thousand threads of a heavy yarn, a millimeter is a gram.
test "the weights are those of the yarn that the sheet ties and dips" (
  thread: Thread,
  baths: Baths,
  winding: Winding,
) {
  if thread.is_empty() { return }
  warp = List.filled(1000, thread) + [thread.reversed(), List.filled(thread.size, Color.blue)]
  plan = plans.plan_for(warp, baths)
  tape = Tape {
    length: thread.size,
    winding: Winding { ..winding, grist: each(100, winding.grist) },
  }

  expect at_every_step(plan, tape) == weighed_by_the_sheet(plan, tape)
}

test "so they are where bundles sit out a bath with their ties left on" (winding: Winding) {
  design = Design { ..lopsided(), winding }
  expect at_every_step(design.plan(), design.tape())
    == weighed_by_the_sheet(design.plan(), design.tape())
}

test "a folded bundle's ties cover both of its layers" (
  top: Thread,
  is_odd: Bool,
  baths: Baths,
  winding: Winding,
) {
  thread = mirrored(top, is_odd)
  if thread.is_empty() { return }
  warp = List.filled(1000, thread) + [mirrored(top.reversed(), is_odd)]
  plan = plans.plan_for(warp, baths, is_folded: true)
  tape = Tape { length: thread.size, winding: Winding { ..winding, grist: 100 }, is_folded: true }
  expect at_every_step(plan, tape) == weighed_by_the_sheet(plan, tape)
}
