import ./dyes { Color, Dye, color_after }
import ./lengths { Millimeters }
import ./routes { Baths, outcome }
import ./samples { mirrored }
import ./stripes { Thread }
import ./weights
import ./windings { Winding }
import ../testing/sheet_reading { ranges_in, under }

test "neighbors from one bundle are one handful" {
  found = handfuls([0, 0, 1, 0]).map(it => (it.bundle, it.threads.from, it.threads.to))
  expect found == [(0, 0, 2), (1, 2, 3), (0, 3, 4)]
}

// This dyer knows nothing but the words on the sheet. They give the dips of each bit.
fn dyed_by_the_sheet(plan: Plan, tape: Tape, size: Int) -> List<List<Dye>> {
  var is_tied = List.filled(size, false), dips = List.filled(size, List<Dye>())
  for step in 0..=plan.baths.size {
    line = instruction_for(plan, tape, 0, step)
    for range in ranges_in(line.untie) {
      for at in under(range, tape) { expect replace(edit is_tied[at], false) }
    }

    for range in ranges_in(line.tie) {
      for at in under(range, tape) { expect not replace(edit is_tied[at], true) }
    }

    dye = Dye.all.first_where(it => line.next == "Dip in {it.name}") else continue
    for at in 0..size {
      if not is_tied[at] { dips[at].push(dye) }
    }
  }

  expect not is_tied.has(true)
  dips
}

// The centimeter of the cloth that the middle of each millimeter is woven into, from tip to tip.
// A fringe counts as the centimeter next to it.
fn woven_into(length: Int, winding: Winding) -> List<Int> {
  if length == 0 { return [] }
  fringe = 10 * winding.fringe
  var found = List.filled(fringe, 0)
  for cm in 0..length {
    while 10 * (found.size - fringe) + 5 <= (cm + 1) * (100 + winding.take_up) { found.push(cm) }
  }

  found + List.filled(fringe, length - 1)
}

test "doing just what the sheet says dyes the yarn as planned, from tip to tip" (
  thread: Thread,
  baths: Baths,
  winding: Winding,
) {
  (plan, tape) = (plans.plan_for([thread], baths), Tape { length: thread.size, winding })
  wanted = woven_into(thread.size, winding).map(cm => some(outcome(baths, thread[cm])))
  expect dyed_by_the_sheet(plan, tape, wanted.size).map(dips => color_after(dips)) == wanted
}

// The same for each twentieth of a millimeter, where nothing needs rounding.
fn exactly_woven_into(length: Int, winding: Winding) -> List<Int> {
  var found = List.filled(200 * winding.fringe, 0)
  for cm in 0..length { found.grow_by(2 * (100 + winding.take_up), cm) }
  found + List.filled(200 * winding.fringe, length - 1)
}

test "so it does when the bundle is folded, to half a millimeter on both layers" (
  top: Thread,
  is_odd: Bool,
  baths: Baths,
  winding: Winding,
) {
  thread = mirrored(top, is_odd)
  if thread.is_empty() { return }
  plan = plans.plan_for([thread], baths, is_folded: true)
  tape = Tape { length: thread.size, winding, is_folded: true }
  wanted = woven_into(thread.size, winding).map(cm => some(outcome(baths, thread[cm])))
  exact = exactly_woven_into(thread.size, winding).map(cm => some(outcome(baths, thread[cm])))
  dyed = dyed_by_the_sheet(plan, tape, exact.size).map(dips => color_after(dips))
  expect dyed[..dyed.size / 2] == List.filled_by(dyed.size / 2, at => wanted[at / 20])
  if winding.take_up == 0 { expect dyed == exact }
  for at, color in dyed {
    expect exact[max(0, at - 10)..min(exact.size, at + 11)].has(color)
  }
}

test "a folded bundle has one tie for both of its ends, or for its middle" {
  (end, middle, range) =
    each((Color.undyed, Color.blue, "0–10"), (Color.blue, Color.undyed, "10–20"))
  thread = mirrored(List.filled(10, end) + List.filled(10, middle), false)
  plan = plans.plan_for(List.filled(12, thread), [:indigo], is_folded: true)
  tape = Tape { length: 40, winding: Winding { grist: 100 }, is_folded: true }
  expect (tape.fold(), plan.tie_count()) == (200, 1)
  expect [0, 1].map(step => instruction_for(plan, tape, 0, step)).map(row => (row.untie, row.tie))
    == [("", range), (range, "")]
  expect weights.weights_for(plan, tape, 0) == weights.Weights { dipped: 5, bare: 3 }
}

test "a tie that reaches the top of the cloth runs on to the tip, and keeps the fringe blue" {
  halves: Thread = List.filled(20, Color.blue) + List.filled(20, Color.green)
  plan = plans.plan_for(List.filled(12, halves), [:weld, :indigo, :indigo])
  tape = Tape { length: 40, winding: Winding { take_up: 10, fringe: 5, bottom_waste: 30 } }
  expect plan.tie_count() == 1 and instruction_for(plan, tape, 0, 0).tie == "0–27"
  expect dyed_by_the_sheet(plan, tape, 540).filter_map(dips => color_after(dips))
    == List.filled(270, Color.blue) + List.filled(270, Color.green)
}

fn expect_pointing_matches(plan: Plan, tape: Tape, end: Millimeters) {
  for step in 0..=plan.baths.size {
    line = instruction_for(plan, tape, 0, step)
    said = List.filled_by(tape.length, cm => tracing_summary(plan, tape, step, 0, cm))
    for (verb, list) in [("Tie", line.tie), ("Untie", line.untie)] {
      (texts, ranges) = (list.split_text(", ").list(), ranges_in(list))
      for point in List.filled_by(end.ceil_div(1), mm => Millimeters(mm)) + [end - 0.01] {
        match ranges.find_where(range => range.has(point)) {
          some(at) => {
            expect said[tape.cm_at(point)].contains("{verb} {texts[at]} cm")
          }
          none => { expect not said[tape.cm_at(point)].contains(verb) }
        }
      }
    }
  }
}

test "pointing at a millimeter says what the sheet does" (
  thread: Thread,
  baths: Baths,
  winding: Winding,
) {
  if thread.is_empty() { return }
  (plan, tape) = (plans.plan_for([thread], baths), Tape { length: thread.size, winding })
  expect_pointing_matches(plan, tape, tape.tip())
}

test "pointing at either side of a fold says what the sheet does" (
  top: Thread,
  is_odd: Bool,
  baths: Baths,
  winding: Winding,
) {
  thread = mirrored(top, is_odd)
  if thread.is_empty() { return }
  plan = plans.plan_for([thread], baths, is_folded: true)
  tape = Tape { length: thread.size, winding, is_folded: true }
  expect_pointing_matches(plan, tape, tape.fold())
  for step in 0..=baths.size {
    said = List.filled_by(thread.size, cm => tracing_summary(plan, tape, step, 0, cm))
    expect said == said.reversed()
  }
}

test "the longest summary has the longest of the sentences about a tie" {
  expect longest_tracing_summary
    == "Bundle WW, 8,888 threads. Leave 888.8–888.888 cm tied until after bath 8."
  expect Chore.all.max_by(chore => tie_sentence(chore, "", 1).size) == :keep
}
