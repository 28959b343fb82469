import ./dyes { Dye }
import ./presets { Preset }
import ./tapes { Tape }
import ./windings { Winding }
import ./worksheets { instruction_for }

const sample_warp: List<Thread> = [
  [:green, :gold, :red],
  [:blue, :blue, :undyed],
  [:green, :gold, :red],
]

test "a plan is followed one bath at a time" {
  plan = plan_for(sample_warp, [:weld, :indigo])
  expect plan.threading() == [0, 1, 0]
  expect plan.dyed(0, 0) == [:undyed, :undyed, :undyed]
  expect plan.dyed(0, 1) == [:gold, :gold, :undyed]
  expect plan.dyed(0, 2) == [:green, :gold, :undyed]
  expect plan.flagged == [:red]
  expect plan.tie_count() == 3
}

test "with no baths, there's nothing to tie and every dyed color is flagged" {
  plan = plan_for(sample_warp, [])
  expect plan.tie_count() == 0
  expect plan.flagged == [:gold, :red, :blue, :green]
}

test "dyeing the bundles and laying them out gives back the warp" (
  kinds: List<Thread>,
  baths: Baths,
) {
  warp = kinds + kinds.reversed()
  plan = plan_for(warp, baths)
  laid_out = plan.threading().map(bundle => plan.dyed(bundle, baths.size))
  expect laid_out == warp.map(thread => thread.map(color => routes.outcome(baths, color)))
}

test "no two ties could have been made as one" (thread: Thread, baths: Baths) {
  made = plan_for([thread], baths).bindings[0].ties
  for tie in made {
    expect not made.any(next => next.baths == tie.baths and next.along.from == tie.along.to)
  }
}

// The count of ties, and how many bundles go into each bath.
fn work_with_another_bath(preset: Preset, dye: Dye) -> (Int, List<Int>) {
  design = preset.design()
  plan = plan_for(design.pattern.warp(), design.baths + [dye])
  dipped = List.filled_by(plan.baths.size, bath => plan.bindings.count(it => it.is_dipped[bath]))
  (plan.tie_count(), dipped)
}

test "a repeated bath is left unused, unless it saves ties" {
  expect work_with_another_bath(:shawl, :weld) == (752, [20, 28, 27, 27, 0])
  expect work_with_another_bath(:bukhara, :indigo) == (712, [23, 27, 27, 0])
  expect work_with_another_bath(:bukhara, :weld) == (687, [17, 27, 27, 6])
}

test "blue and green share the first indigo bath, whatever is beside them" {
  halves: Thread = List.filled(20, Color.blue) + List.filled(20, Color.green)
  navy: Thread = List.filled(40, Color.navy)
  warp: List<Thread> = each([halves], [halves, navy])
  plan = plan_for(warp, [:weld, :indigo, :indigo])
  tape = Tape { length: 40, winding: Winding {} }
  rows = List.filled_by(4, step => instruction_for(plan, tape, 0, step))
  expect rows.map(row => (row.untie, row.tie, row.next)) == [
    ("", "0–20", "Dip in weld"),
    ("0–20", "", "Dip in indigo"),
    ("", "", "Keep out of the indigo"),
    ("", "", "To the loom"),
  ]
  expect plan.tie_count() == 1
  expect plan.bindings.any(binding => binding.is_dipped[2]) == warp.has(navy)
}
