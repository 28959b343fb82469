import ./dyes { Dye }
import ./samples { mirrored }

test "a lane has its bundle's colors so far, its chores and its flags" {
  thread: Thread = [:green, :gold, :red, :blue]
  plan = plans.plan_for([[:gold, :gold, :gold, :gold], thread, thread], [:weld, :indigo])
  lanes = lanes_for(plan, 1, Span { from: 0, to: 2 })
  expect lanes.map(lane => lane.sits_out) == [true, false]
  expect lanes[1] == Lane {
    name: "B",
    thread_count: 2,
    sits_out: false,
    colors: [:green, :gold, :undyed, :blue],
    to_tie: [Span { from: 1, to: 2 }],
    to_keep: [Span { from: 2, to: 3 }],
    to_untie: [Span { from: 3, to: 4 }],
    flagged: [Span { from: 2, to: 3 }],
  }
}

// With no dye repeated there's no choice of baths, so folding can't change where the ties are.
test "a folded bundle's lane is as it is unfolded, with a tie across the fold in one piece" (
  top: Thread,
  is_odd: Bool,
  dyes: List<Dye>,
) {
  warp = [mirrored(top, is_odd)]
  var baths = List<Dye>()
  for dye in dyes {
    if not baths.has(dye) { baths.push(dye) }
  }

  (flat, folded) = (plans.plan_for(warp, baths), plans.plan_for(warp, baths, is_folded: true))
  for step in 0..=baths.size {
    var lane = lane_for(folded, 0, step)
    lane.to_tie.sort_by(place => place.from)
    lane.to_keep.sort_by(place => place.from)
    lane.to_untie.sort_by(place => place.from)
    expect lane == lane_for(flat, 0, step)
  }
}
