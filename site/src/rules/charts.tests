test "a lane has its bundle's colors so far, its chores and its flags" {
  thread: Thread = [:green, :gold, :red, :blue]
  plan = plans.plan_for([[:gold, :gold, :gold, :gold], thread, thread], [:weld, :indigo])
  lanes = lanes_for(plan, 1, Span { from: 0, to: 2 })
  expect lanes.map(lane => lane.sits_out) == [true, false]
  expect lanes[1] == Lane {
    name: "B",
    thread_count: 2,
    sits_out: false,
    colors: [:green, :gold, :undyed, :blue],
    to_tie: [Span { from: 1, to: 2 }],
    to_keep: [Span { from: 2, to: 3 }],
    to_untie: [Span { from: 3, to: 4 }],
    flagged: [Span { from: 2, to: 3 }],
  }
}
