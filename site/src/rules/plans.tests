const sample_warp: List<Thread> = [
  [:green, :gold, :red],
  [:blue, :blue, :undyed],
  [:green, :gold, :red],
]

test "a plan is followed one bath at a time" {
  plan = plan_for(sample_warp, [:weld, :indigo])
  expect plan.threading() == [0, 1, 0]
  expect plan.dyed(0, 0) == [:undyed, :undyed, :undyed]
  expect plan.dyed(0, 1) == [:gold, :gold, :undyed]
  expect plan.dyed(0, 2) == [:green, :gold, :undyed]
  expect plan.flagged == [:red]
  expect plan.tie_count() == 3
}

test "with no baths, there's nothing to tie and every dyed color is flagged" {
  plan = plan_for(sample_warp, [])
  expect plan.tie_count() == 0
  expect plan.flagged == [:gold, :red, :blue, :green]
}

test "dyeing the bundles and laying them out gives back the warp" (
  kinds: List<Thread>,
  baths: Baths,
) {
  warp = kinds + kinds.reversed()
  plan = plan_for(warp, baths)
  laid_out = plan.threading().map(bundle => plan.dyed(bundle, baths.size))
  expect laid_out == warp.map(thread => thread.map(color => routes.outcome(baths, color)))
}

test "no two ties could have been made as one" (thread: Thread, baths: Baths) {
  made = plan_for([thread], baths).bindings[0].ties
  for tie in made {
    expect not made.any(next => next.baths == tie.baths and next.along.from == tie.along.to)
  }
}
