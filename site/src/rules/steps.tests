import ./routes
import ./stripes

test "the steps say what to untie, tie and dip" {
  plan = plans.plan_for(
    [[:green, :gold, :undyed, :blue], [:blue, :blue, :blue, :undyed]],
    [:weld, :walnut, :indigo],
  )
  expect [0, 1, 2, 3].map(step => "{step_title(plan, step)}: {step_summary(plan, step)}") == [
    "1. Weld: Tie 2 places. Dip 1 bundle in weld.",
    "2. Walnut: No bundle needs this walnut bath, so skip it.",
    "3. Indigo: Untie 1 place. Tie 2 places. Dip 2 bundles in indigo.",
    "Finish: Untie 3 places. Lay the threads out on the loom.",
  ]
  expect places_for(:tie, plan.bindings[0], 2) == [Span { from: 1, to: 2 }]
  expect places_for(:keep, plan.bindings[0], 2) == [Span { from: 2, to: 3 }]
  expect places_for(:untie, plan.bindings[0], 2) == [Span { from: 3, to: 4 }]
}

test "places are listed from the top down" (thread: stripes.Thread, baths: routes.Baths) {
  binding = plans.plan_for([thread], baths).bindings[0]
  for step in 0..=baths.size {
    for chore in Chore.all {
      places = places_for(chore, binding, step)
      for at in 1..places.size { expect places[at - 1].to <= places[at].from }
    }
  }
}
