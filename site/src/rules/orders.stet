// The order of the baths doesn't change the colors, but it does change how much there is to tie.
import ./dyes { Dye }
import ./plans { Plan, plan_for }
import ./routes { Baths }

// The order with the fewest ties. The present one is kept unless another is better.
pub fn easiest_order(plan: Plan) -> Baths {
  // One thread of each bundle needs the same ties as all of them.
  sample = plan.bundles.map(bundle => bundle.colors)
  var best = plan.baths, fewest = plan.tie_count()
  for order in orders_of(plan.baths) {
    count = plan_for(sample, order).tie_count()
    if count < fewest { (best, fewest) = (order, count) }
  }

  best
}

fn orders_of(baths: [Dye]) -> List<List<Dye>> {
  if baths.is_empty() { return [[]] }
  var orders = List<List<Dye>>()
  for at, first in baths {
    if baths[..at].has(first) { continue }
    for rest in orders_of(baths[..at] + baths[at + 1..]) { orders.push([first] + rest) }
  }

  orders
}
