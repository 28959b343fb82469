// The order of the baths doesn't change the colors, but it does change how much there is to tie.
import ./dyes { Dye }
import ./plans { Plan, ties_needed }
import ./routes { Baths }

// The order with the fewest ties. The present one is kept unless another is better.
pub fn easiest_order(plan: Plan) -> Baths {
  // No bath is lost or gained, so no color is.
  claim is_permutation(result, plan.baths)
  claim every order: Baths {
    if is_permutation(order, plan.baths) {
      ties_needed(plan.bundles, result, plan.is_folded)
        <= ties_needed(plan.bundles, order, plan.is_folded)
    }
  }

  claim result == plan.baths
    or ties_needed(plan.bundles, result, plan.is_folded)
      < ties_needed(plan.bundles, plan.baths, plan.is_folded)

  var best = plan.baths, fewest = ties_needed(plan.bundles, plan.baths, plan.is_folded)
  for order in orders_of(plan.baths) {
    invariant fewest == ties_needed(plan.bundles, best, plan.is_folded)

    count = ties_needed(plan.bundles, order, plan.is_folded)
    if count < fewest { (best, fewest) = (order, count) }
  }

  best
}

fn orders_of(baths: [Dye]) -> List<List<Dye>> {
  claim every order in result { is_permutation(order, baths) }
  claim every order: List<Dye> {
    if is_permutation(order, baths) { result.has(order) }
  }

  if baths.is_empty() { return [[]] }
  var orders = List<List<Dye>>()
  for at, first in baths {
    // It has every order that begins with one of the dyes so far.
    invariant every order: List<Dye> {
      if is_permutation(order, baths) and order.size > 0 and baths[..at].has(order[0]) {
        orders.has(order)
      }
    }

    if baths[..at].has(first) { continue }
    endings = orders_of(baths[..at] + baths[at + 1..])
    found = endings.map(rest => [first] + rest)
    prove every order: List<Dye> {
      if is_permutation(order, baths) and order.size > 0 and order[0] == first { found.has(order) }
    } by {
      prove endings.has(order[1..])
    }

    orders.append(found)
  }

  orders
}
