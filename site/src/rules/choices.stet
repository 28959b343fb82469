// When a dye has several baths, a color may have several routes. Which is best depends on the
// colors beside it, so each bundle chooses the routes of all its colors together.
import ./dyes { Color }
import ./routes { Baths, suits }
import ./ties { Binding, bind }

// Fewer dips come first, and then earlier ones.
fn dips_rank(is_dipped: [Bool]) -> (Int, List<Bool>) {
  (is_dipped.count(it => it), is_dipped.map(it => not it))
}

// Fewer ties come before either.
spec fn is_no_harder(ties: Int, is_dipped: [Bool], other_ties: Int, other_dipped: [Bool]) -> Bool {
  ties < other_ties or (ties == other_ties and dips_rank(is_dipped) <= dips_rank(other_dipped))
}

// No other choice of a route for each color would make this bundle easier to dye.
pub spec fn is_easiest(binding: Binding, colors: [Color], baths: Baths) -> Bool {
  every routes: List<List<Bool>> {
    if routes.size == Color.all.size
        and every color in colors { suits(routes[Int(color)], baths, color) } {
      if bind(along(colors, routes), baths.size) returns other {
        is_no_harder(binding.ties.size, binding.is_dipped, other.ties.size, other.is_dipped)
      }
    }
  }
}

pub spec fn along(colors: [Color], routes: [List<Bool>]) -> [List<Bool>] {
  colors.map(color => routes[Int(color)])
}
