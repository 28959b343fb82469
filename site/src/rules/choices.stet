// When a dye has several baths, a color may have several routes. Which is best depends on the
// colors beside it, so each bundle chooses the routes of all its colors together.
import ./borders { Coloring, coloring_of }
import ./courses { Choice, Course, course_for, routes_within, suit, ties_with }
import ./dyes { Color }
import ./routes { Baths, suits }
import ./ties { Binding, bind, stretches_tied, take_just, ties_only_mount_up }

// What there is to choose from, which is the same for every bundle.
pub type Options { pub readonly baths: Baths, courses: List<Course> }
  claim every course in @courses { course.baths == @baths }
  claim every is_dipped: List<Bool> {
    if is_dipped.size == @baths.size {
      any course in @courses { course.is_dipped == is_dipped }
    }
  }

  claim every later in 0..@courses.size {
    every earlier in 0..later {
      dips_rank(@courses[earlier].is_dipped) <= dips_rank(@courses[later].is_dipped)
    }
  }

pub fn options_for(baths: Baths) -> Options {
  claim result.baths == baths

  all = routes_within(List.filled(baths.size, true))
  suited = Color.all.map(color => all.filter(route => suits(route, baths, color)))
  ranked = by_rank(all)
  courses = ranked.map(is_dipped => course_for(baths, is_dipped, suited))
  prove every at, course in courses { course.is_dipped == ranked[at] }
  Options { baths, courses }
}

fn by_rank(all: [List<Bool>]) -> List<List<Bool>> {
  claim is_permutation(result, all)
  claim every later in 0..result.size {
    every earlier in 0..later { dips_rank(result[earlier]) <= dips_rank(result[later]) }
  }

  all.sorted_by(is_dipped => dips_rank(is_dipped))
}

// Fewer dips come first, and then earlier ones.
fn dips_rank(is_dipped: [Bool]) -> (Int, List<Bool>) {
  (is_dipped.count(it => it), is_dipped.map(it => not it))
}

// Fewer ties come before either.
spec fn is_no_harder(ties: Int, is_dipped: [Bool], other_ties: Int, other_dipped: [Bool]) -> Bool {
  ties < other_ties or (ties == other_ties and dips_rank(is_dipped) <= dips_rank(other_dipped))
}

pub fn Options.fewest_ties(self, colors: [Color]) -> Int { @easiest(coloring_of(colors)).ties }

// The courses are in order of rank, so a later one only wins if it has fewer ties.
fn Options.easiest(self, coloring: Coloring) -> Choice {
  claim result.is_for(coloring, @baths)
  claim every course in @courses { is_best_in(course.is_dipped, result, coloring, @baths) }

  var best: Choice? = none
  for done, course in @courses {
    invariant if best is some(choice) {
      choice.is_for(coloring, @baths)
        and any tried in @courses[..done] { tried.is_dipped == choice.is_dipped }
    }

    invariant every tried in @courses[..done] {
      is_best_in(tried.is_dipped, best, coloring, @baths)
    }

    course.improve(edit best, coloring)
  }

  best else panic("every color has a route")
}

// No choice that takes just these baths is easier than `best`.
spec fn is_best_in(is_dipped: [Bool], best: Choice?, coloring: Coloring, baths: Baths) -> Bool {
  every routes: List<List<Bool>> {
    if suit(routes, coloring.palette, baths) and take_just(routes, is_dipped) {
      best is some(choice)
        and is_no_harder(
          choice.ties,
          choice.is_dipped,
          ties_with(routes, is_dipped, coloring),
          is_dipped,
        )
    }
  }
}

// No other choice of a route for each color would make this bundle easier to dye.
pub spec fn is_easiest(binding: Binding, colors: [Color], baths: Baths) -> Bool {
  every routes: List<List<Bool>> {
    if routes.size == Color.all.size
        and every color in colors { suits(routes[Int(color)], baths, color) } {
      if bind(along(colors, routes), baths.size) returns other {
        is_no_harder(binding.ties.size, binding.is_dipped, other.ties.size, other.is_dipped)
      }
    }
  }
}

pub spec fn along(colors: [Color], routes: [List<Bool>]) -> [List<Bool>] {
  colors.map(color => routes[Int(color)])
}

// The route of each centimeter.
pub fn Options.routes_for(self, colors: [Color]) -> List<List<Bool>> {
  claim result.size == colors.size
  claim every cm, color in colors { suits(result[cm], @baths, color) }
  claim every cm, color in colors {
    every other in 0..cm {
      if colors[other] == color { result[other] == result[cm] }
    }
  }

  claim if bind(result, @baths.size) returns binding {
    is_easiest(binding, colors, @baths) and binding.ties.size == @fewest_ties(colors)
  }

  coloring = coloring_of(colors)
  choice = @easiest(coloring)
  proof borders_count_the_ties(choice.routes, coloring, @baths)

  // Any other choice has a course, in which the search found nothing easier.
  prove every others: List<List<Bool>> {
    if others.size == Color.all.size
        and every color in colors { suits(others[Int(color)], @baths, color) } {
      if bind(along(colors, others), @baths.size) returns other {
        is_no_harder(choice.ties, choice.is_dipped, other.ties.size, other.is_dipped)
      }
    }
  } by {
    spec picked = coloring.palette.map(color => others[Int(color)])
    prove suit(picked, coloring.palette, @baths)
    prove along(colors, others) == coloring.indexes.map(index => picked[index])
    borders_count_the_ties(picked, coloring, @baths)
    if bind(along(colors, others), @baths.size) returns other {
      prove is_best_in(other.is_dipped, choice, coloring, @baths)
    }
  }

  coloring.indexes.map(index => choice.routes[index])
}

// The search's count for a choice is that of the ties that would really be made.
proof fn borders_count_the_ties(routes: [List<Bool>], coloring: Coloring, baths: Baths) {
  require suit(routes, coloring.palette, baths)

  spec laid = coloring.indexes.map(index => routes[index])
  claim if bind(laid, baths.size) returns binding {
    take_just(routes, binding.is_dipped)
      and binding.ties.size == ties_with(routes, binding.is_dipped, coloring)
  }

  prove every at, route in routes { laid.has(route) } by { prove coloring.indexes.has(at) }
  if bind(laid, baths.size) returns binding {
    spec tied = routes.map(route => stretches_tied(route, binding.is_dipped))
    prove laid.map(route => stretches_tied(route, binding.is_dipped))
      == coloring.indexes.map(index => tied[index])
  }
}
