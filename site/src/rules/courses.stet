// A course is a set of baths that a bundle might go into. Ties stay on through the other baths, so
// they can only be counted once the course is known.
import ./borders { Coloring, ties_at_borders }
import ./dyes { Color }
import ./routes { Baths, suits }
import ./ties { baths_taken, stretches_tied, take_just, ties_begun }

// `routes` take no bath outside the course, and the fields after it go by indexes into that list.
// They have the routes that suit each color, and how many ties begin where a route is at the top
// of a bundle, or comes below another.
pub type Course {
  pub readonly baths: Baths,
  pub readonly is_dipped: List<Bool>,
  routes: List<List<Bool>>,
  suited: List<List<Int>>,
  ties_at_top: List<Int>,
  ties_between: List<List<Int>>,
}
  claim @is_dipped.size == @baths.size and @suited.size == Color.all.size
  claim every route in @routes { route.size == @baths.size }
  claim every color: Color {
    every pick in @suited[Int(color)] {
      0 <= pick < @routes.size and suits(@routes[pick], @baths, color)
    }
  }

  claim every color: Color {
    every route: List<Bool> {
      if suits(route, @baths, color) and keeps_to(route, @is_dipped) {
        any pick in @suited[Int(color)] { @routes[pick] == route }
      }
    }
  }

  claim @ties_at_top == @routes.map(route => stretches_tied(route, @is_dipped).size)
  claim @ties_between.size == @routes.size
  claim every at, above in @routes {
    @ties_between[at] == @routes.map(
      here => ties_begun(stretches_tied(above, @is_dipped), stretches_tied(here, @is_dipped))
    )
  }

// `suited` has all the routes that suit each color.
pub fn course_for(baths: Baths, is_dipped: [Bool], suited: [List<List<Bool>>]) -> Course {
  proved require is_dipped.size == baths.size and suited.size == Color.all.size
  proved require every color: Color {
    every route: List<Bool> { suited[Int(color)].has(route) == suits(route, baths, color) }
  }

  claim result.baths == baths and result.is_dipped == is_dipped

  routes = routes_within(is_dipped).filter(route => suited.any(its => its.has(route)))
  indexes = List.filled_by(routes.size, at => at)
  tied = routes.map(route => stretches_tied(route, is_dipped))
  picks = suited.map(its => indexes.filter(at => its.has(routes[at])))

  // None of a color's routes within the course has been left out.
  prove every color: Color {
    every route: List<Bool> {
      if suits(route, baths, color) and keeps_to(route, is_dipped) {
        any pick in picks[Int(color)] { routes[pick] == route }
      }
    }
  } by {
    prove routes.has(route)
    spec at = routes.find(route) else 0
    prove indexes[at] == at
  }

  Course {
    baths,
    is_dipped,
    routes,
    suited: picks,
    ties_at_top: tied.map(here => here.size),
    ties_between: tied.map(above => tied.map(here => ties_begun(above, here))),
  }
}

spec fn keeps_to(route: [Bool], is_dipped: [Bool]) -> Bool {
  route.size == is_dipped.size
    and every bath in 0..route.size { is_dipped[bath] or not route[bath] }
}

// The routes that take no other baths than these, with the earliest first.
pub fn routes_within(is_dipped: [Bool]) -> List<List<Bool>> {
  claim every route in result { route.size == is_dipped.size }
  claim every route: List<Bool> {
    if keeps_to(route, is_dipped) { result.has(route) }
  }

  if is_dipped.is_empty() { return [[]] }
  rests = routes_within(is_dipped[1..])
  (taking, skipping) = (rests.map(rest => [true] + rest), rests.map(rest => [false] + rest))
  prove every route: List<Bool> {
    if keeps_to(route, is_dipped) {
      if route[0] { taking.has(route) } else { skipping.has(route) }
    }
  } by {
    prove rests.has(route[1..])
  }

  if is_dipped[0] { taking + skipping } else { skipping }
}

// A route for each color of a palette, and the dips and ties that those take.
pub data Choice { routes: List<List<Bool>>, is_dipped: List<Bool>, ties: Int }

pub spec fn Choice.is_for(self, coloring: Coloring, baths: Baths) -> Bool {
  suit(@routes, coloring.palette, baths)
    and @is_dipped.size == baths.size
    and take_just(@routes, @is_dipped)
    and @ties == ties_with(@routes, @is_dipped, coloring)
}

pub spec fn suit(routes: [List<Bool>], palette: [Color], baths: Baths) -> Bool {
  routes.size == palette.size and every at, color in palette { suits(routes[at], baths, color) }
}

pub spec fn ties_with(routes: [List<Bool>], is_dipped: [Bool], coloring: Coloring) -> Int {
  ties_at_borders(coloring.borders, routes.map(route => stretches_tied(route, is_dipped)))
}

// Replaces `best` if some choice that takes just this course's baths has fewer ties.
pub fn Course.improve(self, edit best: Choice?, coloring: Coloring) {
  claim best == old best or @has_improved(best, old best, coloring)
  claim @has_tried(best, [], coloring)

  if coloring.palette.any(color => @suited[Int(color)].is_empty()) { return }
  var picks = List<Int>()
  @go_on(edit best, edit picks, coloring)
}

pub spec fn Course.has_improved(self, best: Choice?, before: Choice?, coloring: Coloring) -> Bool {
  choice = best else return false
  choice.is_for(coloring, @baths)
    and choice.is_dipped == @is_dipped
    and if before is some(other) { choice.ties < other.ties }
}

// `best` is as good as any of this course's choices that begin with these routes.
pub spec fn Course.has_tried(self, best: Choice?, first: [List<Bool>], coloring: Coloring) -> Bool {
  every routes: List<List<Bool>> {
    if suit(routes, coloring.palette, @baths)
        and take_just(routes, @is_dipped)
        and first.size <= routes.size
        and routes[..first.size] == first {
      best is some(choice) and choice.ties <= ties_with(routes, @is_dipped, coloring)
    }
  }
}

// Tries every choice that begins with these picks, unless they already need too many ties.
fn Course.go_on(self, edit best: Choice?, edit picks: List<Int>, coloring: Coloring) {
  proved require picks.size <= coloring.palette.size
  proved require every at, pick in picks { @suited[Int(coloring.palette[at])].has(pick) }
  claim picks == old picks
  claim best == old best or @has_improved(best, old best, coloring)
  claim @has_tried(best, picks.map(pick => @routes[pick]), coloring)

  spec first = picks.map(pick => @routes[pick])
  ties = @ties_so_far(picks, coloring)
  if best is some(other) and other.ties <= ties {
    prove every routes: List<List<Bool>> {
      if suit(routes, coloring.palette, @baths)
          and first.size <= routes.size
          and routes[..first.size] == first {
        ties <= ties_with(routes, @is_dipped, coloring)
      }
    } by {
      borders.more_colors_need_more_ties(
        coloring,
        first.map(route => stretches_tied(route, @is_dipped)),
        routes.map(route => stretches_tied(route, @is_dipped)),
      )
    }

    return
  }

  if picks.size == coloring.palette.size {
    routes = picks.map(pick => @routes[pick])
    if baths_taken(routes, @baths.size) == @is_dipped {
      best = Choice { routes, is_dipped: copy @is_dipped, ties }
    }

    return
  }

  next = @suited[Int(coloring.palette[picks.size])]
  for done, pick in next {
    invariant picks == old picks
    invariant best == old best or @has_improved(best, old best, coloring)
    invariant every tried in next[..done] { @has_tried(best, first + [@routes[tried]], coloring) }

    picks.push(pick)
    @go_on(edit best, edit picks, coloring)
    _ = picks.pop()
  }
}

// The ties that begin at the borders between the colors that have been given routes.
fn Course.ties_so_far(self, picks: [Int], coloring: Coloring) -> Int {
  proved require every pick in picks { 0 <= pick < @routes.size }
  claim result == ties_with(picks.map(pick => @routes[pick]), @is_dipped, coloring)

  coloring.borders.sum(border => border.times * @ties_below(border.above, border.below, picks))
}

fn Course.ties_below(self, above: Int?, below: Int, picks: [Int]) -> Int {
  if below >= picks.size { return 0 }
  other = above else return @ties_at_top[picks[below]]
  if other >= picks.size { return 0 }
  @ties_between[picks[other]][picks[below]]
}
