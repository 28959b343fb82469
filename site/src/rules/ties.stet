// Where to wrap one bundle, and when, so that each centimeter of it takes just the right baths.
import ./spans { Span, runs }

// One wrapping. It's tied before the first of its baths and comes off whole after the last, so
// nobody has to unpick part of one.
pub data Tie { along: Span, baths: Span }

pub fn Tie.covers(self, cm: Int, bath: Int) -> Bool { @along.has(cm) and @baths.has(bath) }

// The tie is on the bundle, is there for at least one bath, and is off again by the end.
pub spec fn Tie.fits(self, length: Int, bath_count: Int) -> Bool {
  0 <= @along.from < @along.to <= length and 0 <= @baths.from < @baths.to <= bath_count
}

// `is_dipped` says, for each bath, whether the bundle goes in at all.
pub data Binding { is_dipped: List<Bool>, ties: List<Tie> }

// What really happens to the yarn when someone follows the binding.
pub fn Binding.takes_dye(self, cm: Int, bath: Int) -> Bool {
  @is_dipped.get(bath) == true and @ties.count(tie => tie.covers(cm, bath)) == 0
}

// Every tie fits, and none is buried under another.
pub spec fn Binding.is_workable(self, length: Int, bath_count: Int) -> Bool {
  all_fit = every tie in @ties { tie.fits(length, bath_count) }
  all_fit and every cm in 0..length {
    every bath in 0..bath_count { @ties.count(tie => tie.covers(cm, bath)) <= 1 }
  }
}

// `routes` has the route of each centimeter.
pub fn bind(routes: [List<Bool>], bath_count: Size) -> Binding {
  require every route in routes { route.size == bath_count }
  claim result.is_dipped.size == bath_count
  claim every cm in 0..routes.size {
    every bath in 0..bath_count { result.takes_dye(cm, bath) == routes[cm][bath] }
  }

  claim result.is_workable(routes.size, bath_count)

  // Nobody wraps a bundle from end to end, only to dip it for nothing.
  claim every bath in 0..bath_count {
    if result.is_dipped[bath] {
      any route in routes { route[bath] }
    }
  }

  claim take_just(routes, result.is_dipped)
  claim result.ties.size
    == ties_down_to(routes.size, routes.map(route => stretches_tied(route, result.is_dipped)))

  is_dipped = baths_taken(routes, bath_count)
  covered = routes.map(route => when_covered(route, is_dipped))
  Binding { is_dipped, ties: ties_over(covered, bath_count) }
}

// A bundle goes into just the baths that some part of it takes.
pub fn baths_taken(routes: [List<Bool>], bath_count: Size) -> List<Bool> {
  require every route in routes { route.size == bath_count }
  claim result.size == bath_count and take_just(routes, result)

  List.filled_by(bath_count, bath => routes.any(route => route[bath]))
}

pub spec fn take_just(routes: [List<Bool>], is_dipped: [Bool]) -> Bool {
  every bath, is_taken in is_dipped {
    is_taken == any route in routes { route.get(bath) == true }
  }
}

// The stretches of baths for which a centimeter with this route is under a tie.
pub fn stretches_tied(route: [Bool], is_dipped: [Bool]) -> List<Span> {
  require route.size == is_dipped.size

  runs(when_covered(route, is_dipped))
}

// A centimeter needs a new tie for each of its stretches that the one above it doesn't share.
pub fn ties_begun(above: [Span], here: [Span]) -> Int { here.count(baths => not above.has(baths)) }

// How many ties begin above this centimeter. `tied` has each centimeter's stretches.
pub spec fn ties_down_to(end: Int, tied: [List<Span>]) -> Int {
  if end <= 0 or end > tied.size { return 0 }
  if end == 1 { return tied[0].size }
  ties_down_to(end - 1, tied) + ties_begun(tied[end - 2], tied[end - 1])
}

// Those ties don't depend on what's below them, and going further down can only add more.
pub proof fn ties_only_mount_up(tied: [List<Span>], top: Size, end: Size) {
  require top <= tied.size and end <= tied.size
  claim ties_down_to(min(top, end), tied[..top]) <= ties_down_to(end, tied)

  if end > 0 { ties_only_mount_up(tied, top, end - 1) }
}

// A bundle that sits out a bath is left as it is, rather than wrapped from end to end.
fn when_covered(route: [Bool], is_dipped: [Bool]) -> List<Bool> {
  require route.size == is_dipped.size
  claim result.size == route.size
  claim every bath in 0..route.size {
    if is_dipped[bath] { result[bath] != route[bath] }
  }

  var covered = List<Bool>(), is_covered = false
  for bath, takes_dye in route {
    if is_dipped[bath] { is_covered = not takes_dye }
    covered.push(is_covered)
  }

  covered
}

// Neighboring centimeters share a tie when they're covered for the very same stretch of baths.
fn ties_over(covered: [List<Bool>], bath_count: Size) -> List<Tie> {
  require every marks in covered { marks.size == bath_count }
  claim every cm in 0..covered.size {
    every bath in 0..bath_count {
      result.count(tie => tie.covers(cm, bath)) == (if covered[cm][bath] { 1 } else { 0 })
    }
  }

  claim every tie in result { tie.fits(covered.size, bath_count) }
  claim result.size == ties_down_to(covered.size, covered.map(marks => runs(marks)))

  spec tied = covered.map(marks => runs(marks))
  var ties = List<Tie>()
  for cm, marks in covered {
    // The ties so far are right above this centimeter, and none reaches below it.
    invariant every at in 0..covered.size {
      every bath in 0..bath_count {
        ties.count(tie => tie.covers(at, bath))
          == (if at < cm and covered[at][bath] { 1 } else { 0 })
      }
    }

    // Those that reach it are the stretches of the centimeter above.
    invariant ties.size == ties_down_to(cm, tied)
    invariant every tie in ties { tie.along.to <= cm }
    invariant every baths: Span {
      ends_at(cm, baths, ties) == (cm > 0 and tied[cm - 1].has(baths))
    }

    spec before = ties
    spec above: List<Span> = if cm > 0 { tied[cm - 1] } else { [] }
    stretches = runs(marks)
    for done, baths in stretches {
      invariant every tie in ties { tie.fits(covered.size, bath_count) }
      invariant every at in 0..covered.size {
        every bath in 0..bath_count {
          ties.count(tie => tie.covers(at, bath))
            == before.count(tie => tie.covers(at, bath))
              + (if at == cm { stretches[..done].count(span => span.has(bath)) } else { 0 })
        }
      }

      invariant every tie in ties { tie.along.to <= cm + 1 }
      invariant ties.size == before.size + stretches[..done].count(span => not above.has(span))
      invariant every span: Span { ends_at(cm + 1, span, ties) == stretches[..done].has(span) }
      invariant every span in stretches[done..] { ends_at(cm, span, ties) == above.has(span) }

      cover(edit ties, cm, baths)
    }
  }

  ties
}

spec fn ends_at(cm: Int, baths: Span, ties: [Tie]) -> Bool {
  any tie in ties { tie.along.to == cm and tie.baths == baths }
}

// Lengthens the tie that ends here and has these baths, or else begins a new one.
fn cover(edit ties: List<Tie>, cm: Int, baths: Span) {
  if ties.find_last_where(tie => tie.along.to == cm and tie.baths == baths) is some(at) {
    ties[at].along.to = cm + 1
  } else {
    ties.push(Tie { along: Span { from: cm, to: cm + 1 }, baths })
  }
}
