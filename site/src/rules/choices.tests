import ./dyes { Color, Dye, count_of }
import ./plans { plan_for }
import ./routes { Baths, max_baths }
import ./samples { mirrored }
import ./stripes { Thread }
import ./ties { Binding, bind }

// Every way for one color to get what it can of its recipe from these baths.
fn ways_to_dye(color: Color, baths: Baths) -> List<List<Bool>> {
  var ways: List<List<Bool>> = [[]]
  for _ in baths {
    ways = ways.flat_map(start => [start + [true], start + [false]])
  }

  ways.filter(way => Dye.all.all(dye => {
    taken = List.filled_by(baths.size, bath => way[bath] and baths[bath] == dye).count(it => it)
    taken == min(count_of(dye, color.recipe), count_of(dye, baths))
  }))
}

// Ties the thread in every way that keeps each color to the same baths all along.
fn every_binding(thread: Thread, baths: Baths) -> List<Binding> {
  var choices: List<List<List<Bool>>> = [[]]
  for color in Color.all {
    ways = ways_to_dye(color, baths)
    tried = if thread.has(color) { ways.size } else { 1 }
    choices = choices.flat_map(start => ways[..tried].map(way => start + [way]))
  }

  choices.map(choice => bind(thread.map(color => choice[Int(color)]), baths.size))
}

// The fewest ties come first, then the fewest dips, and then the earliest.
fn rank(binding: Binding) -> (Int, Int, List<Int>) {
  dips = List.filled_by(binding.is_dipped.size, at => at).filter(at => binding.is_dipped[at])
  (binding.ties.size, dips.size, dips)
}

fn expect_easiest(warp: [Thread], baths: Baths) {
  plan = plan_for(warp, baths)
  for at, bundle in plan.bundles {
    bindings = every_binding(bundle.colors, baths)
    expect bindings.has(plan.bindings[at])
    expect bindings.map(binding => rank(binding)).min() == rank(plan.bindings[at])
  }
}

// A stripe has four colors, so a thread has no more than that.
type Quarter = Int where 0 <= it <= 3
type Parts = List<Quarter> where 4 <= it.size <= 16

// With fewer dyes than baths, some dye has to repeat.
type Third = Int where 0 <= it <= 2
type Repeating = List<Third> where 4 <= it.size <= max_baths

test "each bundle has the easiest of all its choices" (
  warp: [Parts; 2],
  colors: [Color; 4],
  baths: Baths,
) {
  set_time_limit(120s)
  expect_easiest(warp.map(parts => parts.map(part => colors[part])), baths)
}

test "that's so when the dyes that most colors need are repeated" (
  parts: Parts,
  colors: [Color; 4],
  picks: Repeating,
) {
  set_time_limit(120s)
  baths: Baths = picks.map(pick => [Dye.indigo, Dye.weld, Dye.madder][pick])
  expect_easiest([parts.map(part => colors[part])], baths)
}

test "and where there are the most choices" {
  set_time_limit(120s)
  thread: Thread = [:green, :navy, :forest, :umber, :navy, :green, :forest, :navy, :umber, :green]
  expect_easiest([thread], [:weld, :indigo, :weld, :indigo, :indigo])
  expect_easiest([thread], List.filled(5, Dye.indigo))
}

test "when no color is flagged, a bath that's added anywhere adds no tie" (
  thread: Thread,
  baths: Baths,
) {
  set_time_limit(120s)
  fewer: Baths = baths[..min(baths.size, max_baths - 1)]
  warp = [thread.map(color => routes.outcome(fewer, color))]
  before = plan_for(warp, fewer)
  expect before.flagged == []
  for at in 0..=fewer.size {
    for dye in Dye.all {
      after = plan_for(warp, fewer[..at] + [dye] + fewer[at..])
      expect after.tie_count() <= before.tie_count()
      expect after.bundles == before.bundles and after.finished() == before.finished()
    }
  }
}

// The baths that a bundle of just this color goes into.
fn dips_of(baths: Baths, color: Color) -> List<Bool> {
  plan_for([[color]], baths).bindings[0].is_dipped
}

expect dips_of([], :green) == []
expect dips_of([:weld, :madder, :indigo], :green) == [true, false, true]
expect dips_of([:indigo, :madder, :indigo], :navy) == [true, false, true]

// The navy needs both baths, so the blue could take either.
test "a pale shade takes whichever bath saves a tie" {
  thread: Thread = [:blue, :undyed, :navy, :red]
  last = plan_for([thread], [:madder, :indigo, :indigo])
  first = plan_for([thread], [:indigo, :indigo, :madder])
  expect (last.tie_count(), first.tie_count()) == (4, 4)
  expect last.bindings[0].takes_dye(0, 2) and first.bindings[0].takes_dye(0, 0)
}

test "a folded bundle has the easiest choice for the ties that begin above its fold" (
  parts: Parts,
  is_odd: Bool,
  colors: [Color; 4],
  picks: Repeating,
) {
  set_time_limit(120s)
  baths: Baths = picks.map(pick => [Dye.indigo, Dye.weld, Dye.madder][pick])
  thread = mirrored(parts.map(part => colors[part]), is_odd)
  ranks = every_binding(thread, baths).map(binding => {
    rank(Binding { ..binding, ties: binding.ties.filter(tie => 2 * tie.along.from < thread.size) })
  })

  expect ranks.min() == rank(plan_for([thread], baths, is_folded: true).bindings[0])
}

// Its ties and its dips, as it lies flat and when it's folded.
fn work_either_way(top: [Color], baths: Baths) -> List<(Int, Int)> {
  [false, true].map(is_folded => {
    binding = plan_for([mirrored(top, false)], baths, is_folded: is_folded).bindings[0]
    (binding.ties.size, binding.is_dipped.count(it => it))
  })
}

// A separate program found these. Halving the flat bundle's plan would give 6 ties for the first,
// and 4 dips for the second.
test "folding can make another choice the easiest" {
  expect work_either_way([:navy, :crimson, :orange], [:indigo, :madder, :indigo, :weld, :madder])
    == [(9, 5), (5, 5)]
  expect work_either_way([:orange, :gold, :umber], [:madder, :weld, :indigo, :madder])
    == [(3, 4), (2, 3)]
}
