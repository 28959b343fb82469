import ./dyes { Color, count_of }
import ./plans { plan_for }
import ./presets { Preset }
import ./samples { mirrored }
import ./stripes

expect orders_of([:indigo, :weld, :indigo]).size == 3
expect orders_of(Dye.all).size == 120

test "the easiest order doesn't open a spot only to tie it again" {
  warp: List<stripes.Thread> = [[:red, :umber]]
  expect plan_for(warp, [:weld, :madder, :indigo]).tie_count() == 2
  expect easiest_order(plan_for(warp, [:weld, :madder, :indigo])) == [:weld, :indigo, :madder]
  expect easiest_order(plan_for(warp, [:madder, :weld, :indigo])) == [:madder, :weld, :indigo]
}

// Lists every sequence of dyes that's as long as `baths`, and keeps those with the same dyes.
fn every_order(baths: Baths) -> List<List<Dye>> {
  var sequences: List<List<Dye>> = [[]]
  for _ in baths {
    sequences = sequences.flat_map(start => Dye.all.map(dye => start + [dye]))
  }

  sequences.filter(order => Dye.all.all(dye => count_of(dye, order) == count_of(dye, baths)))
}

fn expect_fewest_ties(warp: [stripes.Thread], baths: Baths, is_folded: Bool = false) {
  (plan, orders) = (plan_for(warp, baths, is_folded: is_folded), every_order(baths))
  easiest = plan_for(warp, easiest_order(plan), is_folded: is_folded)
  expect orders.has(easiest.baths)
  expect orders.map(order => plan_for(warp, order, is_folded: is_folded).tie_count()).min()
    == easiest.tie_count()
  expect (easiest.baths == baths) == (easiest.tie_count() == plan.tie_count())
  expect easiest.finished() == plan.finished() and easiest.flagged == plan.flagged
}

type ShortThread = List<Color> where 3 <= it.size <= 8
type NarrowWarp = List<ShortThread> where 1 <= it.size <= 3

test "no other order needs fewer ties, and the colors stay the same" (
  kinds: NarrowWarp,
  baths: Baths,
) {
  set_time_limit(120s)
  var warp = List<stripes.Thread>()
  for at, thread in kinds { warp.grow_by(at + 1, thread) }
  expect_fewest_ties(warp, baths)
}

test "that's so of the presets too" {
  set_time_limit(120s)
  for preset in Preset.all {
    design = preset.design()
    expect_fewest_ties(design.pattern.warp(), design.baths.reversed())
  }
}

test "no other order needs fewer ties for folded bundles" (
  tops: NarrowWarp,
  is_odd: Bool,
  baths: Baths,
) {
  set_time_limit(120s)
  expect_fewest_ties(tops.map(top => mirrored(top, is_odd)), baths, is_folded: true)
}

// How many ties the search saves for the flat bundles, and for the folded ones.
fn ties_saved(tops: [List<Color>], baths: Baths) -> List<Int> {
  warp = tops.map(top => mirrored(top, false))
  [false, true].map(is_folded => {
    expect_fewest_ties(warp, baths, is_folded: is_folded)
    plan = plan_for(warp, baths, is_folded: is_folded)
    plan.tie_count() - plan_for(warp, easiest_order(plan), is_folded: is_folded).tie_count()
  })
}

// A separate program found these.
test "folding can make another order the easiest" {
  baths: Baths = [:weld, :madder, :indigo]
  expect ties_saved([[:blue, :orange, :red], [:umber, :red]], baths) == [0, 1]
  expect ties_saved([[:plum, :orange, :gold]], baths) == [1, 0]
}
