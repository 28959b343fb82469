// What's true of whole plans, and takes several calls to say. All of this is proved, and none of it
// runs. A line with `returns _` only leaves out a call that panics, as a function's own claims do.
import ./choices { Options, along, options_for }
import ./dyes { Color, can_make, recipes_differ }
import ./folds { can_fold, layer_length }
import ./plans { plan_for }
import ./routes { Baths, is_nearest, outcome }
import ./stripes { Thread }
import ./ties { bind, stretches_tied, ties_only_mount_up }

// The cloth is drawn from `finished` and `threading`. Together they give each thread of the warp
// its planned colors, or for a flagged color, the one that the notice names.
pub proof fn the_cloth_is_as_planned(
  warp: [Thread],
  baths: Baths,
  is_folded: Bool,
  thread: Size,
  cm: Size,
) {
  spec plan = plan_for(warp, baths, is_folded: is_folded)
  spec woven = plan.finished()[plan.threading()[thread]]
  spec planned = warp[thread][cm]

  require every colors in warp { not is_folded or can_fold(colors) }
  require thread < warp.size and cm < warp[thread].size
  require plan_for(warp, baths, is_folded: is_folded) returns _
  require plan.threading() returns _ and plan.finished() returns _
  require outcome(baths, planned) returns _

  claim plan.threading().size == warp.size and woven.size == warp[thread].size
  claim woven[cm] == outcome(baths, planned)
  claim (woven[cm] != planned) == plan.flagged.has(planned)

  prove is_nearest(woven[cm], baths, planned)
  recipes_differ(woven[cm], outcome(baths, planned))
  if can_make(baths, planned) { recipes_differ(woven[cm], planned) }
}

// Folding changes neither the bundles nor the order on the loom, and never adds a tie.
pub proof fn folding_only_saves_ties(warp: [Thread], baths: Baths) {
  spec flat = plan_for(warp, baths)
  spec folded = plan_for(warp, baths, is_folded: true)

  require every thread in warp { can_fold(thread) }
  require plan_for(warp, baths) returns _ and plan_for(warp, baths, is_folded: true) returns _
  require flat.threading() returns _ and flat.tie_count() returns _
  require folded.threading() returns _ and folded.tie_count() returns _
  require options_for(baths) returns _
  require every thread in warp {
    tying_returns(options_for(baths), thread, layer_length(thread.size, true))
  }

  claim folded.bundles == flat.bundles and folded.threading() == flat.threading()
  claim every at, binding in folded.bindings { binding.ties.size <= flat.bindings[at].ties.size }
  claim folded.tie_count() <= flat.tie_count()

  prove every at, bundle in flat.bundles {
    folded.bindings[at].ties.size <= flat.bindings[at].ties.size
  } by {
    prove warp[bundle.threads[0]] == bundle.colors
    top_is_no_harder(options_for(baths), bundle.colors, layer_length(bundle.colors.size, true))
  }
}

// The top of a bundle could be tied just as it is in the whole, if it has all the same colors. So
// its own easiest choice has no more ties.
proof fn top_is_no_harder(options: Options, colors: [Color], top: Size) {
  require top <= colors.size and every color in colors { colors[..top].has(color) }
  require tying_returns(options, colors, top)
  claim options.fewest_ties(colors[..top]) <= options.fewest_ties(colors)

  unfold tying_returns(options, colors, top)
  laid = options.routes_for(colors)
  routes = Color.all.map(color => if colors.find(color) is some(cm) { laid[cm] } else { [] })
  prove along(colors[..top], routes) == laid[..top]
  (whole, cut) = (bind(laid, options.baths.size), bind(laid[..top], options.baths.size))
  prove cut.is_dipped == whole.is_dipped
  tied = laid.map(route => stretches_tied(route, whole.is_dipped))
  ties_only_mount_up(tied, top, laid.size)
  easiest = bind(options.routes_for(colors[..top]), options.baths.size)
  prove easiest.ties.size <= cut.ties.size <= whole.ties.size
}

// Nothing panics in tying a bundle or its top, or in counting their ties.
spec fn tying_returns(options: Options, colors: [Color], top: Size) -> Bool {
  top <= colors.size
    and options.fewest_ties(colors) returns _
    and options.fewest_ties(colors[..top]) returns _
    and options.routes_for(colors) returns _
    and options.routes_for(colors[..top]) returns _
    and bind(options.routes_for(colors), options.baths.size) returns _
    and bind(options.routes_for(colors)[..top], options.baths.size) returns _
    and bind(options.routes_for(colors[..top]), options.baths.size) returns _
}
