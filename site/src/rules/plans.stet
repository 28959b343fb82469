// The whole plan for a warp: its bundles, their ties, and the colors that the baths can't make.
import ./bundles { Bundle, bundle_up, has_each_thread_once, threads_in, times_bundled }
import ./choices { Options, is_easiest, options_for }
import ./dyes { Color, can_make, color_after, recipes_differ }
import ./folds { can_fold, layer_length, tied_with, top_layer }
import ./routes { Baths, dips_along, is_nearest, max_baths, outcome, suits }
import ./stripes { Thread }
import ./ties { Binding, bind }

// Each bundle's binding is at the same index in `bindings`. A binding has the ties that are really
// made, so a folded bundle's goes only as far as the fold.
pub type Plan {
  pub readonly baths: Baths,
  pub readonly is_folded: Bool,
  pub readonly bundles: List<Bundle>,
  pub readonly bindings: List<Binding>,
  pub readonly flagged: List<Color>,
}
  claim @bindings.size == @bundles.size
  claim every bundle in @bundles { not @is_folded or can_fold(bundle.colors) }
  claim every at, bundle in @bundles {
    @bindings[at].is_workable(layer_length(bundle.colors.size, @is_folded), @baths.size)
  }
  claim every binding in @bindings { binding.is_dipped.size == @baths.size }
  claim every at, bundle in @bundles {
    is_bound_for(top_layer(bundle.colors, @is_folded), @bindings[at], @baths)
  }
  claim every at, bundle in @bundles {
    is_uniform(top_layer(bundle.colors, @is_folded), @bindings[at], @baths)
  }
  claim every at, bundle in @bundles {
    is_easiest(@bindings[at], top_layer(bundle.colors, @is_folded), @baths)
  }
  claim has_each_thread_once(@bundles)

// Each centimeter takes as much of its color's recipe as the baths have, and no other dye.
spec fn is_bound_for(colors: [Color], binding: Binding, baths: Baths) -> Bool {
  every cm, color in colors { suits(route_taken(binding, cm, baths.size), baths, color) }
}

// A color takes the same baths all along a bundle.
spec fn is_uniform(colors: [Color], binding: Binding, baths: Baths) -> Bool {
  every cm, color in colors {
    every other in 0..cm {
      if colors[other] == color {
        route_taken(binding, other, baths.size) == route_taken(binding, cm, baths.size)
      }
    }
  }
}

pub fn plan_for(warp: [Thread], baths: Baths, is_folded: Bool = false) -> Plan {
  proved require every thread in warp { not is_folded or can_fold(thread) }
  claim result.baths == baths
    and result.is_folded == is_folded
    and result.bundles == bundle_up(warp)
  claim if ties_needed(result.bundles, baths, is_folded) returns count {
    result.bindings.sum(binding => binding.ties.size) == count
  }

  claim if options_for(baths) returns choices {
    every at, bundle in result.bundles {
      result.bindings[at].ties.size == choices.fewest_ties(top_layer(bundle.colors, is_folded))
    }
  }

  // Following the plan gives every centimeter its planned color, unless that color is flagged.
  claim every at, bundle in result.bundles {
    every cm, color in bundle.colors {
      result.flagged.has(color)
        or comes_out(
          color,
          result.bindings[at],
          baths,
          tied_with(cm, bundle.colors.size, is_folded),
        )
    }
  }

  // The flagged colors are just those of the warp that the baths can't make.
  claim every color: Color {
    result.flagged.has(color)
      == (not can_make(baths, color) and any thread in warp { thread.has(color) })
  }

  bundles = bundle_up(warp)
  options = options_for(baths)
  bindings = bundles.map(bundle => binding_for(top_layer(bundle.colors, is_folded), baths, options))
  flagged = flagged_colors(warp, baths)
  prove every at, bundle in bundles {
    every cm, color in bundle.colors {
      flagged.has(color)
        or comes_out(color, bindings[at], baths, tied_with(cm, bundle.colors.size, is_folded))
    }
  } by {
    prove warp[bundle.threads[0]] == bundle.colors
  }

  prove every bundle in bundles { not is_folded or can_fold(bundle.colors) } by {
    prove warp[bundle.threads[0]] == bundle.colors
  }

  Plan { baths, is_folded, bundles, bindings, flagged }
}

// How many ties a plan for these bundles would have. It's quicker than making the plan.
pub fn ties_needed(bundles: [Bundle], baths: Baths, is_folded: Bool) -> Int {
  options = options_for(baths)
  bundles.sum(bundle => options.fewest_ties(top_layer(bundle.colors, is_folded)))
}

fn flagged_colors(warp: [Thread], baths: Baths) -> List<Color> {
  claim every color: Color {
    result.has(color) == (not can_make(baths, color) and any thread in warp { thread.has(color) })
  }

  Color.all.filter(color => not can_make(baths, color) and warp.any(thread => thread.has(color)))
}

fn binding_for(colors: [Color], baths: Baths, options: Options) -> Binding {
  proved require options.baths == baths
  claim result.is_workable(colors.size, baths.size)
  claim is_uniform(colors, result, baths) and is_easiest(result, colors, baths)
  claim result.ties.size == options.fewest_ties(colors)
  claim is_bound_for(colors, result, baths)
  claim every cm, color in colors {
    can_make(baths, color) == comes_out(color, result, baths, cm)
  }

  binding = bind(options.routes_for(colors), baths.size)
  prove every cm, color in colors {
    suits(route_taken(binding, cm, baths.size), baths, color)
      and can_make(baths, color) == comes_out(color, binding, baths, cm)
  }

  binding
}

spec fn comes_out(color: Color, binding: Binding, baths: Baths, cm: Int) -> Bool {
  color.is_made_by(dips_along(baths, route_taken(binding, cm, baths.size)))
}

fn route_taken(binding: Binding, cm: Int, baths_done: Size) -> List<Bool> {
  require baths_done <= max_baths

  List.filled_by(baths_done, bath => binding.takes_dye(cm, bath))
}

// The centimeter of a bundle's binding that has the ties over this one.
pub fn Plan.tied_with(self, bundle: Int, cm: Int) -> Int {
  tied_with(cm, @bundles[bundle].colors.size, @is_folded)
}

// A bundle's colors after some of the baths. They're found by following its ties, and not from the
// pattern, so the pictures show what the plan would really give.
pub fn Plan.dyed(self, bundle: Int, baths_done: Size) -> Thread {
  claim result.size == @bundles[bundle].colors.size
  claim every cm, color in result {
    color.is_made_by(
      dips_along(
        @baths[..baths_done],
        route_taken(@bindings[bundle], @tied_with(bundle, cm), baths_done),
      )
    )
  }

  claim if baths_done == @baths.size {
    every cm, planned in @bundles[bundle].colors { is_nearest(result[cm], @baths, planned) }
  }

  List.filled_by(@bundles[bundle].colors.size, cm => {
    route = route_taken(@bindings[bundle], @tied_with(bundle, cm), baths_done)
    color_after(dips_along(@baths[..baths_done], route))
      else panic("every part of a recipe is a color")
  })
}

// Every bundle's colors after the last bath.
pub fn Plan.finished(self) -> List<Thread> {
  claim result.size == @bundles.size
  claim every at, bundle in @bundles {
    result[at].size == bundle.colors.size
      and every cm, planned in bundle.colors { is_nearest(result[at][cm], @baths, planned) }
  }

  List.filled_by(@bundles.size, bundle => @dyed(bundle, @baths.size))
}

pub fn Plan.thread_count(self) -> Int { @bundles.sum(bundle => bundle.threads.size) }

pub fn Plan.tie_count(self) -> Int { @bindings.sum(binding => binding.ties.size) }

const unplaced = -1

// Which bundle each thread is taken from, from the left of the loom to the right.
pub fn Plan.threading(self) -> List<Int> {
  claim result.size == threads_in(@bundles)
  claim every thread, bundle in result {
    0 <= bundle < @bundles.size and @bundles[bundle].threads.has(thread)
  }

  // No bundle runs out early, or has threads left over.
  claim every at, bundle in @bundles { result.count(source => source == at) == bundle.threads.size }

  var sources = List.filled(@thread_count(), unplaced)
  for at, bundle in @bundles {
    // A thread has a source just when it's in one of the bundles so far.
    invariant every thread, source in sources {
      Int(source != unplaced) == times_bundled(thread, @bundles[..at])
    }

    invariant every other in 0..at {
      sources.count(source => source == other) == @bundles[other].threads.size
    }

    for done, thread in bundle.threads {
      // This bundle has given `done` threads, and each source so far is right.
      invariant every other, source in sources {
        Int(source != unplaced)
          == times_bundled(other, @bundles[..at]) + bundle.threads[..done].count(it => it == other)
      }

      invariant every other, source in sources {
        source == unplaced or (0 <= source <= at and @bundles[source].threads.has(other))
      }

      invariant sources.count(source => source == at) == done

      // This thread is only listed here, so no other bundle loses it.
      prove times_bundled(thread, @bundles[..at + 1]) <= times_bundled(thread, @bundles)
      prove bundle.threads[..done + 1].count(it => it == thread)
        <= bundle.threads.count(it => it == thread)
      prove sources[thread] == unplaced
      sources[thread] = at
    }
  }

  sources
}
