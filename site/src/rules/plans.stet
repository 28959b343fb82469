// The whole plan for a warp: its bundles, their ties, and the colors that the baths can't make.
import ./bundles { Bundle, bundle_up }
import ./dyes { Color, can_make, color_after }
import ./routes { Baths, dips_along, route_for }
import ./stripes { Thread }
import ./ties { Binding, bind }

// Each bundle's binding is at the same place in `bindings`.
pub data Plan { baths: Baths, bundles: List<Bundle>, bindings: List<Binding>, flagged: List<Color> }

pub fn plan_for(warp: [Thread], baths: Baths) -> Plan {
  claim result.baths == baths and result.bundles == bundle_up(warp)
  claim result.bindings.size == result.bundles.size
  claim every at, bundle in result.bundles {
    result.bindings[at].is_workable(bundle.colors.size, baths.size)
  }

  // Following the plan gives every centimeter its planned color, unless that color is flagged.
  claim every at, bundle in result.bundles {
    every cm, color in bundle.colors {
      result.flagged.has(color) or comes_out(color, result.bindings[at], baths, cm)
    }
  }

  // The flagged colors are just those of the warp that the baths can't make.
  claim every color: Color {
    result.flagged.has(color)
      == (not can_make(baths, color) and any thread in warp { thread.has(color) })
  }

  bundles = bundle_up(warp)
  routes = Color.all.map(color => route_for(baths, color))
  bindings = bundles.map(bundle => binding_for(bundle.colors, baths, routes))
  flagged = flagged_colors(warp, baths)
  prove every at, bundle in bundles {
    every cm, color in bundle.colors {
      flagged.has(color) or comes_out(color, bindings[at], baths, cm)
    }
  } by {
    prove warp[bundle.threads[0]] == bundle.colors
  }

  Plan { baths, bundles, bindings, flagged }
}

fn flagged_colors(warp: [Thread], baths: Baths) -> List<Color> {
  claim every color: Color {
    result.has(color) == (not can_make(baths, color) and any thread in warp { thread.has(color) })
  }

  Color.all.filter(color => not can_make(baths, color) and warp.any(thread => thread.has(color)))
}

// `routes` has each color's route, since those are the same for every bundle.
fn binding_for(colors: [Color], baths: Baths, routes: [List<Bool>]) -> Binding {
  proved require routes == Color.all.map(color => route_for(baths, color))
  claim result.is_workable(colors.size, baths.size)
  claim every cm, color in colors {
    can_make(baths, color) == comes_out(color, result, baths, cm)
  }

  binding = bind(colors.map(color => routes[Int(color)]), baths.size)
  prove every cm, color in colors {
    can_make(baths, color) == comes_out(color, binding, baths, cm)
  } by {
    prove routes[Int(color)] == route_for(baths, color)
    prove route_taken(binding, cm, baths.size) == route_for(baths, color)
  }

  binding
}

spec fn comes_out(color: Color, binding: Binding, baths: Baths, cm: Int) -> Bool {
  color.is_made_by(dips_along(baths, route_taken(binding, cm, baths.size)))
}

fn route_taken(binding: Binding, cm: Int, baths_done: Size) -> List<Bool> {
  List.filled_by(baths_done, bath => binding.takes_dye(cm, bath))
}

// A bundle's colors after some of the baths. They're found by following its ties, and not from the
// pattern, so the pictures show what the plan would really give.
pub fn Plan.dyed(self, bundle: Int, baths_done: Size) -> Thread {
  List.filled_by(@bundles[bundle].colors.size, cm => {
    route = route_taken(@bindings[bundle], cm, baths_done)
    color_after(dips_along(@baths[..baths_done], route))
      else panic("every part of a recipe is a color")
  })
}

pub fn Plan.thread_count(self) -> Int { @bundles.sum(bundle => bundle.threads.size) }

pub fn Plan.tie_count(self) -> Int { @bindings.sum(binding => binding.ties.size) }

// Which bundle each thread is taken from, from the left of the loom to the right.
pub fn Plan.threading(self) -> List<Int> {
  var sources = List.filled(@thread_count(), 0)
  for at, bundle in @bundles {
    for thread in bundle.threads { sources[thread] = at }
  }

  sources
}
