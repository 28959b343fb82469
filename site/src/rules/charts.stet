// What the binding chart has to show. pictures/chart.stet paints just this.
import ./bundles { bundle_name }
import ./designs { Design }
import ./folds { is_laid_flat, laid_flat }
import ./plans { Plan }
import ./slippage { Slip }
import ./spans { Span, runs }
import ./steps { places_due, places_for, sits_out }
import ./stripes { Thread }

// One bundle, unfolded and at full length, as it comes out of one step. Its places are the woven
// cloth's, which the chart measures onto the yarn just as the lists do.
pub data Lane {
  name: Text,
  thread_count: Int,
  sits_out: Bool,
  colors: Thread,
  to_tie: List<Span>,
  to_keep: List<Span>,
  to_untie: List<Span>,
  flagged: List<Span>,
}

pub fn lanes_for(plan: Plan, step: Size, bundles: Span) -> List<Lane> {
  require 0 <= bundles.from <= bundles.to <= plan.bundles.size
  claim result.size == bundles.to - bundles.from
  claim every at, lane in result { lane == lane_for(plan, bundles.from + at, step) }

  List.filled_by(bundles.to - bundles.from, at => lane_for(plan, bundles.from + at, step))
}

fn lane_for(plan: Plan, at: Int, step: Size) -> Lane {
  claim result.name == bundle_name(at) and result.thread_count == plan.bundles[at].threads.size
  claim result.sits_out == (step < plan.baths.size and not plan.bindings[at].is_dipped[step])
  claim result.colors
    == plan.dyed(at, if step < plan.baths.size { step + 1 } else { plan.baths.size })

  // It has every tie that's dealt with at this step, and no other.
  spec length = plan.bundles[at].colors.size
  claim is_laid_flat(
    result.to_tie,
    places_due(:tie, plan.bindings[at], step),
    length,
    plan.is_folded,
  )
  claim is_laid_flat(
    result.to_keep,
    places_due(:keep, plan.bindings[at], step),
    length,
    plan.is_folded,
  )
  claim is_laid_flat(
    result.to_untie,
    places_due(:untie, plan.bindings[at], step),
    length,
    plan.is_folded,
  )

  claim every cm, planned in plan.bundles[at].colors {
    result.flagged.count(place => place.has(cm)) == Int(plan.flagged.has(planned))
  }

  (bundle, binding) = (plan.bundles[at], plan.bindings[at])
  Lane {
    name: bundle_name(at),
    thread_count: bundle.threads.size,
    sits_out: sits_out(binding, step),
    colors: plan.dyed(at, min(step + 1, plan.baths.size)),
    to_tie: laid_flat(places_for(:tie, binding, step), bundle.colors.size, plan.is_folded),
    to_keep: laid_flat(places_for(:keep, binding, step), bundle.colors.size, plan.is_folded),
    to_untie: laid_flat(places_for(:untie, binding, step), bundle.colors.size, plan.is_folded),
    flagged: runs(bundle.colors.map(color => plan.flagged.has(color))),
  }
}

pub proof fn slippage_leaves_the_chart_alone(
  design: Design,
  slip: Slip,
  slip_seed: u32,
  step: Size,
  bundles: Span,
) {
  require 0 <= bundles.from <= bundles.to <= design.plan().bundles.size
  claim lanes_for(Design { ..design, slip, slip_seed }.plan(), step, bundles)
    == lanes_for(design.plan(), step, bundles)
}
