// A design is everything that the weaver has chosen.
import json { Json }
import ./patterns { Pattern }
import ./plans { Plan, plan_for }
import ./routes { Baths }
import ./slippage { Slip }
import ./tapes { Tape }
import ./windings { Winding }

// How many threads there are across a centimeter of cloth.
pub type Sett = Int where 4 <= it <= 24

pub data Design {
  pattern: Pattern,
  baths: Baths,
  sett: Sett = 10,
  slip: Slip = 14,
  slip_seed: u32 = 1,
  winding: Winding = Winding {},
  folds_bundles: Bool = false,
}

pub Design is Json

// The switch keeps its setting while the ends aren't mirrored, but has no effect then.
pub fn Design.is_folded(self) -> Bool { @folds_bundles and @pattern.mirrors_ends }

pub fn Design.plan(self) -> Plan {
  claim result.is_folded == @tape().is_folded
  claim result.is_folded == (@folds_bundles and @pattern.mirrors_ends)
  claim every bundle in result.bundles { bundle.colors.size == @tape().length }

  warp = @pattern.warp()
  plan = plan_for(warp, @baths, is_folded: @is_folded())
  prove every bundle in plan.bundles { warp[bundle.threads[0]] == bundle.colors }
  plan
}

pub fn Design.tape(self) -> Tape {
  Tape { length: @pattern.length, winding: @winding, is_folded: @is_folded() }
}

// Every length and weight is worked out from a design's plan and its tape.
pub proof fn slippage_changes_no_amount(design: Design, slip: Slip, slip_seed: u32) {
  spec slipped = Design { ..design, slip, slip_seed }
  claim slipped.plan() == design.plan() and slipped.tape() == design.tape()
}

// The plan has the bundles, their dips and their ties, in centimeters of the woven cloth.
pub proof fn winding_leaves_the_plan_alone(design: Design, winding: Winding) {
  claim Design { ..design, winding }.plan() == design.plan()
}

pub proof fn folding_needs_the_mirror(design: Design, folds_bundles: Bool) {
  require not design.pattern.mirrors_ends

  spec switched = Design { ..design, folds_bundles }
  claim switched.tape() == design.tape()
  claim if (switched.plan(), design.plan()) returns (one, other) { one == other }
}
