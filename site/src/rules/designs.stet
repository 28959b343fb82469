// A design is everything that the weaver has chosen.
import json { Json }
import ./patterns { Pattern }
import ./plans { Plan, plan_for }
import ./routes { Baths }
import ./slippage { Slip }
import ./tapes { Tape }
import ./windings { Winding }

// How many threads there are across a centimeter of cloth.
pub type Sett = Int where 4 <= it <= 24

pub data Design {
  pattern: Pattern,
  baths: Baths,
  sett: Sett = 10,
  slip: Slip = 14,
  slip_seed: u32 = 1,
  winding: Winding = Winding {},
}

pub Design is Json

pub fn Design.plan(self) -> Plan {
  claim every bundle in result.bundles { bundle.colors.size == @tape().length }

  warp = @pattern.warp()
  plan = plan_for(warp, @baths)
  prove every bundle in plan.bundles { warp[bundle.threads[0]] == bundle.colors }
  plan
}

pub fn Design.tape(self) -> Tape { Tape { length: @pattern.length, winding: @winding } }

pub proof fn slippage_leaves_the_plan_alone(design: Design, slip: Slip, slip_seed: u32) {
  claim Design { ..design, slip, slip_seed }.plan() == design.plan()
}

// The plan has the bundles, their dips and their ties, in centimeters of the woven cloth.
pub proof fn winding_leaves_the_plan_alone(design: Design, winding: Winding) {
  claim Design { ..design, winding }.plan() == design.plan()
}
