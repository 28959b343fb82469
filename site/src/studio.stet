// The design that's open, and all that follows from it.
import ./rules/designs { Design }
import ./rules/dyes { Dye }
import ./rules/plans { plan_for }
import ./rules/presets { Preset }
import ./rules/routes { max_baths }
import ./rules/slippage

pub var design = Preset.bukhara.design()

pub live pattern = @design.pattern
pub live baths = @design.baths
pub live has_room_for_bath = @baths.size < max_baths
pub live plan = @design.plan()
pub live threading = @plan.threading()
pub live width_cm = F64(@threading.size) / F64(@design.sett)
pub live slips = slippage.slips(@threading.size, @design.slip, @design.slip_seed)

pub fn change(make_change: fn(edit Design)) {
  var changed = @design
  make_change(edit changed)
  @design = changed
}

pub fn add_bath(dye: Dye) {
  if @has_room_for_bath { change(it => it.baths.push(dye)) }
}
