import ./designs { Design }
import ./presets { Preset }
import ./samples { fringed_garden }

expect [0, 1, 1000, 1001].map(mm => meters_in(Millimeters(mm))) == [0, 1, 1, 2]
expect [0, 1, 7000, 7001].map(mm => grams_in(Millimeters(mm), 700)) == [0, 1, 1, 2]

fn with_waste(top: Int, bottom: Int) -> Design {
  var design = fringed_garden()
  (design.winding.top_waste, design.winding.bottom_waste) = (top, bottom)
  design
}

// The cut length, the mark, and the whole warp's meters and grams.
fn to_wind(design: Design) -> (Millimeters, Millimeters, Int, Int) {
  warp = whole_warp(design.plan(), design.tape())
  (design.tape().cut_length(), design.tape().mark(), warp.meters, warp.grams)
}

test to_wind {
  Preset.bukhara.design() => (1080, 0, 671, 96)
  with_waste(20, 45)      => (1900, 100, 1180, 169)
  with_waste(0, 5)        => (1450, 0, 901, 129)
  Preset.scarf.design()   => (2040, 30, 408, 102)
}

test "the warp isn't the sum of its rounded bundles, and its grams aren't from its rounded meters" {
  var design = Preset.bukhara.design()
  expect skeins(design.plan(), design.tape()).sum(skein => skein.meters) > 671

  // 670.68 m of this yarn is just 621 g, where 671 m would be 621.3 g.
  design.winding.grist = 108
  expect whole_warp(design.plan(), design.tape()) == Amount { meters: 671, grams: 621 }
}
