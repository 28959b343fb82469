test "every preset's baths make all its colors, and its plan weaves back into its pattern" {
  for preset in Preset.all {
    design = preset.design()
    plan = design.plan()
    dyed = List.filled_by(plan.bundles.size, bundle => plan.dyed(bundle, plan.baths.size))
    expect plan.flagged == []
    expect plan.threading().map(bundle => dyed[bundle]) == design.pattern.warp()
  }
}
