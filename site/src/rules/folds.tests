import json
import ./designs { Design }
import ./plans { plan_for }
import ./presets { Preset }
import ./routes { Baths }
import ./samples { folded_horns, mirrored, old_horns, old_scarf }
import ./stripes { Thread }

test "a fold is between two centimeters, or within the middle one" {
  expect [0, 1, 2, 3].map(cm => tied_with(cm, 4, true)) == [0, 1, 1, 0]
  expect [0, 1, 2, 3, 4].map(cm => tied_with(cm, 5, true)) == [0, 1, 2, 1, 0]
  expect [layer_length(4, true), layer_length(5, true), layer_length(5, false)] == [2, 3, 5]
}

test "Sumba horns has 733 ties when it's folded" {
  plan = folded_horns().plan()
  expect (plan.bundles.size, plan.tie_count()) == (31, 733)
}

test "folding changes no bundle, color or place on the loom, and adds no tie" (
  tops: List<Thread>,
  is_odd: Bool,
  baths: Baths,
) {
  warp = (tops + tops.reversed()).map(top => mirrored(top, is_odd))
  (flat, folded) = (plan_for(warp, baths), plan_for(warp, baths, is_folded: true))
  expect folded.bundles == flat.bundles and folded.threading() == flat.threading()
  expect folded.finished() == flat.finished() and folded.flagged == flat.flagged
  for at, binding in folded.bindings { expect binding.ties.size <= flat.bindings[at].ties.size }
}

test "no preset is folded, and nor is a design from before the switch" {
  expect Preset.all.all(preset => not preset.design().folds_bundles)
  expect json.try_decode<Design>(old_horns) == Preset.sumba.design()
  expect json.try_decode<Design>(old_scarf)?.folds_bundles == false
}
