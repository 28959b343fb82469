// The whole page, with its bundles folded.
import codec
import json
import test_tabs { BrowserTab, css, open_tab, wait }
import ./rules/designs { Design }
import ./rules/presets { Preset }
import ./rules/samples { folded_horns, old_horns }
import ./rules/windings { Winding }
import ./testing/driving {
  chart_step, copy_address, follow_link_to_text, open_design, press, print, save_in_another_tab,
  slide,
}
import ./testing/page_reading { lengths, line_under_chart, plan_size, rows, saved_design }

with test_tabs

fn mentions_a_fold(tab: BrowserTab) -> Bool {
  tab.texts(css(".stage, .sheet, .printout")).any(text => text.lower_ascii().contains("fold"))
}

const bundle_u = 20

test "Sumba horns says nothing of folding as it comes, on screen or on paper" {
  set_time_limit(120s)
  tab = open_design(Preset.sumba.design())
  expect plan_size(tab) == "31 bundles · 1,436 ties" and not mentions_a_fold(tab)
  print(tab)
  expect not mentions_a_fold(tab)
}

const horns_advice = "Fold each bundle before the first tie, 78 cm from the mark. "
  + "Measure that, since the cut ends may not meet. "
  + "Each tie wraps both layers, and one that reaches the fold ends there. "
  + "Unfold the bundle after the last tie comes off."

test "folded, its sheet says where to fold, and counts and lists each wrapping once" {
  set_time_limit(240s)
  tab = open_design(folded_horns())
  expect plan_size(tab) == "31 bundles · 733 ties"
  expect lengths(tab)[2] == "The fold is 78 cm from the mark."
  expect tab.texts(css(".worksheet header p"))[1] == horns_advice
  expect rows(tab)[bundle_u] == "U 24 5–11, 31–37, 57–63 Dip in indigo"
  expect tab.texts(css(".weights")) == ["Indigo takes 151 g of dry yarn, with 66 g bare."]
  var summaries = List<Text>()
  for title in ["1. Indigo", "2. Walnut", "3. Madder"] {
    chart_step(tab, title)
    summaries.push(line_under_chart(tab))
  }

  for step, count in [378, 18, 337] { expect summaries[step].contains("Tie {count} places.") }

  print(tab)
  expect tab.texts(css(".printout > p"))[0].ends_with(" · 31 bundles · 733 ties")
  expect lengths(tab)[2] == "The fold is 78 cm from the mark."
  expect tab.texts(css(".printout .advice p"))[1] == horns_advice
  expect tab.texts(css(".printout .step > h2 + p"))[..3] == summaries
  expect tab.texts(css(".printout .step tbody tr"))[bundle_u]
    == "U 24 5–11, 31–37, 57–63 Dip in indigo"
}

fn fringed_horns() -> Design {
  var design = folded_horns()
  design.pattern.length = 160
  design.winding = Winding { take_up: 10, fringe: 10, top_waste: 30, bottom_waste: 30 }
  design
}

test "with take-up, fringe and waste, the fold and the ties are measured from the mark" {
  set_time_limit(240s)
  expect Design { ..fringed_horns(), folds_bundles: false }.plan().tie_count() == 1462
  tab = open_design(fringed_horns())
  expect plan_size(tab) == "31 bundles · 746 ties"
  expect lengths(tab)[..3] == [
    "Cut each thread 236 cm long.",
    "The mark is 20 cm from the top cut end.",
    "The fold is 98 cm from the mark.",
  ]
  expect rows(tab)[bundle_u] == "U 24 17.7–24.3, 46.3–52.9, 74.9–81.5 Dip in indigo"
  print(tab)
  expect tab.texts(css(".weights")) == [
    "Indigo takes 228 g of dry yarn, with 122 g bare.",
    "Walnut takes 244 g of dry yarn, with 197 g bare.",
    "Madder takes 212 g of dry yarn, with 95 g bare.",
  ]
}

// The scarf has 15 cm of waste at the top and 35 at the bottom. 70.5 cm of it needs 77.55 of yarn.
// Its motif is centered, so at this length B is undyed from 27 to 37 cm, and from 67 to the middle.
test "with uneven waste and an odd length, the fold is still at the cloth's middle" {
  set_time_limit(120s)
  var design = Design { ..Preset.scarf.design(), folds_bundles: true }
  (design.pattern.length, design.pattern.mirrors_ends) = (141, true)
  tab = open_design(design)
  expect lengths(tab)[..3] == [
    "Cut each thread 206 cm long.",
    "The mark is 3 cm from the top cut end.",
    "The fold is 89.55 cm from the mark.",
  ]
  expect rows(tab)[1] == "B 16 41.7–52.7, 85.7–89.55 Dip in indigo"
  expect tab.texts(css(".legend-fold")) == ["Fold at 89.55 cm"]
  advice = "Fold each bundle before the first tie, 89.55 cm from the mark."
  expect tab.texts(css(".worksheet header p"))[1].starts_with(advice)

  print(tab)
  expect lengths(tab)[2] == "The fold is 89.55 cm from the mark."
  expect tab.texts(css(".printout .step tbody tr"))[1] == "B 16 41.7–52.7, 85.7–89.55 Dip in indigo"
  expect tab.texts(css(".printout .legend-fold")) == List.filled(2, "Fold at 89.55 cm")
  expect tab.texts(css(".printout .advice p"))[1].starts_with(advice)
}

test "a fold can need three decimals, and the other places are still rounded" {
  set_time_limit(240s)
  var design = folded_horns()
  (design.pattern.length, design.winding) = (239, Winding { take_up: 11 })
  tab = open_design(design)
  expect plan_size(tab) == "31 bundles · 1,107 ties"
  expect lengths(tab)[2] == "The fold is 132.645 cm from the mark."
  expect rows(tab).any(row => row.contains("–127.7"))
    and rows(tab).any(row => row.contains("–132.645 "))

  (design.pattern.length, design.winding) = (157, Winding { take_up: 15, fringe: 10 })
  save_in_another_tab(tab, design)
  expect plan_size(tab) == "31 bundles · 740 ties"
  expect lengths(tab)[2] == "The fold is 100.275 cm from the mark."
  expect rows(tab)[bundle_u] == "U 24 16.9–23.8, 46.8–53.7, 76.7–83.6 Dip in indigo"
}

const mirror = "The bottom half reflects the top"
const fold = "Fold the bundles to tie them"

test "the switch works only while the ends are mirrored, and keeps its setting meanwhile" {
  set_time_limit(240s)
  tab = open_design(Preset.scarf.design())
  press(tab, "Mirror & size")
  expect tab.is_disabled(fold) and not tab.is_checked(fold)
  press(tab, mirror)
  slide(tab, "Top waste", 35)
  expect plan_size(tab).ends_with(" · 78 ties")
  press(tab, fold)
  expect plan_size(tab).ends_with(" · 40 ties")
  expect (lengths(tab)[0], lengths(tab)[2])
    == ("Cut each thread 224 cm long.", "The fold is 89 cm from the mark.")
  expect rows(tab)[1] == "B 16 40.6–51.6, 84.6–89 Dip in indigo"
  expect tab.texts(css(".weights")) == ["Indigo takes 112 g of dry yarn, with 91 g bare."]
  sheet = tab.texts(css(".chart, .sheet"))

  press(tab, mirror)
  expect tab.is_disabled(fold) and tab.is_checked(fold)
  expect plan_size(tab).ends_with(" · 78 ties") and not mentions_a_fold(tab)
  expect rows(tab)[1] == "B 16 40.6–51.6, 84.6–95.6, 128.6–139.6 Dip in indigo"
  press(tab, mirror)
  expect tab.texts(css(".chart, .sheet")) == sheet
}

test "folding is undone, saved and shared with the design, and an old link isn't folded" {
  set_time_limit(240s)
  (flat, folded) = ("31 bundles · 1,436 ties", "31 bundles · 733 ties")
  tab = open_design(Preset.sumba.design())
  order = tab.texts(css(".handfuls li"))
  press(tab, "Mirror & size")
  press(tab, fold)
  expect plan_size(tab) == folded and tab.texts(css(".handfuls li")) == order
  press(tab, "Undo")
  expect plan_size(tab) == flat and not tab.is_checked(fold)
  press(tab, "Redo")
  tab.reload()
  wait(100ms)
  expect plan_size(tab) == folded and saved_design(tab) == folded_horns()

  other = open_tab(copy_address(tab), browser: "other")
  wait(100ms)
  expect plan_size(other) == folded
  follow_link_to_text(other, old_horns)
  press(other, "Open it")
  expect plan_size(other) == flat
}

test "the search for an order of baths counts the folded ties that it saves" {
  set_time_limit(240s)
  flat = Design { ..Preset.sumba.design(), baths: [:walnut, :madder, :indigo] }
  expect flat.plan().bindings.sum(it => it.ties.count(tie => tie.along.from < 78)) == 889
  tab = open_design(Design { ..flat, folds_bundles: true })
  expect plan_size(tab) == "31 bundles · 889 ties"
  press(tab, "Dye baths")
  press(tab, "Find the order with fewest ties")
  expect plan_size(tab) == "31 bundles · 733 ties" and tab.is_visible("This order saves 156 ties.")
}
