import test_tabs { BrowserTab, css, wait }
import ../rules/designs { Design }
import ../rules/dyes { Color }
import ../rules/presets { Preset }
import ../rules/samples { fringed_garden, wide_clouds, lopsided }
import ../rules/spans { Span }
import ../rules/steps { step_title }
import ../rules/windings { Winding }
import ../testing/chart_reading { chart_in }
import ../testing/cloth_reading { cloth_point, nearest_color }
import ../testing/driving { open_design, open_studio, print }
import ../testing/page_reading { plan_size, rows_wanted }

with test_tabs

test "the printout has every step, with its chart and every bundle" {
  tab = open_studio()
  print(tab)
  expect tab.texts(css("h2")) == [
    "Wind the warp", "Tie and dye", "1. Weld", "2. Madder", "3. Indigo", "Finish", "Dress the loom",
  ]
  expect tab.texts(css(".printout section > p"))[..4] == [
    "Tie 392 places. Dip 23 bundles in weld.",
    "Weld takes 75 g of dry yarn, with 15 g bare.",
    "Untie 173 places. Tie 199 places. Dip 27 bundles in madder.",
    "Madder takes 90 g of dry yarn, with 42 g bare.",
  ]
  expect tab.count(css(".printout canvas")) == 5
  expect tab.count(css(".printout .step tbody tr")) == 4 * 29

  // Bundle A is red after the second bath, and plum after the third.
  for number, color in [Color.red, Color.plum] {
    seen = tab.color_at(css(".printout section:nth-of-type({number + 3}) canvas"), 48.0, 100.0)
    expect nearest_color(seen) == color
  }

  tab.set_printing(false)
  expect tab.count(css(".printout")) == 0
}

test "the printout names the flagged colors, and each legend explains their mark" {
  tab = open_design(lopsided())
  print(tab)
  expect tab.texts(css(".printout .flags"))
    == ["These baths can't make 2 colors. Gold comes out undyed Green comes out blue"]
  expect tab.texts(css(".printout .legend-flag")).size == 5
}

test "the advice on screen and on paper says what becomes of the yarn beyond the ends" {
  set_time_limit(120s)
  advice =
    "Yarn beyond the cloth's ends isn't tied. It takes every bath that its bundle goes into, "
      + "so its color may differ from the fringe in the picture."
  tab = open_design(lopsided())
  expect tab.texts(css(".worksheet p")).has(advice)
  print(tab)
  expect tab.texts(css(".printout .advice p")).has(advice)
}

test "with a fringe, the advice puts the mark at its top, and ties it to its tips" {
  set_time_limit(120s)
  tab = open_design(fringed_garden())
  advice = tab.texts(css(".worksheet header p"))
  expect advice[0].contains("mark where the top of the fringe will be")
  expect advice[2].contains("runs on to the fringe's tip. Yarn beyond the tips isn't tied")
  print(tab)
  expect advice.all(line => tab.texts(css(".printout .advice p")).has(line))
}

test "each printed step has its own chart and its own lists" {
  set_time_limit(240s)
  winding = each(Winding {}, Winding { take_up: 25, fringe: 5 })
  design = Design { ..lopsided(), winding }
  (tab, plan) = (open_design(design), design.plan())
  print(tab)
  for step in 0..=4 {
    section = ".printout section:nth-of-type({step + 2})"
    expect tab.texts(css("{section} tbody tr")) == rows_wanted(design, step)
    chart = chart_in(tab, css("{section} canvas"), Span { from: 0, to: 7 }, 47, winding: winding)
    chart.expect_step(plan, step, 3)
  }
}

test "the printout has the cloth, its size, and the order on the loom" {
  tab = open_design(lopsided())
  order = tab.texts(css(".handfuls li"))
  on_screen = plan_size(tab)
  print(tab)
  expect tab.texts(css(".printout > p"))[0]
    == "5.0 × 47 cm · 20 threads · 4 threads per cm · {on_screen}"
  expect order.size == 11 and tab.texts(css(".printout .handfuls li")) == order

  // The fourth thread is the last of the red band, and the fifth is blue all along.
  cloth = css(".printout > canvas")
  for (across, color) in [(0.875, Color.red), (1.125, Color.blue)] {
    (x, y) = cloth_point(tab.bounding_box(cloth), (5.0, 47.0), across, 46.44)
    expect nearest_color(tab.color_at(cloth, x, y)) == color
  }
}

test "a chart that's too wide for the paper is printed in parts, and not squeezed" {
  set_time_limit(600s)
  var design = wide_clouds()
  (design.pattern.length, design.baths) = (40, [:madder, :indigo])
  (tab, plan) = (open_design(design), design.plan())
  tab.resize(700, 1000)
  print(tab)
  expect tab.count(css(".printout section canvas")) == 3 * 3
  for part, (from, to, names) in [(0, 41, "A B"), (41, 82, "AP AQ AR"), (82, 104, "CE CF")] {
    canvas = css(".printout section:nth-of-type(3) canvas:nth-of-type({part + 1})")
    chart = chart_in(tab, canvas, Span { from, to }, 40)
    expect chart.lane_width >= 15.0
    chart.expect_names(from, names)
    chart.expect_step(plan, 1, 10)
  }
}

test "a part of a chart that gets a sheet to itself says which step it's for" {
  var design = wide_clouds()
  (design.pattern.length, design.baths) = (40, [:madder, :indigo])
  tab = open_design(design)
  print(tab)
  expect tab.texts(css(".printout section:nth-of-type(3) h3"))
    == ["2. Indigo: bundles A to AO", "2. Indigo: bundles AP to CD", "2. Indigo: bundles CE to CZ"]
}

// A sheet can begin at any chart, or within a list, whose head is then printed again.
test "wherever a sheet begins, it names its step" {
  set_time_limit(120s)
  design = each(lopsided(), Preset.kasuri.design())
  tab = open_design(design)
  print(tab)
  for step in 0..=design.baths.size {
    (section, title) =
      (".printout section:nth-of-type({step + 2})", step_title(design.plan(), step))
    expect tab.has_text(css("{section} thead"), title)
    expect tab.count(css("{section} :has(+ canvas)"), showing: title)
      == tab.count(css("{section} canvas"))
  }
}
