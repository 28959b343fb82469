import test_tabs { BrowserTab, css, wait }
import ../rules/designs { Design }
import ../rules/patterns { Pattern }
import ../rules/presets { Preset }
import ../rules/samples { folded_horns, fringed_garden }
import ../rules/stripes { Colors, Stripe }
import ../rules/tiles { Tile }
import ../rules/windings { Winding }
import ../testing/chart_reading { chart_of, first_chart }
import ../testing/cloth_reading { across_the_middle }
import ../testing/driving { chart_step, open_design, open_studio, press }
import ../testing/page_reading { line_under_chart }

with test_tabs

// Bundle D is the middle of the beads. At these centimeters it's to be plum, gold, red and undyed.
fn bundle_d(tab: BrowserTab) -> List<Text> {
  [54, 55, 57, 61].map(cm => first_chart(tab).shows(3, cm))
}

test "the chart follows a bundle through every step" {
  tab = open_studio()
  expect line_under_chart(tab) == "Tie 392 places. Dip 23 bundles in weld."
  expect bundle_d(tab) == ["new tie", "gold", "new tie", "new tie"]
  chart_step(tab, "2. Madder")
  expect bundle_d(tab) == ["red", "new tie", "red", "old tie"]
  chart_step(tab, "3. Indigo")
  expect bundle_d(tab) == ["plum", "old tie", "new tie", "old tie"]
  chart_step(tab, "Finish")
  expect bundle_d(tab) == ["plum", "gold", "red", "undyed"]
}

test "a plain plum bundle sits out the weld" {
  tab = open_studio()
  expect first_chart(tab).shows(0, 54) == "faded undyed"
  chart_step(tab, "2. Madder")
  expect first_chart(tab).shows(0, 54) == "red"
}

test "slippage leaves the chart alone" {
  tab = open_studio()
  chart_step(tab, "2. Madder")
  before = (bundle_d(tab), tab.texts(css(".chart")))
  for slip in ["0", "40"] {
    tab.type("Slippage", slip)
    press(tab, "Slip another way")
    expect (bundle_d(tab), tab.texts(css(".chart"))) == before
  }
}

fn point_at_bundle(tab: BrowserTab, bundle: Int, cm: Int) {
  chart = first_chart(tab)
  chart.point_at(bundle, chart.level_of(F64(cm) + 0.5))
}

test "pointing at a tie gives its measurements, and picks out its bundle in the cloth" {
  tab = open_studio()
  point_at_bundle(tab, 5, 22)
  expect line_under_chart(tab) == "Bundle F, 28 threads. Tie 20–25 cm, until after bath 1."
  chart_step(tab, "2. Madder")
  point_at_bundle(tab, 5, 22)
  expect line_under_chart(tab) == "Bundle F, 28 threads. Untie 20–25 cm."
  point_at_bundle(tab, 5, 10)
  expect line_under_chart(tab) == "Bundle F, 28 threads. Leave 3–20 cm tied until after bath 3."

  point_at_bundle(tab, 15, 10)
  expect [18.6, 31.0, 43.5].filter_map(across => across_the_middle(tab, across)) == [:gold, :gold]
  tab.hover(css("h1"))
  wait(100ms)
  expect across_the_middle(tab, 31.0) == :red
}

test "pointing at the yarn, even in a fringe, gives the range that the list does" {
  set_time_limit(120s)
  tab = open_design(fringed_garden())
  chart = chart_of(tab, fringed_garden())
  for (cm, said) in [
    (-1.0, ""),
    (0.5, " Tie 0–11.2 cm, until after bath 1."),
    (11.75, ""),
    (12.8, " Tie 12.3–20.4 cm, until after bath 1."),
    (131.3, ""),
    (143.7, " Tie 131.9–144.2 cm, until after bath 1."),
    (145.0, ""),
  ] {
    chart.point_at(1, chart.level_on_yarn(cm))
    expect line_under_chart(tab) == "Bundle B, 20 threads.{said}"
  }
}

// Bundle U is to stay undyed at these places.
test "pointing at a tie on either side of the fold gives its range in the list" {
  set_time_limit(120s)
  tab = open_design(folded_horns())
  chart = chart_of(tab, folded_horns())
  for (cm, said) in [
    (8.0, " Tie 5–11 cm, until after bath 3."),
    (148.0, " Tie 5–11 cm, until after bath 3."),
    (144.5, ""),
    (93.5, " Tie 57–63 cm, until after bath 3."),
  ] {
    chart.point_at(20, chart.level_on_yarn(cm))
    expect line_under_chart(tab) == "Bundle U, 24 threads.{said}"
  }
}

// None of the line is cut off by its frame or the window, or runs into the legend.
fn expect_whole_line(tab: BrowserTab) {
  (line, frame) = (tab.bounding_box(css("#step-summary")), tab.bounding_box(css(".chart")))
  expect frame.x <= line.x and line.x + line.width <= frame.x + frame.width
  expect line.y + line.height <= tab.bounding_box(css(".chart .legend")).y
  expect not tab.overflows_horizontally(css("#step-summary, .chart > footer, html"))
}

test "in a small window, pointing gives all of a tie's line, and leaves the chart where it is" {
  set_time_limit(240s)
  (width, take_up, range) = each((1024, 0, "145–151"), (1100, 10, "159.5–166.1"))
  var design = Preset.sumba.design()
  design.winding.take_up = take_up
  tab = open_design(design)
  tab.resize(width, 768)
  chart_step(tab, "2. Walnut")
  before = tab.bounding_box(css("#chart"))
  chart = chart_of(tab, design)
  chart.point_at(20, chart.level_of(148.0))
  expect line_under_chart(tab) == "Bundle U, 24 threads. Leave {range} cm tied until after bath 3."
  expect_whole_line(tab)
  line = tab.bounding_box(css("#step-summary"))
  expect line.y + line.height <= 768.0 and tab.bounding_box(css("#chart")) == before
}

// Its one bundle has over a thousand threads, and bars whose places have as many digits as any can.
fn barred_cloth() -> Design {
  bars = Stripe {
    id: 0,
    motif: :plain,
    drawing: Tile([".".repeat(25), "#".repeat(25)]),
    colors: Colors { ground: :green, outline: :undyed, fill: :green, accent: :green },
    threads_per_cell: 12,
    cm_per_cell: 4,
  }

  stripes = List.filled_by(2, id => Stripe { ..bars, id })
  Design {
    pattern: Pattern { stripes, length: 239, across: :beyond, mirrors_ends: true },
    baths: [:weld, :indigo],
    winding: Winding { take_up: 11, fringe: 30 },
    folds_bundles: true,
  }
}

// The layout changes after 704 and 1,008 pixels, and the chart is at its narrowest just past those.
const widths = [320, 360, 390, 480, 600, 704, 705, 768, 900, 1008, 1009, 1100, 1200, 1280, 1920]

test "in any window, the longest lines show whole, and pointing moves nothing" {
  set_time_limit(960s)
  (step, at_rest, verb) = each(
    ("2. Indigo", "Dip 1 bundle in indigo.", "Leave"),
    ("Finish", "Untie 15 places. Lay the threads out on the loom.", "Untie"),
  )
  tab = open_design(barred_cloth())
  chart_step(tab, step)
  for width in widths {
    tab.resize(width, 768)
    tab.point_at(css("#chart"), 5.0, 200.0)
    wait(100ms)
    expect line_under_chart(tab) == at_rest
    expect_whole_line(tab)

    parts = css("#chart, #cloth, .chart .legend, .winding")
    before = tab.bounding_boxes(parts)
    chart = chart_of(tab, barred_cloth())
    chart.point_at(0, chart.level_of(118.0))
    expect line_under_chart(tab).starts_with("Bundle A, 1,200 threads. {verb} 158.8–162.645 cm")
    expect_whole_line(tab)
    expect (width, tab.bounding_boxes(parts)) == (width, before)
  }
}

test "the arrow keys trace bundles, and an Undo can take one away" {
  tab = open_studio()
  press(tab, "Add stripe")
  tab.press_in(css("#chart"), "right")
  expect line_under_chart(tab) == "Bundle A, 36 threads."
  tab.press("left")
  expect line_under_chart(tab) == "Bundle AP, 9 threads."
  expect tab.bounding_box(css("#traced-lane")).overlaps(tab.bounding_box(css(".chart")))
  tab.press("ctrl+z")
  expect line_under_chart(tab) == "Tie 392 places. Dip 23 bundles in weld."
}

test "Left begins at the last bundle, Right goes on from the first, and Escape ends the tracing" {
  tab = open_studio()
  tab.focus(css("#chart"))
  for (key, line) in [
    ("left", "Bundle AC, 9 threads."),
    ("right", "Bundle A, 36 threads."),
    ("right", "Bundle B, 20 threads."),
  ] {
    tab.press(key)
    expect line_under_chart(tab) == line and tab.count(css("#traced-lane")) == 1
  }

  tab.press("escape")
  expect tab.count(css("#traced-lane")) == 0
  expect line_under_chart(tab) == "Tie 392 places. Dip 23 bundles in weld."
}

test "a tapped bundle stays traced until something else is tapped" {
  tab = open_studio()
  tab.tap(css("#chart"))
  expect line_under_chart(tab).starts_with("Bundle N, 28 threads.")
  tab.tap(css("h1"))
  expect line_under_chart(tab).starts_with("Tie 392 places.")
}

// Looks for dashes down the edge of a bundle's lane.
fn is_marked_to_untie(tab: BrowserTab, bundle: Int, cm: Int) -> Bool {
  [0.0, 1.0, 2.0, 3.0].any(down => first_chart(tab).pixel(bundle, cm, 0.4, down: down).a > 128)
}

test "yarn is marked for untying only where it was tied" {
  tab = open_studio()
  chart_step(tab, "2. Madder")
  expect [0, 5].map(bundle => first_chart(tab).shows(bundle, 22)) == ["red", "red"]
  expect [0, 5].map(bundle => is_marked_to_untie(tab, bundle, 22)) == [false, true]
}

test "the ruler's lines are level with every tenth centimeter of the bundles" {
  chart = first_chart(open_studio())
  for cm in [9, 10, 11, 99, 100, 101] {
    expect (chart.tab.color_at(chart.canvas, 39.0, chart.level_of(F64(cm))).a > 0) == (cm % 10 == 0)
  }
}
