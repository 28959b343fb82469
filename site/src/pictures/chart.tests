import test_tabs { BrowserTab, TestColor, css, wait }
import ../rules/designs { Design }
import ../rules/presets { Preset }
import ../rules/samples { folded_horns, fringed_garden, wide_clouds, lopsided }
import ../rules/steps { step_title }
import ../rules/windings { Winding }
import ../testing/chart_reading { Chart, chart_in, chart_of, first_chart }
import ../testing/driving { chart_step, open_design, open_studio, press, print, slide }

with test_tabs

fn expect_every_step(tab: BrowserTab, design: Design, stride: Int) {
  (plan, chart) = (design.plan(), chart_of(tab, design))
  expect chart.can_read_dashes()
  for step in 0..=design.baths.size {
    chart_step(tab, step_title(plan, step))
    chart.expect_step(plan, step, stride)
  }
}

test "every centimeter of a small chart is as the plan has it, at every step" {
  set_time_limit(480s)
  expect_every_step(open_design(lopsided()), lopsided(), 1)
}

test "the first chart has every bundle's ties from end to end" {
  set_time_limit(960s)
  expect_every_step(open_design(Preset.bukhara.design()), Preset.bukhara.design(), 3)
}

test "so does a chart that's too wide to be seen at once" {
  set_time_limit(960s)
  tab = open_design(wide_clouds())
  tab.resize(1280, 1400)
  wait(100ms)
  expect_every_step(tab, wide_clouds(), 80)
}

test "each lane has its own bundle's letter above it, clear of its neighbors'" {
  set_time_limit(960s)
  first_chart(open_studio())
    .expect_names(0, "A B C D E F G H I J K L M N O P Q R S T U V W X Y Z AA AB AC")
}

test "the widest names stand apart on the narrowest lanes" {
  set_time_limit(480s)
  chart = chart_of(open_design(wide_clouds()), wide_clouds())
  expect chart.lane_width == 15.0
  chart.expect_names(21, "V W X")
  chart.expect_names(47, "AV AW AX")
}

// A column of the beads is 5 threads wide, the pomegranate's 7 and the cloud's 9. Most come twice
// in their motif, and all but the cloud's come again in the mirror. The bands add 16 threads each.
test "each lane has its own bundle's count of threads below it" {
  set_time_limit(960s)
  chart = first_chart(open_studio())
  counts = [36, 20, 20, 10] + List.filled(10, 28) + [14, 16] + List.filled(12, 18) + [9]
  for bundle, count in counts {
    expect (bundle, chart.count_below(bundle)?.text) == (bundle, some("{count}"))
  }
}

test "the ruler's numbers are level with the centimeters that they name" {
  set_time_limit(480s)
  chart = first_chart(open_studio())
  for cm in 0..=100 by 10 { expect chart.number_on_ruler(F64(cm))?.text == "{cm}" }
}

// At 41 cm, the middle of the beads begins and ends in gold, which is flagged.
test "ties, colors and flags run on through the fringes, and stay level with the picture's" {
  set_time_limit(480s)
  var design = Design { ..lopsided(), winding: Winding { take_up: 25, fringe: 5, top_waste: 40 } }
  design.pattern.length = 41
  expect design.plan().bundles
    .any(bundle => bundle.colors[0] == :gold and bundle.colors[40] == :gold)
  expect_every_step(open_design(design), design, 2)
}

fn Chart.expect_numbers(self, numbers: Str) {
  for number in numbers.words() {
    expect @number_on_ruler(number.to_float() else panic("not a number"))?.text == number
  }
}

// What's in the first lane at this many centimeters from the mark.
fn Chart.seen_at(self, cm: F64) -> TestColor {
  @tab.color_at(@canvas, @middle_of(0), @level_on_yarn(cm))
}

const cloth_end_color = TestColor { r: 0, g: 165, b: 184, a: 255 }

test "the ruler measures the yarn from tip to tip, and lines mark the cloth's ends" {
  set_time_limit(480s)
  chart = chart_of(open_design(fringed_garden()), fringed_garden())
  chart.expect_numbers("0 10 20 70 130 134.2 140 144.2")
  expect [9.0, 10.0, 11.0, 133.2, 134.2, 135.2].filter(cm => chart.seen_at(cm) == cloth_end_color)
    == [10.0, 134.2]
  expect [-0.4, 0.4, 143.8, 144.6].map(cm => chart.seen_at(cm).a > 0) == [false, true, true, false]
  expect chart.tab.texts(css(".legend-cloth")) == ["Cloth 10–134.2 cm"]
  chart.expect_names(0, "A B")
  expect chart.count_below(1)?.text == "20"
}

test "the longest chart is all in view, and its ruler can be read, even in a low window" {
  set_time_limit(480s)
  var design = Preset.scarf.design()
  design.pattern.length = 240
  design.winding = Winding { take_up: 30, fringe: 30, top_waste: 100, bottom_waste: 100 }
  tab = open_design(design)
  tab.resize(1280, 500)
  wait(100ms)
  (frame, canvas) = (tab.bounding_box(css(".chart .picture")), tab.bounding_box(css("#chart")))
  expect (canvas.y, canvas.height) == (frame.y, 384.0) and frame.height == 384.0
  chart_of(tab, design).expect_numbers("0 30 60 80 100 200 300 320 342 372")
}

const fold_color = TestColor { r: 192, g: 38, b: 211, a: 255 }

fn Chart.folds_among(self, points_cm: [F64]) -> List<F64> {
  points_cm.filter(cm => @seen_at(cm) == fold_color)
}

test "a folded chart still runs from tip to tip, and has a line at the fold, on screen and on paper" {
  set_time_limit(480s)
  var design = folded_horns()
  design.pattern.length = 160
  design.winding = Winding { take_up: 10, fringe: 10, top_waste: 30, bottom_waste: 30 }
  tab = open_design(design)
  chart = chart_of(tab, design)
  chart.expect_numbers("0 196")
  expect chart.folds_among([97.0, 98.0, 99.0]) == [98.0]
  expect tab.texts(css(".legend-fold")) == ["Fold at 98 cm"]

  print(tab)
  expect tab.texts(css(".printout .legend-fold")) == List.filled(4, "Fold at 98 cm")
  for step in 0..=3 {
    canvas = css(".printout section:nth-of-type({step + 2}) canvas")
    printed = chart_in(tab, canvas, chart.bundles, 160, winding: design.winding)
    expect printed.folds_among([97.0, 98.0, 99.0]) == [98.0]
  }
}

test "with the ends not mirrored, a chart has no fold" {
  design = Design { ..Preset.scarf.design(), folds_bundles: true }
  chart = chart_of(open_design(design), design)
  expect chart.folds_among([89.0]) == [] and chart.tab.count(css(".legend-fold")) == 0
}

// With no dye repeated, the flat plan has the same ties. The length is even, so that the fold's
// line is clear of the samples that are read.
test "a folded chart has its ties, colors and flags on both sides of the fold" {
  set_time_limit(480s)
  var flat = Design {
    ..lopsided(),
    baths: [:indigo, :cochineal, :madder],
    winding: Winding { take_up: 25, fringe: 5 },
  }

  (flat.pattern.length, flat.pattern.mirrors_ends) = (42, true)
  expect_every_step(open_design(Design { ..flat, folds_bundles: true }), flat, 2)
}

// Bundle F is tied at 20–25 and 25–31 for the weld, and those come off at different times.
test "a pale seam parts two ties that touch" {
  chart = first_chart(open_studio())
  is_pale = [24.0, 25.0, 26.0].map(
    cm => chart.tab.color_at(chart.canvas, chart.middle_of(5), chart.level_of(cm)).r > 200
  )
  expect is_pale == [false, true, false]
}

// Going through the steps has the chart painted afresh.
fn pixels_at_every_step(tab: BrowserTab, design: Design, stride: Int) -> List<TestColor> {
  (plan, chart) = (design.plan(), chart_of(tab, design))
  var pixels = List<TestColor>()
  for step in 0..=design.baths.size {
    chart_step(tab, step_title(plan, step))
    for (bundle, cm) in chart.samples(stride) {
      pixels.push(chart.pixel(bundle, cm, [0.0, 0.21, 0.4][cm % 3]))
    }
  }

  pixels
}

test "slippage changes no lane of the chart, at any step" {
  set_time_limit(480s)
  (design, stride) = each((lopsided(), 1), (Preset.silk.design(), 10))
  tab = open_design(Design { ..design, slip: 0 })
  before = pixels_at_every_step(tab, design, stride)
  slide(tab, "Slippage", 40)
  expect pixels_at_every_step(tab, design, stride) == before
  press(tab, "Slip another way")
  expect pixels_at_every_step(tab, design, stride) == before
}
