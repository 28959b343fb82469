import test_tabs { BrowserTab, TestColor, css, wait }
import ../chart_reading { Chart, chart_in }
import ../looking { chart_step, open_design, press, slide }
import ../rules/designs { Design }
import ../rules/presets { Preset }
import ../rules/samples { largest, lopsided }
import ../rules/steps { step_title }

with test_tabs

fn chart_of(tab: BrowserTab, design: Design) -> Chart {
  bundles = Span { from: 0, to: design.plan().bundles.size }
  chart_in(tab, css("#chart"), bundles, design.pattern.length)
}

fn expect_every_step(tab: BrowserTab, design: Design, stride: Int) {
  (plan, chart) = (design.plan(), chart_of(tab, design))
  expect chart.can_read_dashes()
  for step in 0..=design.baths.size {
    chart_step(tab, step_title(plan, step))
    chart.expect_step(plan, step, stride)
  }
}

test "every centimeter of a small chart is as the plan has it, at every step" {
  set_time_limit(480s)
  expect_every_step(open_design(lopsided()), lopsided(), 1)
}

test "the first chart has every bundle's ties from end to end" {
  set_time_limit(960s)
  expect_every_step(open_design(Preset.bukhara.design()), Preset.bukhara.design(), 3)
}

test "so does a chart that's too wide to be seen at once" {
  set_time_limit(960s)
  tab = open_design(largest())
  tab.resize(1280, 1400)
  wait(100ms)
  expect_every_step(tab, largest(), 80)
}

fn first_chart() -> Chart {
  chart_of(open_design(Preset.bukhara.design()), Preset.bukhara.design())
}

test "each lane has its own bundle's letter above it, clear of its neighbors'" {
  set_time_limit(960s)
  first_chart().expect_names(0, "A B C D E F G H I J K L M N O P Q R S T U V W X Y Z AA AB AC")
}

test "the widest names stand apart on the narrowest lanes" {
  set_time_limit(480s)
  chart = chart_of(open_design(largest()), largest())
  expect chart.lane_width == 15.0
  chart.expect_names(21, "V W X")
  chart.expect_names(47, "AV AW AX")
}

// A column of the beads is 5 threads wide, the pomegranate's 7 and the cloud's 9. Most come twice
// in their motif, and all but the cloud's come again in the mirror. The bands add 16 threads each.
test "each lane has its own bundle's count of threads below it" {
  set_time_limit(960s)
  chart = first_chart()
  counts = [36, 20, 20, 10] + List.filled(10, 28) + [14, 16] + List.filled(12, 18) + [9]
  for bundle, count in counts {
    expect (bundle, chart.count_below(bundle)?.text) == (bundle, some("{count}"))
  }
}

test "the ruler's numbers are level with the centimeters that they name" {
  set_time_limit(480s)
  chart = first_chart()
  for cm in 0..=100 by 10 { expect chart.number_on_ruler(cm)?.text == "{cm}" }
}

// Bundle F is tied at 20–25 and 25–31 for the weld, and those come off at different times.
test "a pale seam parts two ties that touch" {
  chart = first_chart()
  is_pale = [24.0, 25.0, 26.0].map(
    cm => chart.tab.color_at(chart.canvas, chart.middle_of(5), chart.level_of(cm)).r > 200
  )
  expect is_pale == [false, true, false]
}

// Going through the steps has the chart painted afresh.
fn pixels_at_every_step(tab: BrowserTab, design: Design, stride: Int) -> List<TestColor> {
  (plan, chart) = (design.plan(), chart_of(tab, design))
  var pixels = List<TestColor>()
  for step in 0..=design.baths.size {
    chart_step(tab, step_title(plan, step))
    for (bundle, cm) in chart.spots(stride) {
      pixels.push(chart.pixel(bundle, cm, [0.0, 0.21, 0.4][cm % 3]))
    }
  }

  pixels
}

test "slippage changes no lane of the chart, at any step" {
  set_time_limit(480s)
  (design, stride) = each((lopsided(), 1), (Preset.silk.design(), 10))
  tab = open_design(Design { ..design, slip: 0 })
  before = pixels_at_every_step(tab, design, stride)
  slide(tab, "Slippage", 40)
  expect pixels_at_every_step(tab, design, stride) == before
  press(tab, "Slip another way")
  expect pixels_at_every_step(tab, design, stride) == before
}
