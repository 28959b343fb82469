import test_tabs { BrowserTab, TestColor, css, wait }
import ./rules/samples { wide_clouds }
import ./testing/cloth_reading { across_the_middle, cloth_color, first_cloth_color }
import ./testing/driving { chart_step, open_studio, save_in_another_tab, start_from }
import ./testing/page_reading {
  cloth_size, first_cloth_size, lengths, line_under_chart, plan_size, rows,
}

with test_tabs

test "the page opens on a finished cloth" {
  tab = open_studio()
  expect cloth_size(tab) == first_cloth_size

  // From the middle of the cloud out to its edge, and then the gold band on each side.
  seen = [31.0, 33.7, 38.2, 41.0, 18.6, 43.5].filter_map(across => across_the_middle(tab, across))
  expect seen == [:red, :gold, :blue, :undyed, :gold, :gold]
}

test "A first scarf goes as README.md says, from winding to dressing the loom" {
  tab = open_studio()
  start_from(tab, :scarf)
  expect cloth_size(tab) == "33.3 × 140 cm · 200 threads"
    and plan_size(tab) == "12 bundles · 78 ties"
  expect lengths(tab) == [
    "Cut each thread 204 cm long.",
    "The mark is 3 cm from the top cut end.",
    "The whole warp is 408 m of yarn, and weighs 102 g.",
  ]
  expect tab.texts(css(".skeins tbody tr"))
    == ["A 32 66"] + "BCDEFGHIJK".bytes.map(name => "{Char(name)} 16 33") + ["L 8 17"]
  expect rows(tab)[..2]
    == ["A 32 Dip in indigo", "B 16 40.6–51.6, 84.6–95.6, 128.6–139.6 Dip in indigo"]
  expect line_under_chart(tab) == "Tie 78 places. Dip 12 bundles in indigo."
  expect tab.texts(css(".weights")) == ["Indigo takes 102 g of dry yarn, with 81 g bare."]
  chart_step(tab, "Finish")
  expect line_under_chart(tab) == "Untie 78 places. Lay the threads out on the loom."
  expect tab.texts(css(".handfuls li"))[..3] == ["A × 16 1–16", "B × 8 17–24", "C × 8 25–32"]
}

test "slippage feathers an edge that's otherwise straight" {
  set_time_limit(120s)
  tab = open_studio()

  // A pomegranate's base is flat for 4.9 cm, and ends 61 cm down. These spots are just below it.
  spots = [8.7, 9.0, 9.3, 9.6, 9.9, 10.2, 11.5, 11.8, 12.1, 12.4, 12.7, 13.0]
  tab.type("Slippage", "0")
  wait(100ms)
  expect tab.texts(css(".cloth .slider")) == ["Slippage none"]
  expect spots.all(across => first_cloth_color(tab, across, 60.5) == :plum)
  expect spots.all(across => first_cloth_color(tab, across, 61.6) == :undyed)

  tab.type("Slippage", "30")
  wait(100ms)
  feathered = spots.map(across => first_cloth_color(tab, across, 61.6))
  expect feathered.any(color => color != :undyed)

  tab.click("Slip another way")
  wait(100ms)
  expect spots.map(across => first_cloth_color(tab, across, 61.6)) != feathered
}

test "the threads gather into bundles and spread out again, even if that's interrupted" {
  set_time_limit(120s)
  tab = open_studio()
  tab.set_frame_rate(10)
  tab.click("Bundled")
  wait(2s)

  // The gold bundle has 380 threads and 15.5 gaps to its left.
  expect first_cloth_color(tab, 37.1, 20.0) == :gold
  expect first_cloth_color(tab, 36.3, 20.0) is none

  for choice in ["Woven", "Bundled", "Woven"] {
    tab.click(choice)
    wait(300ms)
  }

  wait(2s)
  expect first_cloth_color(tab, 18.6, 20.0) == :gold
}

test "with reduced motion the threads are bundled at once, and without it they're still moving" {
  set_time_limit(120s)
  (tab, is_reduced) = (open_studio(), each(true, false))
  tab.set_frame_rate(10)
  tab.set_reduced_motion(is_reduced)
  tab.click("Bundled")
  wait(300ms)
  early = pixels_across(tab)
  wait(2s)
  expect (early == pixels_across(tab)) == is_reduced
  expect first_cloth_color(tab, 36.3, 20.0) is none
}

// Sixty pixels from one side of the picture to the other.
fn pixels_across(tab: BrowserTab) -> List<TestColor> {
  box = tab.bounding_box(css("#cloth"))
  List.filled_by(
    60,
    at => tab.color_at(css("#cloth"), box.width * F64(at) / 60.0, box.height / 2.0),
  )
}

test "the page fits a phone and a tablet" {
  tab = open_studio()
  for width in [340, 390, 768, 1024] {
    tab.resize(width, 800)
    wait(100ms)
    expect not tab.overflows_horizontally(css("html"))
    expect across_the_middle(tab, 38.2) == :blue
  }
}

test "a wide cloth of the greatest length is drawn, and has every bundle on its sheet" {
  set_time_limit(120s)
  tab = open_studio()
  save_in_another_tab(tab, wide_clouds())
  expect cloth_size(tab) == "480.0 × 240 cm · 4,800 threads"
  expect rows(tab).size == 8 * 13
  expect cloth_color(tab, (480.0, 240.0), 15.0, 120.0) == :blue
}

test "nothing that someone clicks breaks the page" {
  set_time_limit(480s)
  open_studio().run_random_steps(60)
}
