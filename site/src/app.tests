import test_tabs { css, wait }
import ./rules/samples { largest }
import ./testing/cloth_reading { across_the_middle, cloth_color, first_cloth_color }
import ./testing/driving { open_studio, save_in_another_tab }
import ./testing/page_reading { cloth_size, first_cloth_size, rows }

with test_tabs

test "the page opens on a finished cloth" {
  tab = open_studio()
  expect cloth_size(tab) == first_cloth_size

  // From the middle of the cloud out to its edge, and then the gold band on each side.
  seen = [31.0, 33.7, 38.2, 41.0, 18.6, 43.5].filter_map(across => across_the_middle(tab, across))
  expect seen == [:red, :gold, :blue, :undyed, :gold, :gold]
}

test "slippage feathers an edge that's otherwise straight" {
  set_time_limit(120s)
  tab = open_studio()

  // A pomegranate's base is flat for 4.9 cm, and ends 61 cm down. These spots are just below it.
  spots = [8.7, 9.0, 9.3, 9.6, 9.9, 10.2, 11.5, 11.8, 12.1, 12.4, 12.7, 13.0]
  tab.type("Slippage", "0")
  wait(100ms)
  expect tab.texts(css(".cloth .slider")) == ["Slippage none"]
  expect spots.all(across => first_cloth_color(tab, across, 60.5) == :plum)
  expect spots.all(across => first_cloth_color(tab, across, 61.6) == :undyed)

  tab.type("Slippage", "30")
  wait(100ms)
  feathered = spots.map(across => first_cloth_color(tab, across, 61.6))
  expect feathered.any(color => color != :undyed)

  tab.click("Slip another way")
  wait(100ms)
  expect spots.map(across => first_cloth_color(tab, across, 61.6)) != feathered
}

test "the threads gather into bundles and spread out again, even if that's interrupted" {
  set_time_limit(120s)
  tab = open_studio()
  tab.set_frame_rate(10)
  tab.click("Bundled")
  wait(2s)

  // The gold bundle has 380 threads and 15.5 gaps to its left.
  expect first_cloth_color(tab, 37.1, 20.0) == :gold
  expect first_cloth_color(tab, 36.3, 20.0) is none

  for choice in ["Woven", "Bundled", "Woven"] {
    tab.click(choice)
    wait(300ms)
  }

  wait(2s)
  expect first_cloth_color(tab, 18.6, 20.0) == :gold
}

test "the page fits a phone and a tablet" {
  tab = open_studio()
  for width in [340, 390, 768, 1024] {
    tab.resize(width, 800)
    wait(100ms)
    expect not tab.overflows_horizontally(css("html"))
    expect across_the_middle(tab, 38.2) == :blue
  }
}

test "the widest and longest cloth is drawn, and has every bundle on its sheet" {
  set_time_limit(120s)
  tab = open_studio()
  save_in_another_tab(tab, largest())
  expect cloth_size(tab) == "480.0 × 240 cm · 4,800 threads"
  expect rows(tab).size == 8 * 13
  expect cloth_color(tab, (480.0, 240.0), 15.0, 120.0) == :blue
}

test "nothing that someone clicks breaks the page" {
  set_time_limit(480s)
  open_studio().run_random_steps(60)
}
