import test_tabs { BrowserTab, css, open_tab, wait }
import ../rules/designs { Design }
import ../rules/samples { fringed_garden, wide_clouds }
import ../rules/windings { Winding }
import ../testing/driving { copy_address, open_design, open_studio, press, print, slide }
import ../testing/page_reading { lengths }

with test_tabs

fn is_warned(tab: BrowserTab) -> Bool {
  tab.texts(css(".winding .warning")).any(it => it.starts_with("Nothing is allowed for the loom."))
}

test "the first design is cut to its cloth's length, with a warning" {
  set_time_limit(120s)
  tab = open_studio()
  expect tab.texts(css(".sheet h2")) == ["Wind the warp", "Tie and dye", "Dress the loom"]
  expect is_warned(tab)
    and lengths(tab) == [
      "Cut each thread 108 cm long.",
      "The mark is at the top cut end.",
      "The whole warp is 671 m of yarn, and weighs 96 g.",
    ]
}

test "take-up or either waste ends the warning, and a fringe doesn't" {
  set_time_limit(120s)
  tab = open_studio()
  press(tab, "Mirror & size")
  for slider in ["Take-up", "Top waste", "Bottom waste", "Fringe"] {
    slide(tab, slider, 1)
    expect (slider, is_warned(tab)) == (slider, slider == "Fringe")
    slide(tab, slider, 0)
  }
}

// A thread is 1.9 m long.
fn expect_the_fringed_garden(tab: BrowserTab) {
  expect tab.texts(css(".settings div")) == [
    "Take-up 15%",
    "Fringe at each end 10 cm",
    "Loom waste at the top 20 cm",
    "Loom waste at the bottom 45 cm",
    "Yarn 700 m per 100 g",
  ]
  expect not is_warned(tab)
    and lengths(tab) == [
      "Cut each thread 190 cm long.",
      "The mark is 10 cm from the top cut end.",
      "The whole warp is 1,180 m of yarn, and weighs 169 g.",
    ]
  expect tab.texts(css(".skeins tbody tr"))
    == ["A 36 69", "B 20 38", "C 20 38", "D 10 19"]
      + "EFGHIJKLMN".bytes.map(name => "{Char(name)} 28 54")
      + ["O 14 27", "P 16 31"]
      + "Q R S T U V W X Y Z AA AB".words().list().map(name => "{name} 18 35")
      + ["AC 9 18"]
}

test "the winding is the same on screen, on paper and beside the sliders" {
  set_time_limit(120s)
  tab = open_design(fringed_garden())
  expect_the_fringed_garden(tab)
  press(tab, "Mirror & size")
  expect tab.texts(css("#yarn")) == [lengths(tab)[2]]
  print(tab)
  expect_the_fringed_garden(tab)
}

test "slippage, a reload and the design's link all leave the sheet as it is" {
  set_time_limit(240s)
  tab = open_design(Design { ..fringed_garden(), slip: 0 })
  sheet = tab.texts(css(".sheet"))
  slide(tab, "Slippage", 40)
  expect tab.texts(css(".sheet")) == sheet
  tab.reload()
  wait(100ms)
  expect tab.texts(css(".sheet")) == sheet

  other = open_tab(copy_address(tab), browser: "other")
  wait(100ms)
  expect other.texts(css(".sheet")) == sheet
}

test "a large warp's winding and its sliders fit a small phone" {
  set_time_limit(240s)
  winding = Winding { take_up: 30, fringe: 30, top_waste: 100, bottom_waste: 100, grist: 100 }
  tab = open_design(Design { ..wide_clouds(), winding })
  tab.resize(340, 800)
  press(tab, "Mirror & size")
  expect tab.count(css(".skeins tbody tr")) == 104
    and lengths(tab) == [
      "Cut each thread 512 cm long.",
      "The mark is 70 cm from the top cut end.",
      "The whole warp is 24,576 m of yarn, and weighs 24,576 g.",
    ]
  expect not tab.overflows_horizontally(css("html, .winding div, .controls div, .legend"))
}
