import test_tabs { BrowserTab, css, wait }
import ../rules/designs { Design }
import ../rules/presets { Preset }
import ../rules/samples { fringed_garden, wide_clouds, lopsided, old_scarf }
import ../rules/steps { step_title }
import ../rules/windings { Winding }
import ../rules/worksheets { instructions }
import ../testing/driving { follow_link_to_text, open_design, open_studio, press, print, slide }
import ../testing/page_reading { plan_size, rows, rows_wanted }

with test_tabs

fn show_step(tab: BrowserTab, title: Str) { press(tab, css(".worksheet [role=tab]", text: title)) }

// Bundle F has a leaf's tip in rows 22 and 23 of the pomegranate, and its rind in rows 11 to 15.
// The motif begins 9 cm down, and again every 30.
test "the sheet gives each bundle's measurements at each step" {
  tab = open_studio()
  expect rows(tab).size == 29
  expect rows(tab)[0] == "A 36 Keep out of the weld"
  expect rows(tab)[5]
    == "F 28 0–1, 3–20, 20–25, 25–31, 33–50, 50–55, 55–61, 63–80, 80–85, 85–91, 93–108 Dip in weld"
  show_step(tab, "2. Madder")
  expect rows(tab)[5] == "F 28 20–25, 50–55, 80–85 1–3, 31–33, 61–63, 91–93 Dip in madder"
  show_step(tab, "3. Indigo")
  expect rows(tab)[5] == "F 28 1–3, 31–33, 61–63, 91–93 Dip in indigo"
  show_step(tab, "Finish")
  expect rows(tab)[5] == "F 28 0–1, 3–20, 25–31, 33–50, 55–61, 63–80, 85–91, 93–108 To the loom"
}

test "take-up stretches the ranges, the fringe moves them down, and waste changes none" {
  set_time_limit(120s)
  var design = fringed_garden()
  (design.winding.top_waste, design.winding.bottom_waste) = each((20, 45), (0, 5))
  [_, b, c, ..] = rows(open_design(design)) else panic("rows are missing")
  expect b.starts_with("B 20 0–11.2, 12.3–20.4, 21.5–29.6, 30.7–38.8, 39.9–48, ")
  expect b.ends_with(", 131.9–144.2 Dip in weld")
  expect c.starts_with("C 20 13.5–19.2, ") and c.ends_with(", 133.1–144.2 Dip in weld")
}

test "the first scarf comes with its take-up and fringe, and an old link to it has neither" {
  set_time_limit(120s)
  tab = open_design(Preset.scarf.design())
  expect plan_size(tab).ends_with(" · 78 ties")
  expect rows(tab)[1] == "B 16 40.6–51.6, 84.6–95.6, 128.6–139.6 Dip in indigo"
  follow_link_to_text(tab, old_scarf)
  expect rows(tab)[1] == "B 16 26–36, 66–76, 106–116 Dip in indigo"
}

test "each bath that's needed gives its weights, on screen and on paper" {
  set_time_limit(120s)
  var design = fringed_garden()
  design.baths.insert(1, :walnut)
  tab = open_design(design)
  wanted: List<List<Text>> = [
    ["Weld takes 132 g of dry yarn, with 51 g bare."],
    [],
    ["Madder takes 157 g of dry yarn, with 97 g bare."],
    ["Indigo takes 157 g of dry yarn, with 80 g bare."],
    [],
  ]
  for step, lines in wanted {
    show_step(tab, step_title(design.plan(), step))
    expect tab.texts(css(".weights")) == lines
  }

  print(tab)
  for step, lines in wanted {
    expect tab.texts(css(".printout section:nth-of-type({step + 2}) .weights")) == lines
  }
}

test "the loom's order has every thread, and slippage changes neither sheet" {
  tab = open_studio()
  order = tab.texts(css(".handfuls li"))
  expect order[..5] == ["A × 5 1–5", "B × 5 6–10", "C × 5 11–15", "D × 5 16–20", "C × 5 21–25"]
  expect order.last() == "A × 5 617–621"

  before = tab.texts(css(".sheet"))
  slide(tab, "Slippage", 40)
  expect tab.texts(css(".sheet")) == before
}

test "a lopsided cloth goes on the loom from left to right" {
  expect open_design(lopsided()).texts(css(".handfuls li")) == [
    "A × 4 1–4", "B × 1 5", "C × 1 6", "D × 1 7", "E × 1 8", "D × 1 9", "C × 1 10", "B × 1 11",
    "F × 3 12–14", "G × 3 15–17", "A × 3 18–20",
  ]
}

test "every row of every step is on the page, whole" {
  set_time_limit(120s)
  design = each(lopsided(), Preset.bukhara.design(), fringed_garden())
  (tab, plan) = (open_design(design), design.plan())
  for step in 0..=design.baths.size {
    show_step(tab, step_title(plan, step))
    expect rows(tab) == rows_wanted(design, step)
  }
}

// Every range of the step is in the window, at a size to be read, and after the one before it.
fn expect_ranges_in_view(tab: BrowserTab, design: Design, step: Int, width: Int) {
  ranges = css(".worksheet .place")
  wanted =
    instructions(design.plan(), design.tape(), step).map(row => "{row.untie} {row.tie}").join(" ")
  expect tab.texts(ranges) == wanted.words().list().map(range => "{range}")
  boxes = tab.bounding_boxes(ranges)
  expect boxes.all(box => box.x >= 0.0 and box.x + box.width <= F64(width) and box.height >= 14.0)
  for at in 1..boxes.size { expect not boxes[at].overlaps(boxes[at - 1]) }
  expect not tab.overflows_horizontally(css("html, .worksheet div, .worksheet tbody tr"))
}

// Each limit is half of what that step took as full cards, with the advice above it.
test "on a phone the list is short, and has every range" {
  set_time_limit(240s)
  (tab, plan) = (open_studio(), Preset.bukhara.design().plan())
  tab.resize(390, 800)
  for step, limit in [2900.0, 2690.0, 2330.0, 3120.0] {
    show_step(tab, step_title(plan, step))
    expect tab.bounding_box(css(".worksheet")).height <= limit
    expect_ranges_in_view(tab, Preset.bukhara.design(), step, 390)
  }
}

test "a small phone needs no sideways scrolling for the longest cloth, with five baths" {
  set_time_limit(240s)
  var design = wide_clouds()
  design.pattern.stripes.truncate(1)
  design.winding = each(Winding {}, Winding { take_up: 29, fringe: 30 })
  tab = open_design(design)
  tab.resize(340, 800)
  show_step(tab, "4. Indigo")
  expect_ranges_in_view(tab, design, 3, 340)
}
