import test_tabs { BrowserTab, css, wait }
import ../rules/designs { Design }
import ../rules/motifs { Motif }
import ../rules/patterns { Mirror, Pattern }
import ../rules/samples { beads, red_band }
import ../rules/stripes { Stripe }
import ../rules/windings { Winding }
import ../testing/cloth_reading { first_cloth_color }
import ../testing/driving { drag_slider, open_studio, press, save_in_another_tab, slide }
import ../testing/page_reading {
  cloth_size, first_cloth_size, first_plan_size, plan_size, saved_design,
}

with test_tabs

fn open_warp() -> BrowserTab {
  tab = open_studio()
  press(tab, "Mirror & size")
  tab
}

fn sizes(tab: BrowserTab) -> List<Text> { [cloth_size(tab), plan_size(tab)] }

test "mirroring from side to side adds width but no ties" {
  tab = open_warp()
  press(tab, "Not mirrored")
  expect sizes(tab) == ["42.3 × 108 cm · 423 threads", first_plan_size]
  press(tab, "After the last stripe")
  expect sizes(tab) == ["84.6 × 108 cm · 846 threads", first_plan_size]
}

test "mirroring the ends puts a fruit where there was ground" {
  tab = open_warp()
  slide(tab, "Slippage", 0)
  expect first_cloth_color(tab, 7.3, 90.5) == :undyed
  press(tab, "The bottom half reflects the top")
  expect first_cloth_color(tab, 7.3, 90.5) == :red
}

test "the length and the sett give the cloth's size and its yarn" {
  tab = open_warp()
  slide(tab, "Length", 201)
  slide(tab, "Sett", 9)
  expect sizes(tab)[0] == "69.0 × 201 cm · 621 threads"
  expect tab.texts(css("#yarn")) == ["The whole warp is 1,249 m of yarn, and weighs 179 g."]
}

const settings = ["Take-up", "Fringe", "Top waste", "Bottom waste", "Yarn"]

test "each setting of the winding is saved, and none changes the cloth's size or its ties" {
  set_time_limit(120s)
  tab = open_warp()
  for at, amount in [15, 10, 20, 45, 1234] { slide(tab, settings[at], amount) }
  expect saved_design(tab)?.winding
    == Winding { take_up: 15, fringe: 10, top_waste: 20, bottom_waste: 45, grist: 1234 }
  expect tab.texts(css(".winding-controls small, .grist small"))
    == ["15%", "10 cm", "20 cm", "45 cm", "1,234 m per 100 g"]
  expect sizes(tab) == [first_cloth_size, first_plan_size]
}

test "a setting is dragged from end to end of its range, and one Undo takes back one drag" {
  set_time_limit(240s)
  tab = open_warp()
  tab.resize(1280, 1000)
  for at, (least, most) in [(0, 30), (0, 30), (0, 100), (0, 100), (100, 3000)] {
    (slider, first) = (settings[at], tab.value(settings[at]))
    drag_slider(tab, slider, [60.0, 300.0])
    drag_slider(tab, slider, [60.0, 0.0])
    expect tab.value(slider) == "{least}"
    press(tab, "Undo")
    expect tab.value(slider) == "{most}"
    press(tab, "Undo")
    expect tab.value(slider) == first and tab.is_disabled("Undo")
  }
}

test "the yarn can be typed, if it's a whole number in range" {
  set_time_limit(120s)
  tab = open_warp()
  for typed in ["437", "99", "3001", "437.5", ""] {
    tab.type("Meters per 100 g", typed)
    tab.press("enter")
    expect tab.value("Yarn") == "437"
  }

  press(tab, "Undo")
  expect tab.value("Meters per 100 g") == "700" and tab.is_disabled("Undo")
}

test "the page says when mirroring cuts away half of a motif" {
  tab = open_studio()
  press(tab, "Paisley")
  expect tab.texts(css("#lost-half")) == [
    "Only the left half of stripe 5 is woven, since the cloth is mirrored around it. To keep all of it, mirror after the last stripe.",
  ]
}

test "with any motif and any mirror, every stripe is woven whole, or else the page says so" {
  set_time_limit(240s)
  tab = open_studio()
  for motif in Motif.all {
    stripes: List<Stripe> = [red_band(), Stripe { ..beads(), motif }]
    chosen = stripes.flat_map(stripe => stripe.threads(40))
    for across in Mirror.all {
      design = Design { pattern: Pattern { stripes, length: 40, across }, baths: [] }
      save_in_another_tab(tab, design)
      is_whole = design.pattern.warp()[..chosen.size] == chosen
      expect (motif, across, tab.count(css("#lost-half")) == 0) == (motif, across, is_whole)
    }
  }
}
