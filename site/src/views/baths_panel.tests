import test_tabs { BrowserTab, css, wait }
import ../rules/presets { Preset }
import ../testing/chart_reading { first_chart }
import ../testing/cloth_reading { across_the_middle }
import ../testing/driving { chart_step, open_design, open_studio, press }
import ../testing/page_reading { first_plan_size, line_under_chart, plan_size }

with test_tabs

fn open_baths() -> BrowserTab {
  tab = open_studio()
  press(tab, "Dye baths")
  tab
}

fn step_names(tab: BrowserTab) -> List<Text> { tab.texts(css(".chart [role=tab]")) }

fn put_madder_first(tab: BrowserTab) {
  tab.drag(css(".row-name", text: "Bath 2: Madder"), css("h3", text: "Baths, in order"))
  wait(500ms)
}

test "dragging a bath changes the ties and not the cloth" {
  set_time_limit(120s)
  tab = open_baths()
  put_madder_first(tab)
  expect step_names(tab) == ["1. Madder", "2. Weld", "3. Indigo", "Finish"]
  expect [54, 55].map(cm => first_chart(tab).shows(3, cm)) == ["red", "new tie"]
  expect across_the_middle(tab, 38.2) == :blue
}

test "baths can be added until there are five, and idle ones are marked" {
  set_time_limit(120s)
  tab = open_baths()
  expect tab.count(css(".badge")) == 0
  press(tab, "Add Walnut")
  press(tab, "Add Cochineal")
  expect step_names(tab)[3..] == ["4. Walnut", "5. Cochineal", "Finish"]
  expect tab.texts(css(".badge")) == ["not needed", "not needed"]
  expect tab.is_disabled("Add Indigo")
}

test "a second weld bath adds no ties to the shawl, and is marked" {
  set_time_limit(120s)
  tab = open_design(Preset.shawl.design())
  press(tab, "Dye baths")
  press(tab, "Add Weld")
  expect plan_size(tab).ends_with(" · 752 ties")
  expect tab.texts(css(".row-name:has(.badge)")) == ["Bath 5: Weld not needed"]
}

test "every bath can be removed while the chart is at its last step" {
  tab = open_baths()
  chart_step(tab, "Finish")
  press(tab, "Remove bath 2")
  expect tab.texts(css(".recipes li"))
    == ["Undyed no dye", "Gold weld", "Blue indigo", "Green weld + indigo"]
  press(tab, "Remove bath 1")
  press(tab, "Remove bath 1")
  expect step_names(tab) == ["Finish"]
  expect plan_size(tab) == "29 bundles · 0 ties"
  expect across_the_middle(tab, 38.2) == :undyed
}

test "the page says what to do with no baths, and with five of the wrong dye" {
  set_time_limit(120s)
  tab = open_baths()
  for _ in 0..3 { press(tab, "Remove bath 1") }
  expect tab.texts(css(".controls p")) == ["With no baths, the yarn stays undyed. Add one below."]
  expect tab.is_disabled("Find the order with fewest ties")
  expect line_under_chart(tab) == "There are no dye baths yet, so there's nothing to tie."
  expect tab.texts(css(".flags strong")) == ["These baths can't make 5 colors."]

  for _ in 0..5 { press(tab, "Add Weld") }
  expect tab.texts(css(".controls p")) == ["There's room for 5 baths. Remove one to add another."]
  expect tab.texts(css(".flags .chips")) == ["Remove a bath to make room for madder or indigo."]
}

// These counts of ties were worked out by a separate program.
test "the easiest order is found once, and then left alone" {
  tab = open_baths()
  put_madder_first(tab)
  expect plan_size(tab) == "29 bundles · 788 ties"
  press(tab, "Find the order with fewest ties")
  expect plan_size(tab) == first_plan_size
  expect tab.is_visible("This order saves 76 ties.")
  press(tab, "Find the order with fewest ties")
  expect step_names(tab) == ["1. Weld", "2. Madder", "3. Indigo", "Finish"]
  expect tab.is_visible("No other order needs fewer ties.")
}
