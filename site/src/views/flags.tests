import test_tabs { BrowserTab, css }
import ../looking { chart_shows, cloth_color, open_studio, press }

with test_tabs

// Bundle D is to be plum at 54 cm and gold at 55.
fn flags_on_chart(tab: BrowserTab) -> List<Bool> {
  [54, 55].map(cm => chart_shows(tab, (29, 108), 3, cm) == "flag")
}

test "without indigo, its colors are flagged until it's put back" {
  tab = open_studio()
  expect tab.count(css(".flags")) == 0
  press(tab, "Dye baths")
  press(tab, "Remove bath 3")
  expect tab.texts(css(".flags li"))
    == ["Plum comes out red", "Blue comes out undyed", "Green comes out gold"]
  expect cloth_color(tab, (62.1, 108.0), 38.2, 54.0) == :undyed
  expect flags_on_chart(tab) == [true, false]

  press(tab, "Add a bath of indigo")
  expect tab.count(css(".flags")) == 0
  expect cloth_color(tab, (62.1, 108.0), 38.2, 54.0) == :blue
  expect flags_on_chart(tab) == [false, false]
}

test "with five baths already, the flag says to make room" {
  tab = open_studio()
  for target in ["Dye baths", "Remove bath 1", "Add Walnut", "Add Walnut", "Add Walnut"] {
    press(tab, target)
  }

  expect tab.texts(css(".flags .chips")) == ["Remove a bath to make room for weld."]
}
