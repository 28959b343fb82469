import test_tabs { css, wait }
import ../looking { nearest_color, open_studio }
import ../rules/dyes { Color }

with test_tabs

test "the printout has every step, with its chart and every bundle" {
  tab = open_studio()
  tab.set_printing(true)
  wait(100ms)
  expect tab.texts(css("h2")) == ["1. Weld", "2. Madder", "3. Indigo", "Finish", "Dress the loom"]
  expect tab.texts(css(".printout section > p"))[..2] == [
    "Tie 392 places. Dip 23 bundles in weld.",
    "Untie 173 places. Tie 199 places. Dip 27 bundles in madder.",
  ]
  expect tab.count(css(".printout canvas")) == 5
  expect tab.count(css(".printout tbody tr")) == 4 * 29

  // Bundle A is red after the second bath, and plum after the third.
  for number, color in [Color.red, Color.plum] {
    seen = tab.color_at(css(".printout section:nth-of-type({number + 2}) canvas"), 48.0, 100.0)
    expect nearest_color(seen) == color
  }

  tab.set_printing(false)
  expect tab.count(css(".printout")) == 0
}
