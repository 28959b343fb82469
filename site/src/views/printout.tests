import test_tabs { css, wait }
import ../looking { open_studio }

with test_tabs

test "the printout has every step, with its chart and every bundle" {
  tab = open_studio()
  tab.set_printing(true)
  wait(100ms)
  expect tab.texts(css("h2")) == ["1. Weld", "2. Madder", "3. Indigo", "Finish", "Dress the loom"]
  expect tab.texts(css(".printout section > p"))[..2] == [
    "Tie 392 places. Dip 23 bundles in weld.",
    "Untie 173 places. Tie 199 places. Dip 27 bundles in madder.",
  ]
  expect tab.count(css(".printout canvas")) == 5
  expect tab.count(css(".printout tbody tr")) == 4 * 29
  tab.set_printing(false)
  expect tab.count(css(".printout")) == 0
}
