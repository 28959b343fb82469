import test_tabs { BrowserTab, css, wait }
import ../testing/cloth_reading { cloth_color }
import ../testing/driving { open_studio, press }
import ../testing/page_reading { cloth_size, plan_size }

with test_tabs

fn stripe_rows(tab: BrowserTab) -> List<Text> { tab.texts(css(".row-name")) }

test "a new stripe is a copy of the chosen one, up to eight" {
  tab = open_studio()
  press(tab, "Stripe 1: Beads")
  press(tab, "Add stripe")
  expect stripe_rows(tab)[..3]
    == ["Beads 35 threads", "Beads 35 threads", "Pomegranate 147 threads"]
  expect cloth_size(tab) == "69.1 × 108 cm · 691 threads"
  press(tab, "Add stripe")
  press(tab, "Add stripe")
  expect stripe_rows(tab).size == 8 and tab.is_disabled("Add stripe")
}

test "the copy is chosen, comes before its original, and is half a repeat from it" {
  tab = open_studio()
  press(tab, "Add stripe")
  expect tab.attribute("Stripe 5: Cloud", "aria-pressed") == "true"
  expect not tab.is_checked("Half drop")
  press(tab, "Stripe 6: Cloud")
  expect tab.is_checked("Half drop")
  expect cloth_size(tab) == "107.1 × 108 cm · 1,071 threads"
  expect plan_size(tab) == "42 bundles · 1,027 ties"
}

test "stripes can be removed, even the chosen one, until one is left" {
  tab = open_studio()
  press(tab, "Stripe 5: Cloud")
  for number in [5, 4, 1, 1] { press(tab, "Remove stripe {number}") }
  expect tab.texts(css(".row-name[aria-pressed=true]")) == ["Plain 8 threads"]
  expect plan_size(tab) == "1 bundle · 0 ties"
  expect tab.is_disabled("Remove stripe 1")
}

test "a stripe that's moved to the top is at both edges of the cloth" {
  tab = open_studio()
  tab.drag("Move Cloud", "Move Beads")
  wait(500ms)
  expect stripe_rows(tab)[0] == "Cloud 225 threads"
  expect [4.0, 79.8].filter_map(across => cloth_color(tab, (83.8, 108.0), across, 54.0))
    == [:blue, :blue]
}

test "the stripe that's being edited still is once it has been moved" {
  tab = open_studio()
  tab.drag("Move Cloud", "Move Beads")
  wait(500ms)
  expect tab.texts(css(".row-name[aria-pressed=true]")) == ["Cloud 225 threads"]
}
