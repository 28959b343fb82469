import test_tabs { css }
import ../testing/cloth_reading { across_the_middle, cloth_color, first_cloth_color }
import ../testing/driving { open_studio, press, slide }
import ../testing/page_reading { cloth_size }

with test_tabs

test "a color goes to the chosen part of the chosen stripe" {
  tab = open_studio()
  press(tab, "Fill")
  press(tab, "Green")
  expect [31.0, 33.7, 38.2].filter_map(across => across_the_middle(tab, across))
    == [:red, :gold, :green]

  // A plain stripe has no fill, so its ground is what changes.
  press(tab, "Stripe 3: Plain")
  press(tab, "Blue")
  expect across_the_middle(tab, 18.6) == :blue
}

test "a color that can't be made is flagged only while the motif uses it" {
  tab = open_studio()
  press(tab, "Accent")
  press(tab, "Navy, which these baths can't make")
  expect tab.texts(css(".flags li")) == ["Navy comes out blue"]
  press(tab, "Plain")
  expect tab.count(css(".flags")) == 0
  expect cloth_size(tab) == "43.2 × 108 cm · 432 threads"
}

test "a stripe can be resized" {
  tab = open_studio()
  slide(tab, "Width", 4)
  slide(tab, "Repeat", 2)
  expect tab.texts(css(".controls .slider")) == ["Width 10.0 cm", "Repeat 72 cm"]
  expect cloth_size(tab) == "49.6 × 108 cm · 496 threads"
  expect cloth_color(tab, (49.6, 108.0), 24.8, 61.0) == :red
}

test "a stripe can be turned over and dropped" {
  tab = open_studio()
  slide(tab, "Slippage", 0)
  press(tab, "Stripe 2: Pomegranate")

  // These spots are on the fruit's middle thread, where its heart is undyed and its stem is plum.
  expect first_cloth_color(tab, 10.85, 48.5) == :plum
  press(tab, "Upside down")
  expect first_cloth_color(tab, 10.85, 48.5) == :red
  expect first_cloth_color(tab, 10.85, 56.5) == :undyed
  press(tab, "Half drop")
  expect first_cloth_color(tab, 10.85, 56.5) == :plum
}
