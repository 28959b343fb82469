import test_tabs { css }
import ../testing/driving { copy_address, open_studio, press }

with test_tabs

test "each preset in the menu has its counts of baths and ties" {
  tab = open_studio()
  press(tab, "Start from")
  expect tab.texts(css(".presets [role=menuitem]")) == [
    "Bukhara garden 3 baths, 712 ties",
    "Margilan silk 3 baths, 626 ties",
    "Sumba horns 3 baths, 1,436 ties",
    "Indigo kasuri 2 baths, 83 ties",
    "Paisley shawl 4 baths, 752 ties",
    "A first scarf 1 bath, 78 ties",
  ]
}

// test/toolbar.py has a browser that refuses, and hears "Print the plan".
test "the page says when its link has been copied" {
  tab = open_studio()
  expect copy_address(tab).starts_with("/#design=")
  expect tab.is_visible("A link to this design has been copied.")
  expect not tab.is_visible("This browser wouldn't copy the link.")
}
