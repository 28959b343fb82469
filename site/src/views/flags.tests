import test_tabs { BrowserTab, css, wait }
import ../rules/designs { Design }
import ../rules/dyes { Color, Dye, can_make }
import ../rules/patterns { Pattern }
import ../rules/samples { beads }
import ../rules/stripes { Colors, Stripe }
import ../testing/chart_reading { first_chart }
import ../testing/cloth_reading { across_the_middle }
import ../testing/driving { open_design, open_studio, press, save_in_another_tab }

with test_tabs

// Bundle D is to be plum at 54 cm and gold at 55.
fn flags_on_chart(tab: BrowserTab) -> List<Bool> {
  [54, 55].map(cm => first_chart(tab).shows(3, cm) == "flag")
}

test "without indigo, its colors are flagged until it's put back" {
  tab = open_studio()
  expect tab.count(css(".flags")) == 0
  press(tab, "Dye baths")
  press(tab, "Remove bath 3")
  expect tab.texts(css(".flags li"))
    == ["Plum comes out red", "Blue comes out undyed", "Green comes out gold"]
  expect across_the_middle(tab, 38.2) == :undyed
  expect flags_on_chart(tab) == [true, false]

  press(tab, "Add a bath of indigo")
  expect tab.count(css(".flags")) == 0
  expect across_the_middle(tab, 38.2) == :blue
  expect flags_on_chart(tab) == [false, false]
}

test "with five baths already, the flag says to make room" {
  tab = open_studio()
  for target in ["Dye baths", "Remove bath 1", "Add Walnut", "Add Walnut", "Add Walnut"] {
    press(tab, target)
  }

  expect tab.texts(css(".flags .chips")) == ["Remove a bath to make room for weld."]
}

// It has a bath of each dye, and its navy needs a second of indigo.
fn navy_beads(ground: Color) -> Design {
  colors = Colors { ground, outline: :navy, fill: :pink, accent: :gold }
  Design {
    pattern: Pattern { stripes: [Stripe { ..beads(), colors }], length: 40 },
    baths: Dye.all,
  }
}

test "colors that need six baths can't be had by making room" {
  expect open_design(navy_beads(:rust)).texts(css(".flags .chips"))
    == ["This cloth needs 6 baths and there's room for 5, so change a color."]
}

test "the flag says to remove a bath just when some other five would make every color" {
  set_time_limit(120s)
  var fives: List<List<Dye>> = [[]]
  for _ in 0..5 {
    fives = fives.flat_map(start => Dye.all.map(dye => start + [dye]))
  }

  tab = open_studio()
  for ground in Color.all {
    save_in_another_tab(tab, navy_beads(ground))
    colors = [ground, :navy, :pink, :gold]
    is_possible = fives.any(baths => colors.all(color => can_make(baths, color)))
    expect (ground, tab.has_text(css(".flags"), "Remove a bath")) == (ground, is_possible)
  }
}
