import test_tabs { BrowserTab, css, wait }
import ../rules/designs { Design }
import ../rules/motifs { Motif }
import ../rules/presets { Preset }
import ../rules/stripes { Stripe }
import ../testing/cloth_reading { across_the_middle, cloth_color, nearest_color }
import ../testing/driving { follow_link, open_design, open_studio, press, save_in_another_tab }
import ../testing/page_reading { cloth_size, first_plan_size, plan_size, saved_design }

with test_tabs

fn open_blank_drawing() -> BrowserTab {
  tab = open_studio()
  press(tab, "Draw your own")
  press(tab, "Clear")
  tab
}

// The middle of a column or a row, in pixels.
fn middle(tab: BrowserTab, cell: Int) -> F64 {
  tab.bounding_box(css("#draft")).width / 21.0 * (F64(cell) + 0.5)
}

fn draft_color(tab: BrowserTab, column: Int, row: Int) -> Text {
  wait(100ms)
  nearest_color(tab.color_at(css("#draft"), middle(tab, column), middle(tab, row)))?.name else ""
}

fn draw_down_column(tab: BrowserTab, column: Int) {
  tab.point_at(css("#draft"), middle(tab, column), middle(tab, 0))
  tab.pointer_down()
  tab.point_at(css("#draft"), middle(tab, column), middle(tab, 25))
  tab.pointer_up()
}

test "a quick stroke becomes two stripes in the cloth, until another motif is chosen" {
  tab = open_blank_drawing()
  draw_down_column(tab, 5)
  press(tab, "Use this motif")
  tab.reload()
  wait(100ms)
  expect tab.is_visible("Stripe 5: Your own")
  expect [24.75, 29.25, 33.75].filter_map(across => cloth_color(tab, (58.5, 108.0), across, 30.0))
    == [:undyed, :red, :undyed]
  press(tab, "Cloud")
  expect across_the_middle(tab, 38.2) == :blue
}

test "a plain stripe gets a blank grid, which can be used as it is" {
  set_time_limit(120s)
  tab = open_studio()
  press(tab, "Stripe 3: Plain")
  press(tab, "Draw your own")
  expect ["width", "height"].map(side => tab.attribute(css("#draft"), side)) == ["21", "24"]
  expect [(0, 0), (10, 12), (20, 23)].all(
    ((column, row)) => draft_color(tab, column, row) == "gold"
  )

  press(tab, "Use this motif")
  drawn = saved_design(tab).map(design => design.pattern.stripes[2].tile().rows)
  expect drawn == List.filled(24, ".".repeat(21))
  expect tab.texts(css(".row-name"))[2] == "Your own 42 threads"
  expect cloth_size(tab) == "68.9 × 108 cm · 689 threads" and plan_size(tab) == first_plan_size
}

test "a stroke can be taken back, and Cancel leaves the design alone" {
  tab = open_blank_drawing()
  press(tab, "Draw both sides at once")
  draw_down_column(tab, 2)
  draw_down_column(tab, 4)
  press(tab, "Take back")
  expect [2, 4, 18].map(column => draft_color(tab, column, 9)) == ["undyed", "red", "red"]
  press(tab, "Cancel")
  press(tab, "Discard it")
  expect tab.count(css("#draft")) == 0 and tab.is_disabled("Undo")
}

test "a stroke that changes nothing leaves nothing to take back" {
  tab = open_studio()
  press(tab, "Draw your own")
  press(tab, css(".drawing button", text: "Fill"))

  // The cloud's corner is in its fill already.
  tab.point_at(css("#draft"), 3.0, 3.0)
  tab.pointer_down()
  tab.pointer_up()
  expect tab.is_disabled("Take back")
}

test "two fingers aren't joined by a line, and an interrupted stroke ends" {
  tab = open_blank_drawing()
  tab.finger_down(css("#draft"), middle(tab, 3), middle(tab, 2))
  tab.finger_down(css("#draft"), middle(tab, 3), middle(tab, 20), finger: 2)
  tab.finger_move(css("#draft"), middle(tab, 3), middle(tab, 4))
  tab.cancel_touch()
  tab.point_at(css("#draft"), middle(tab, 3), middle(tab, 10))
  expect [2, 10, 20].map(row => draft_color(tab, 3, row)) == ["undyed", "red", "undyed"]
}

test "Escape doesn't throw a drawing away" {
  tab = open_blank_drawing()
  draw_down_column(tab, 5)
  tab.press("escape")
  wait(100ms)
  expect tab.count(css("#draft")) == 1
}

type WayOut = escape | cancel | reload

test "every way out of the dialog asks first, just when there's a drawing to lose" {
  set_time_limit(120s)
  (way, is_drawn) = (each(WayOut.all), each(false, true))
  tab = open_studio()
  press(tab, "Draw your own")
  if is_drawn { draw_down_column(tab, 5) }
  match way {
    :escape => tab.press("escape")
    :cancel => tab.click("Cancel")
    :reload => tab.reload()
  }

  wait(100ms)
  if way == :reload {
    expect tab.browser_messages().has("Leave site?") == is_drawn
    return
  }

  expect tab.is_visible("Keep drawing") == is_drawn
  if is_drawn {
    press(tab, "Keep drawing")
    press(tab, "Use this motif")
  }

  expect tab.count(css("#draft")) == 0 and tab.is_visible("Stripe 5: Your own") == is_drawn
}

// The ids of the saved stripes that have a drawing.
fn stripes_drawn_on(tab: BrowserTab) -> List<Int>? {
  (try saved_design(tab)).pattern.stripes.filter(it => it.drawing is not none).map(it => it.id)
}

test "whatever another tab does to the stripes, a drawing goes to its own, or else the page asks" {
  set_time_limit(240s)
  ids: List<Int> = each([4, 0, 1, 2, 3], [0, 4, 2], [4], [0, 1, 2, 3], [2, 0])
  tab = open_blank_drawing()
  var design = Preset.bukhara.design()
  design.pattern.stripes = ids.map(id => design.pattern.stripes[id])
  save_in_another_tab(tab, design)
  press(tab, "Use this motif")
  if ids.has(4) {
    expect stripes_drawn_on(tab) == [4]
    return
  }

  expect stripes_drawn_on(tab) == []
  press(tab, "Keep drawing")
  press(tab, "Use this motif")
  press(tab, "Put it on stripe {ids.size}")
  expect stripes_drawn_on(tab) == [ids[ids.size - 1]]
}

const another_stripe = "Put this drawing on another stripe?"

// Paints a cell of a drawing for the first design's stripe 2.
fn draw_on_the_pomegranate() -> BrowserTab {
  tab = open_studio()
  press(tab, "Stripe 2: Pomegranate")
  press(tab, "Draw your own")
  tab.press_in(css("#draft"), "space")
  tab
}

test "a drawing doesn't go onto another design's stripe unasked, however that was opened" {
  set_time_limit(240s)
  (tab, horns) = (draw_on_the_pomegranate(), Preset.sumba.design())
  if each(false, true) { follow_link(tab, horns) } else { save_in_another_tab(tab, horns) }

  press(tab, "Use this motif")
  expect tab.is_visible(another_stripe)
  press(tab, "Keep drawing")
  expect tab.texts(css(".cursor")) == ["Column 1, row 1: Outline"] and tab.is_enabled("Take back")
  expect saved_design(tab) == horns and tab.texts(css(".row-name"))[1] == "Plain 12 threads"
  expect plan_size(tab) == "31 bundles · 1,436 ties"
}

// The first design's pomegranate, with each thing about it changed in turn.
fn changed_pomegranates() -> List<Stripe> {
  stripe = Preset.bukhara.design().pattern.stripes[1]
  var recolored = stripe
  recolored.colors.accent = :blue
  [
    recolored,
    Stripe { ..stripe, motif: :beads },
    Stripe { ..stripe, threads_per_cell: 6 },
    Stripe { ..stripe, cm_per_cell: 2 },
    Stripe { ..stripe, is_dropped: false },
    Stripe { ..stripe, is_flipped: true },
    Stripe { ..stripe, drawing: Tile(["#.", ".#"]) },
  ]
}

fn with_stripe_2(stripe: Stripe) -> Design {
  var design = Preset.bukhara.design()
  design.pattern.stripes[1] = stripe
  design
}

test "the page asks, and says why, whatever has changed about the stripe or taken its place" {
  set_time_limit(480s)
  tab = draw_on_the_pomegranate()
  others = Preset.all.filter(preset => preset != :bukhara).map(preset => preset.design())
  for design in changed_pomegranates().map(with_stripe_2) + others {
    save_in_another_tab(tab, design)
    press(tab, "Use this motif")
    expect saved_design(tab) == design and tab.is_visible(another_stripe)
    expect tab.is_visible("The one that you drew it for has been changed or replaced.")
    press(tab, "Keep drawing")
  }

  var design = Preset.bukhara.design()
  _ = design.pattern.stripes.remove(1)
  save_in_another_tab(tab, design)
  press(tab, "Use this motif")
  expect tab.is_visible("The one that you drew it for has been removed.")
}

type Meanwhile = slippage | moved | neighbor_recolored | removed_and_restored

test "a stripe that's as it was takes the drawing with no question, wherever it is now" {
  set_time_limit(480s)
  tab = draw_on_the_pomegranate()
  var design = Preset.bukhara.design()
  match each(Meanwhile.all) {
    :slippage => design.slip = 3
    :moved => design.pattern.stripes.swap(1, 3)
    :neighbor_recolored => design.pattern.stripes[2].colors.ground = :red
    :removed_and_restored => {
      pomegranate = design.pattern.stripes.remove(1)
      save_in_another_tab(tab, design)
      design.pattern.stripes.insert(1, pomegranate)
    }
  }

  save_in_another_tab(tab, design)
  expect nearest_color(tab.color_at(css("#draft"), 2.0, 2.0)) == :plum
  press(tab, "Use this motif")
  expect stripes_drawn_on(tab) == [1] and tab.count(css("#draft")) == 0
}

test "agreeing to a stripe covers just that one, even if the design changes under the question" {
  set_time_limit(480s)
  (tab, horns) = (draw_on_the_pomegranate(), Preset.sumba.design())
  save_in_another_tab(tab, horns)
  press(tab, "Use this motif")
  var moved = horns
  moved.pattern.stripes.swap(0, 1)
  last = each(moved, Preset.silk.design())
  save_in_another_tab(tab, last)
  press(tab, "Put it on stripe 2")
  if last != moved {
    expect saved_design(tab) == last and tab.is_visible(another_stripe)
    wait(1s)
    press(tab, "Put it on stripe 2")
  }

  expect stripes_drawn_on(tab) == [1] and tab.count(css("#draft")) == 0
}

test "Tab reaches the grid, and Space paints a cell of it" {
  tab = open_blank_drawing()
  tab.press_in(css(".drawing button", text: "Accent"), "tab")
  expect tab.is_focused(css("#draft"))
  tab.press("space")
  expect [0, 1, 20].map(column => draft_color(tab, column, 0)) == ["undyed", "red", "undyed"]
}

// The first design's cloud, after these strokes have been made on it with the accent's brush.
fn cloud_after(is_mirrored: Bool, draw: fn(BrowserTab)) -> List<Text>? {
  tab = open_design(Preset.bukhara.design())
  press(tab, "Draw your own")
  press(tab, css(".drawing button", text: "Accent"))
  if not is_mirrored { press(tab, "Draw both sides at once") }
  draw(tab)
  press(tab, "Use this motif")
  rows = (try saved_design(tab)).pattern.stripes[4].drawing?.rows
  tab.close()
  rows
}

test "the keys draw just what the pointer does, and stop at the grid's edges" {
  set_time_limit(240s)

  // The cloud is 25 cells wide and 36 high, and each stroke ends on an edge.
  (from, to, key, is_mirrored) = each(
    ((3, 8), (0, 8), "left", false),
    ((20, 5), (24, 5), "right", true),
    ((6, 3), (6, 0), "up", true),
    ((6, 32), (6, 35), "down", false),
  )
  by_pointer = cloud_after(is_mirrored, tab => {
    side = tab.bounding_box(css("#draft")).width / 25.0
    tab.point_at(css("#draft"), side * (F64(from.0) + 0.5), side * (F64(from.1) + 0.5))
    tab.pointer_down()
    tab.point_at(css("#draft"), side * (F64(to.0) + 0.5), side * (F64(to.1) + 0.5))
    tab.pointer_up()
  })

  by_keys = cloud_after(is_mirrored, tab => {
    tab.focus(css("#draft"))
    for _ in 0..from.0 { tab.press("right") }
    for _ in 0..from.1 { tab.press("down") }
    for _ in 0..6 { tab.press("shift+{key}") }
  })

  expect by_pointer is not none and by_pointer != Motif.cloud.tile().rows
  expect by_keys == by_pointer
}

test "the keys' cell stays on the grid when Clear makes that smaller" {
  tab = open_studio()
  press(tab, "Draw your own")
  for _ in 0..23 { tab.press_in(css("#draft"), "right") }
  press(tab, "Clear")
  expect tab.texts(css(".cursor")) == ["Column 21, row 1: Ground"]
  tab.press_in(css("#draft"), "enter")
  expect tab.texts(css(".cursor")) == ["Column 21, row 1: Outline"]
}
