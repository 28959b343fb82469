import test_tabs { BrowserTab, css, open_blank_tab, wait }
import ../looking { press }

with test_tabs

fn open_on_a_phone() -> BrowserTab {
  tab = open_blank_tab()
  tab.add_touch_screen()
  tab.resize(390, 800)
  tab.visit("/")
  wait(100ms)
  tab
}

// How far down the page has been scrolled.
fn scrolled(tab: BrowserTab) -> F64 { -tab.bounding_box(css(".page")).y }

// Brings a slider to the middle of the window, and lets the page come to rest.
fn scroll_to(tab: BrowserTab, slider: Str) {
  tab.focus(slider)
  tab.scroll_by(slider, 0.0, tab.bounding_box(slider).y - 400.0)
  wait(1s)
}

// Puts a finger down this share of the way along a slider, and moves it to each of these points,
// which are in pixels right and down from there. It isn't lifted.
fn stroke(tab: BrowserTab, slider: Str, share: F64, path: [(F64, F64)]) {
  box = tab.bounding_box(slider)
  (x, y) = (box.width * share, box.height / 2.0)
  tab.finger_down(slider, x, y)
  for (right, down) in path { tab.finger_move(slider, x + right, y + down) }
}

fn lift(tab: BrowserTab) {
  tab.finger_up()
  wait(100ms)
}

fn expect_the_first_design(tab: BrowserTab) {
  expect ["Length", "Take-up", "Slippage"].map(slider => tab.value(slider)) == ["108", "0", "14"]
  expect tab.texts(css("#plan-size")) == ["29 bundles · 712 ties"] and tab.is_disabled("Undo")
}

test "swiping up from a slider only scrolls the page, and dragging its handle sideways sets it" {
  set_time_limit(240s)
  tab = open_on_a_phone()
  press(tab, "Mirror & size")
  for slider in ["Length", "Take-up", "Slippage"] {
    scroll_to(tab, slider)
    before = scrolled(tab)
    stroke(tab, slider, 0.8, [(0.0, -250.0)])
    lift(tab)
    expect scrolled(tab) > before + 200.0
    expect_the_first_design(tab)
  }

  tab.reload()
  press(tab, "Mirror & size")
  expect_the_first_design(tab)

  scroll_to(tab, "Length")
  stroke(tab, "Length", 0.35, [(240.0, 0.0)])
  lift(tab)
  expect tab.value("Length") == "240"
  press(tab, "Undo")
  expect_the_first_design(tab)
}
