import test_tabs { BrowserTab, css, open_blank_tab, wait }
import ../testing/driving { drag_slider, press }
import ../testing/page_reading { first_plan_size, plan_size, saved_design }

with test_tabs

fn open_on_a_phone() -> BrowserTab {
  tab = open_blank_tab()
  tab.add_touch_screen()
  tab.resize(390, 800)
  tab.visit("/")
  wait(100ms)
  tab
}

// How far down the page has been scrolled.
fn scrolled(tab: BrowserTab) -> F64 { -tab.bounding_box(css(".page")).y }

// Brings a slider to the middle of the window, and lets the page come to rest.
fn scroll_to(tab: BrowserTab, slider: Str) {
  tab.focus(slider)
  tab.scroll_by(slider, 0.0, tab.bounding_box(slider).y - 400.0)
  wait(1s)
}

// Puts a finger down this share of the way along a slider, and moves it to each of these points,
// which are in pixels right and down from there. It isn't lifted.
fn stroke(tab: BrowserTab, slider: Str, share: F64, path: [(F64, F64)]) {
  box = tab.bounding_box(slider)
  (x, y) = (box.width * share, box.height / 2.0)
  tab.finger_down(slider, x, y)
  for (right, down) in path { tab.finger_move(slider, x + right, y + down) }
}

fn lift(tab: BrowserTab) {
  tab.finger_up()
  wait(100ms)
}

fn expect_the_first_design(tab: BrowserTab) {
  expect ["Length", "Take-up", "Slippage"].map(slider => tab.value(slider)) == ["108", "0", "14"]
  expect plan_size(tab) == first_plan_size and tab.is_disabled("Undo")
}

test "swiping up from a slider only scrolls the page, and dragging its handle sideways sets it" {
  set_time_limit(240s)
  tab = open_on_a_phone()
  press(tab, "Mirror & size")
  for slider in ["Length", "Take-up", "Slippage"] {
    scroll_to(tab, slider)
    before = scrolled(tab)
    stroke(tab, slider, 0.8, [(0.0, -250.0)])
    lift(tab)
    expect scrolled(tab) > before + 200.0
    expect_the_first_design(tab)
  }

  tab.reload()
  press(tab, "Mirror & size")
  expect_the_first_design(tab)

  scroll_to(tab, "Length")
  stroke(tab, "Length", 0.35, [(240.0, 0.0)])
  lift(tab)
  expect tab.value("Length") == "240"
  press(tab, "Undo")
  expect_the_first_design(tab)
}

// The sliders that are showing, with their values.
fn sliders(tab: BrowserTab) -> List<(Text, Text)> {
  tab.texts(css(".slider > span")).map(label => (label, tab.value(label)))
}

// The browser scrolls for each of these, though some go sideways before or after it has decided to.
const swipes: List<List<(F64, F64)>> = [
  [(0.0, -120.0)],
  [(30.0, 120.0)],
  [(61.0, -64.0)],
  [(12.0, 0.0), (12.0, -120.0)],
  [(0.0, -60.0), (100.0, -60.0)],
]

test "no swipe that scrolls saves anything, even for a moment, or changes any slider or Undo" {
  set_time_limit(960s)
  tab = open_on_a_phone()
  press(tab, each("Motifs", "Dye baths", "Mirror & size"))
  before = sliders(tab)
  for at, (slider, _) in before {
    for turn, path in swipes {
      scroll_to(tab, slider)
      (top, box, share) =
        (scrolled(tab), tab.bounding_box(slider), [0.05, 0.5, 0.8][(at + turn) % 3])
      inward = if box.x + box.width * share < 195.0 { 1.0 } else { -1.0 }
      stroke(tab, slider, share, path.map(((across, down)) => (inward * across, down)))
      expect (slider, path, saved_design(tab), sliders(tab)) == (slider, path, none, before)
      lift(tab)
      expect (slider, path, scrolled(tab) != top) == (slider, path, true)
      expect saved_design(tab) is none and sliders(tab) == before and tab.is_disabled("Undo")
    }
  }
}

type Gesture = wheel | second_finger | stopping_a_scroll | taken_over

test "no other way of scrolling over a slider changes the design, or loses what can be redone" {
  set_time_limit(240s)
  tab = open_on_a_phone()
  press(tab, "Slip another way")
  press(tab, "Undo")
  scroll_to(tab, "Slippage")
  before = saved_design(tab)
  match each(Gesture.all) {
    :wheel => tab.scroll_by("Slippage", 0.0, 100.0)
    :second_finger => {
      tab.finger_down(css("#cloth-title"), 10.0, 10.0, finger: 2)
      tab.finger_move(css("#cloth-title"), 10.0, 70.0, finger: 2)
      stroke(tab, "Slippage", 0.8, [])
      lift(tab)
      tab.finger_up(finger: 2)
    }
    :stopping_a_scroll => {
      tab.scroll_by(css("#cloth-title"), 0.0, 20.0)
      stroke(tab, "Slippage", 0.8, [])
      lift(tab)
    }
    // This is how a page hears that the browser has begun to scroll after all.
    :taken_over => {
      stroke(tab, "Slippage", 0.5, [(80.0, 0.0)])
      tab.cancel_touch()
    }
  }

  wait(100ms)
  expect saved_design(tab) == before and tab.value("Slippage") == "14"
  expect tab.is_disabled("Undo") and tab.is_enabled("Redo")
}

type Means = tap | nudge | drag | slant | mouse | keys

test "after a swipe, a finger, the mouse and the keys still set a slider, in one step to undo" {
  set_time_limit(240s)
  tab = open_on_a_phone()
  scroll_to(tab, "Slippage")
  stroke(tab, "Slippage", 0.99, [(0.0, -100.0)])
  lift(tab)
  scroll_to(tab, "Slippage")
  means = each(Means.all)
  match means {
    :tap => stroke(tab, "Slippage", 0.99, [])
    :nudge => stroke(tab, "Slippage", 0.96, [(15.5, 0.0)])
    :slant => stroke(tab, "Slippage", 0.8, [(70.0, 60.0)])
    :drag => {
      stroke(tab, "Slippage", 0.35, [(200.0, 0.0), (200.0, -80.0)])
      expect saved_design(tab)?.slip == 40
    }
    :mouse => drag_slider(tab, "Slippage", [150.0, 350.0])
    :keys => tab.press_in("Slippage", "end")
  }

  if means is not (:mouse | :keys) { lift(tab) }

  expect saved_design(tab)?.slip == 40 and tab.value("Slippage") == "40"
  press(tab, "Undo")
  expect saved_design(tab)?.slip == 14 and tab.is_disabled("Undo")
}
