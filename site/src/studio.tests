import json
import test_tabs { BrowserTab, css, open_blank_tab, wait }
import ./rules/presets { Preset }
import ./rules/samples { old_scarf, text_with_drawing, text_with_setting }
import ./testing/driving { drag_slider, open_studio, press, start_from }
import ./testing/page_reading { cloth_size, first_cloth_size }

with test_tabs

const scarf_size = "33.3 × 140 cm · 200 threads"

test "starting afresh can be undone and redone, and doing it twice is one step" {
  tab = open_studio()
  start_from(tab, :scarf)
  start_from(tab, :scarf)
  expect cloth_size(tab) == scarf_size
  press(tab, "Undo")
  expect cloth_size(tab) == first_cloth_size and tab.is_disabled("Undo")
  tab.press("ctrl+shift+z")
  expect cloth_size(tab) == scarf_size and tab.is_disabled("Redo")
  tab.press("ctrl+z")
  expect cloth_size(tab) == first_cloth_size
}

fn drag_slippage(tab: BrowserTab, stops: [F64]) { drag_slider(tab, "Slippage", stops) }

test "Undo goes back through just the designs that the drags ended on" {
  set_time_limit(240s)
  tab = open_studio()
  var seen: List<Text> = [tab.value("Slippage")]
  for _ in 0..3 {
    drag_slippage(tab, [150.0, each(0.0, 400.0)])
    if tab.value("Slippage") != seen.last() { seen.push(tab.value("Slippage")) }
  }

  for slip in reverse seen[..seen.size - 1] {
    press(tab, "Undo")
    expect tab.value("Slippage") == slip
  }

  expect tab.is_disabled("Undo")
}

test "each drag of a slider is one step to undo" {
  tab = open_studio()
  drag_slippage(tab, [150.0, 200.0, 400.0])
  drag_slippage(tab, [50.0, 0.0])
  expect tab.value("Slippage") == "0"
  press(tab, "Undo")
  expect tab.value("Slippage") == "40"
  press(tab, "Undo")
  expect tab.value("Slippage") == "14" and tab.is_disabled("Undo")
}

test "a slider that's dragged away and back leaves Redo as it was" {
  tab = open_studio()
  drag_slippage(tab, [0.0])
  start_from(tab, :scarf)
  press(tab, "Open it")
  press(tab, "Undo")
  drag_slippage(tab, [150.0, 0.0])
  expect tab.is_enabled("Redo")
}

test "the design is still there after a reload" {
  tab = open_studio()
  start_from(tab, :scarf)
  tab.reload()
  expect cloth_size(tab) == scarf_size
}

test "two tabs work on the same design, and neither undoes the other" {
  set_time_limit(120s)
  (one, other) = (open_studio(), open_studio())
  start_from(one, :scarf)
  other.type("Slippage", "3")
  wait(100ms)
  expect cloth_size(other) == scarf_size and one.value("Slippage") == "3"
  expect one.is_disabled("Undo")
}

test "a saved design that breaks the rules is set aside" {
  tab = open_studio()
  tab.store(:unsent, "design", `{"pattern":{"stripes":[]},"baths":[]}`)
  tab.reload()
  expect cloth_size(tab) == first_cloth_size
}

test "the page still works when nothing can be saved" {
  tab = open_studio()
  tab.set_storage_full(true)
  start_from(tab, :scarf)
  expect cloth_size(tab) == scarf_size
}

test "a look at another cloth doesn't cost someone their own" {
  tab = open_studio()
  press(tab, "Remove stripe 1")
  start_from(tab, :scarf)
  tab.reload()
  expect cloth_size(tab) == "55.1 × 108 cm · 551 threads"
}

// Only this area is copied to the disk after each write. test/crash.py really kills the browser.
test "a change is saved where it outlasts a crash" {
  tab = open_studio()
  start_from(tab, :scarf)
  expect tab.stored(:unsent, "design") == json.encode(Preset.scarf.design())
}

test "a design that an earlier version saved is opened, and later changes take its place" {
  tab = open_blank_tab()
  tab.store(:local, "design", json.encode(Preset.scarf.design()))
  tab.visit("/")
  expect cloth_size(tab) == scarf_size
  press(tab, "Remove stripe 1")
  tab.reload()
  expect cloth_size(tab) == "28.0 × 140 cm · 168 threads"
}

test "the weaver is told if their saved design can't be read" {
  tab = open_studio()
  notice = "Your saved design couldn't be read, so this is a different one."
  expect not tab.is_visible(notice)
  area: test_tabs.TabStorageArea = each(:unsent, :local)
  tab.store(area, "design", json.encode(Preset.scarf.design()).first_bytes(100))
  tab.reload()
  wait(1m)
  expect tab.is_visible(notice)
}

test "a saved drawing with a stray character can't be read" {
  set_time_limit(120s)
  tab = open_studio()
  area: test_tabs.TabStorageArea = each(:unsent, :local)
  tab.store(area, "design", text_with_drawing(["#x#", "..."]))
  tab.reload()
  wait(100ms)
  expect tab.is_visible("Your saved design couldn't be read, so this is a different one.")
  expect cloth_size(tab) == first_cloth_size
}

test "a save from before the winding opens, and one with a setting out of range can't be read" {
  set_time_limit(120s)
  tab = open_studio()
  area: test_tabs.TabStorageArea = each(:unsent, :local)
  notice = "Your saved design couldn't be read, so this is a different one."
  tab.store(area, "design", old_scarf)
  tab.reload()
  wait(100ms)
  expect cloth_size(tab) == scarf_size and not tab.is_visible(notice)

  tab.store(area, "design", text_with_setting(`"bottom_waste":101`))
  tab.reload()
  wait(100ms)
  expect cloth_size(tab) == first_cloth_size and tab.is_visible(notice)
}
