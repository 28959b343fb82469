// What a weaver does to the page. Most of these then give it time to paint.
import codec
import json
import test_tabs { BrowserTab, css, open_tab, wait }
import ../rules/designs { Design }
import ../rules/presets { Preset }

pub fn open_studio() -> BrowserTab {
  tab = open_tab("/")
  wait(100ms)
  tab
}

pub fn open_design(design: Design) -> BrowserTab {
  tab = open_tab("/")
  save_in_another_tab(tab, design)
  tab
}

pub fn save_in_another_tab(tab: BrowserTab, design: Design) {
  tab.store(:unsent, "design", json.encode(design))
  wait(100ms)
}

pub fn follow_link(tab: BrowserTab, design: Design) {
  follow_link_to_text(tab, json.encode(design))
}

// The text may be that of an old design, or a damaged one.
pub fn follow_link_to_text(tab: BrowserTab, text: Str) {
  tab.visit("/#design={codec.base64(text)}")
  wait(100ms)
}

// Copies the design's link, and returns it as an address that a tab can open.
pub fn copy_address(tab: BrowserTab) -> Text {
  press(tab, "Copy link")
  link = tab.copied() else panic("nothing was copied")
  "/#{link.cut('#').1 else ""}"
}

pub fn press(tab: BrowserTab, target: Str) {
  tab.click(target)
  wait(100ms)
}

pub fn start_from(tab: BrowserTab, preset: Preset) {
  press(tab, "Start from")
  press(tab, preset.label)
}

pub fn chart_step(tab: BrowserTab, title: Str) { press(tab, css(".chart [role=tab]", text: title)) }

pub fn slide(tab: BrowserTab, slider: Str, amount: Int) {
  tab.type(slider, "{amount}")
  wait(100ms)
}

pub fn drag_slider(tab: BrowserTab, slider: Str, stops: [F64]) {
  tab.point_at(slider, 100.0, 10.0)
  tab.pointer_down()
  for x in stops { tab.point_at(slider, x, 10.0) }
  tab.pointer_up()
}

pub fn print(tab: BrowserTab) {
  tab.set_printing(true)
  wait(100ms)
}
