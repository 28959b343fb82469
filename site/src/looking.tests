// Reads the pictures as someone would with a ruler.
import test_tabs { BrowserTab, TestColor, css, open_tab, wait }
import ./rules/dyes { Color }

pub fn open_studio() -> BrowserTab {
  tab = open_tab("/")
  wait(100ms)
  tab
}

pub fn nearest_color(seen: TestColor) -> Color? {
  if seen.a < 255 { return none }
  Color.all.min_by(color => {
    rgb = color.rgb()
    (seen.r - rgb.red).abs() + (seen.g - rgb.green).abs() + (seen.b - rgb.blue).abs()
  })
}

// The color that's `across` and `down` centimeters from the corner of a cloth of this size.
pub fn cloth_color(tab: BrowserTab, size: (F64, F64), across: F64, down: F64) -> Color? {
  box = tab.bounding_box(css("#cloth"))
  scale = min((box.width - 24.0) / size.0, (box.height - 56.0) / size.1)
  x = box.width / 2.0 + (across - size.0 / 2.0) * scale
  y = box.height / 2.0 + (down - size.1 / 2.0) * scale
  nearest_color(tab.color_at(css("#cloth"), x, y))
}
