// Reads the picture of the cloth as someone would with a ruler.
import test_tabs { BoundingBox, BrowserTab, TestColor, css, open_tab, wait }
import ../rules/dyes { Color }

pub fn nearest_color(seen: TestColor) -> Color? {
  if seen.a < 255 { return none }
  Color.all.min_by(color => {
    rgb = color.rgb()
    (seen.r - rgb.red).abs() + (seen.g - rgb.green).abs() + (seen.b - rgb.blue).abs()
  })
}

// The point that's `across` and `down` centimeters from the corner of a cloth of this size.
pub fn cloth_point(box: BoundingBox, size: (F64, F64), across: F64, down: F64) -> (F64, F64) {
  scale = min((box.width - 24.0) / size.0, (box.height - 56.0) / size.1)
  x = box.width / 2.0 + (across - size.0 / 2.0) * scale
  y = box.height / 2.0 + (down - size.1 / 2.0) * scale
  (x, y)
}

pub fn cloth_color(tab: BrowserTab, size: (F64, F64), across: F64, down: F64) -> Color? {
  (x, y) = cloth_point(tab.bounding_box(css("#cloth")), size, across, down)
  nearest_color(tab.color_at(css("#cloth"), x, y))
}

// The same for the first design. Each side has 35 + 147 + 8 + 8 threads, and the cloud between them
// has 225.
pub fn first_cloth_color(tab: BrowserTab, across: F64, down: F64) -> Color? {
  cloth_color(tab, (62.1, 108.0), across, down)
}

// The color this far across the middle of the first design's cloth. The cloud's ground is at 31 cm,
// its accent at 33.7, its fill at 38.2 and its outline at 41.
pub fn across_the_middle(tab: BrowserTab, across: F64) -> Color? {
  first_cloth_color(tab, across, 54.0)
}
