// Where things go in the pictures, in CSS pixels.
import ../rules/spans { Span }

// The cloth and the chart leave the same room above and below, so that their centimeters line up.
pub const end_margin = 28.0

const cloth_side_margin = 12.0

pub data Extent { width: F64 = 0.0, height: F64 = 0.0 }
pub data Area { left: F64, top: F64, width: F64, height: F64 }

// The cloth keeps its true shape, and is as large as there's room for.
pub fn cloth_area(room: Extent, width_cm: F64, length_cm: F64) -> Area {
  scale = min(
    (room.width - 2.0 * cloth_side_margin) / width_cm,
    (room.height - 2.0 * end_margin) / length_cm,
  )
  (width, height) = (width_cm * scale, length_cm * scale)
  Area { left: (room.width - width) / 2.0, top: (room.height - height) / 2.0, width, height }
}

const ruler_width = 38.0
const chart_right_margin = 14.0
const narrowest_lane = 15.0
const widest_lane = 64.0

// The chart has a lane for each bundle. If the lanes don't fit, it's wider than its room.
pub data ChartLayout { size: Extent, lanes: Area, lane_width: F64, cm_height: F64 }

pub fn chart_layout(room: Extent, bundle_count: Int, length: Int) -> ChartLayout {
  margins = ruler_width + chart_right_margin
  lane_width = ((room.width - margins) / F64(bundle_count)).clamp(narrowest_lane, widest_lane)
  (width, height) = (lane_width * F64(bundle_count), room.height - 2.0 * end_margin)
  ChartLayout {
    size: Extent { ..room, width: max(room.width, (width + margins).floor()) },
    lanes: Area { left: ruler_width, top: end_margin, width, height },
    lane_width,
    cm_height: height / F64(length),
  }
}

pub fn lanes_that_fit(room: Extent) -> Int {
  ((room.width - ruler_width - chart_right_margin) / narrowest_lane).floor().to_int_clamped(1, 1000)
}

pub fn ChartLayout.middle_of(self, bundle: Int) -> F64 {
  @lanes.left + (F64(bundle) + 0.5) * @lane_width
}

pub fn ChartLayout.level_of(self, cm: Int) -> F64 { @lanes.top + F64(cm) * @cm_height }

// A stretch of a bundle, as wide as this share of its lane.
pub fn ChartLayout.stretch(self, bundle: Int, along: Span, share: F64) -> Area {
  (width, height) = (@lane_width * share, F64(along.to - along.from) * @cm_height)
  Area { left: @middle_of(bundle) - width / 2.0, top: @level_of(along.from), width, height }
}

const name_height = 12.0
const name_gap = 6.0
const widest_name = 22.0

// The room for a bundle's name, above its lane. Where names of two letters have no space to stand
// apart in one row, every other one is raised.
pub fn ChartLayout.name_area(self, bundle: Int, name: Str) -> Area {
  is_staggered = name.size > 1 and @lane_width < widest_name + name_gap
  width = @lane_width - (if is_staggered { 1.0 } else { name_gap })
  rows_up = if is_staggered and bundle % 2 == 0 { 2.0 } else { 1.0 }
  top = @lanes.top - 3.0 - rows_up * name_height
  Area { left: @middle_of(bundle) - width / 2.0, top, width, height: name_height }
}

pub fn ChartLayout.bundle_at(self, x: F64) -> Int? {
  cell_at(x - @lanes.left, @lane_width, @lanes.width)
}

pub fn ChartLayout.cm_at(self, y: F64) -> Int? {
  cell_at(y - @lanes.top, @cm_height, @lanes.height)
}

fn cell_at(distance: F64, cell_size: F64, whole: F64) -> Int? {
  if 0.0 <= distance < whole { (distance / cell_size).floor().to_int() } else { none }
}
