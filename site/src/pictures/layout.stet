// Where things go in the pictures, in CSS pixels.
import ../rules/lengths { Millimeters, from_cm }
import ../rules/spans { Span }
import ../rules/tapes { Tape }

// The cloth and the chart leave the same room above and below, so that their centimeters line up.
pub const end_margin = 28.0

const cloth_side_margin = 12.0

pub data Extent { width: F64 = 0.0, height: F64 = 0.0 }
pub data Area { left: F64, top: F64, width: F64, height: F64 }

// The cloth keeps its true shape, and is as large as there's room for.
pub fn cloth_area(room: Extent, width_cm: F64, length_cm: F64) -> Area {
  scale = min(
    (room.width - 2.0 * cloth_side_margin) / width_cm,
    (room.height - 2.0 * end_margin) / length_cm,
  )
  (width, height) = (width_cm * scale, length_cm * scale)
  Area { left: (room.width - width) / 2.0, top: (room.height - height) / 2.0, width, height }
}

const ruler_width = 38.0
const chart_right_margin = 14.0
const narrowest_lane = 15.0
const widest_lane = 64.0

// The chart has a lane for each bundle. If the lanes don't fit, it's wider than its room.
pub data ChartLayout { size: Extent, lanes: Area, lane_width: F64, tape: Tape, pixels_per_mm: F64 }

pub fn chart_layout(room: Extent, bundle_count: Int, tape: Tape) -> ChartLayout {
  margins = ruler_width + chart_right_margin
  lane_width = ((room.width - margins) / F64(bundle_count)).clamp(narrowest_lane, widest_lane)

  // The yarn that's woven is as tall as the cloth beside it. Take-up makes that a finer scale than
  // the picture's, so the same fringe is a little shorter here.
  woven_share = F64(tape.length) / F64(tape.length + 2 * tape.winding.fringe)
  pixels_per_mm = (room.height - 2.0 * end_margin) * woven_share / F64(tape.cloth().length())
  (width, height) = (lane_width * F64(bundle_count), pixels_per_mm * F64(tape.tip()))
  ChartLayout {
    size: Extent { ..room, width: max(room.width, (width + margins).floor()) },
    lanes: Area { left: ruler_width, top: (room.height - height) / 2.0, width, height },
    lane_width,
    tape,
    pixels_per_mm,
  }
}

pub fn lanes_that_fit(room: Extent) -> Int {
  ((room.width - ruler_width - chart_right_margin) / narrowest_lane).floor().to_int_clamped(1, 1000)
}

pub fn ChartLayout.middle_of(self, bundle: Int) -> F64 {
  @lanes.left + (F64(bundle) + 0.5) * @lane_width
}

pub fn ChartLayout.height_of(self, yarn: Millimeters) -> F64 { F64(yarn) * @pixels_per_mm }

pub fn ChartLayout.level_of(self, point: Millimeters) -> F64 { @lanes.top + @height_of(point) }

// A bundle's yarn for this stretch of the cloth, as wide as this share of its lane.
pub fn ChartLayout.stretch(self, bundle: Int, along: Span, share: F64) -> Area {
  range = @tape.range(along)
  (width, height) = (@lane_width * share, @height_of(range.length()))
  Area { left: @middle_of(bundle) - width / 2.0, top: @level_of(range.from), width, height }
}

// The ruler's numbers are at least this far apart.
const number_height = 12.0

// How much yarn there is between the ruler's lines.
pub fn ChartLayout.line_spacing_cm(self) -> Int {
  if @height_of(from_cm(10)) >= number_height { 10 } else { 20 }
}

// The points that have a number on the ruler. Where two would touch, the tips come first, then
// the cloth's ends, and then the lines.
pub fn ChartLayout.numbered(self) -> List<Millimeters> {
  var wanted: List<Millimeters> = [0, @tape.tip(), @tape.cloth().from, @tape.cloth().to]
  for cm in 0..@tape.tip().ceil_div(from_cm(1)) by @line_spacing_cm() { wanted.push(from_cm(cm)) }

  var found = List<Millimeters>()
  for point in wanted {
    if found.all(other => @height_of((point - other).abs()) >= number_height) { found.push(point) }
  }

  found
}

const name_height = 12.0
const name_gap = 6.0
const widest_name = 22.0

// The room for a bundle's name, above its lane. Where names of two letters have no space to stand
// apart in one row, every other one is raised.
pub fn ChartLayout.name_area(self, bundle: Int, name: Str) -> Area {
  is_staggered = name.size > 1 and @lane_width < widest_name + name_gap
  width = @lane_width - (if is_staggered { 1.0 } else { name_gap })
  rows_up = if is_staggered and bundle % 2 == 0 { 2.0 } else { 1.0 }
  top = @lanes.top - 3.0 - rows_up * name_height
  Area { left: @middle_of(bundle) - width / 2.0, top, width, height: name_height }
}

pub fn ChartLayout.bundle_at(self, x: F64) -> Int? {
  cell_at(x - @lanes.left, @lane_width, @lanes.width)
}

// The centimeter of the cloth that the yarn at this level is dyed as.
pub fn ChartLayout.cm_at(self, y: F64) -> Int? {
  cell_at(y - @lanes.top, @pixels_per_mm, @lanes.height).map(mm => @tape.cm_at(Millimeters(mm)))
}

fn cell_at(distance: F64, cell_size: F64, whole: F64) -> Int? {
  if 0.0 <= distance < whole { (distance / cell_size).floor().to_int() } else { none }
}
