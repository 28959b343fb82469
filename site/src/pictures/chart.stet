// Paints the binding chart: every bundle from tip to tip, as it comes out of one step.
import browser
import ../rules/charts { Lane }
import ../rules/dyes { Color }
import ../rules/lengths { Millimeters, from_cm, in_cm }
import ../rules/spans { Span, runs }
import ./layout { Area, ChartLayout }
import ./pens { Pen, fill_area }

// The legend in style.css has these colors too.
const ink = "#2b2622"
const paper = "#fffdf8"
const fresh_tape = "#2a2a2a"
const old_tape = "#c2c2c2"
const flag_red = "#f0144a"
const cloth_end = "#00a5b8"
const fold_line = "#c026d3"

// These are shares of a lane's width.
const yarn_share = 0.56
const tie_share = 0.8
const flag_share = 0.16

pub fn paint_chart(pen: Pen, lanes: [Lane], chart: ChartLayout, is_high_contrast: Bool) {
  pen.text_baseline = :middle
  paint_ruler(pen, chart)
  for at, lane in lanes {
    // A lane that sits out is faded, but in high contrast its labels have to stay easy to read.
    strength = if lane.sits_out { 0.3 } else { 1.0 }
    pen.global_alpha = if is_high_contrast { max(0.7, strength) } else { strength }
    paint_labels(pen, at, lane, chart)
    pen.global_alpha = strength
    paint_yarn(pen, at, lane.colors, chart)
    for place in lane.to_untie { paint_untied(pen, chart.stretch(at, place, tie_share)) }
    for place in lane.to_keep {
      paint_tie(pen, chart.stretch(at, place, tie_share), old_tape)
    }

    for place in lane.to_tie {
      paint_tie(pen, chart.stretch(at, place, tie_share), fresh_tape)
    }

    pen.global_alpha = 1
    for place in lane.flagged { paint_flag(pen, chart.stretch(at, place, flag_share)) }
  }

  // With no fringe, the cloth ends where the lanes do.
  if chart.tape.winding.fringe > 0 {
    for point in [chart.tape.cloth().from, chart.tape.cloth().to] {
      paint_line(pen, chart, point, cloth_end)
    }
  }

  if chart.tape.is_folded { paint_line(pen, chart, chart.tape.fold(), fold_line) }
}

fn paint_ruler(pen: Pen, chart: ChartLayout) {
  (left, tip) = (chart.lanes.left, chart.tape.tip())
  for cm in 0..=tip.to_int(:down) / 10 {
    (point, is_fifth) = (from_cm(cm), cm % 5 == 0)
    if not is_fifth and chart.height_of(from_cm(1)) < 3.0 { continue }
    paint_tick(pen, chart, point, if is_fifth { 7.0 } else { 3.0 })
    if cm % chart.line_spacing_cm() != 0 { continue }
    fill_area(pen, Area { ..chart.lanes, top: chart.level_of(point) - 0.5, height: 1.0 }, "#ddd5c6")
  }

  paint_tick(pen, chart, tip, 7.0)
  pen.font = "10px sans-serif"
  pen.text_align = :right
  pen.fill_style = ink
  for point in chart.numbered() {
    pen.fill_text(in_cm(point), left - 10.0, chart.level_of(point) + 0.5, left - 11.0)
  }

  pen.fill_text("cm", left - 10.0, chart.lanes.top - 13.0)
}

fn paint_tick(pen: Pen, chart: ChartLayout, point: Millimeters, width: F64) {
  area = Area {
    left: chart.lanes.left - width,
    top: chart.level_of(point) - 0.5,
    width,
    height: 1.0,
  }

  fill_area(pen, area, "#a89f92")
}

// These lines have no pale edge, which would look like a seam between two ties.
fn paint_line(pen: Pen, chart: ChartLayout, point: Millimeters, color: Str) {
  (left, width) = (chart.lanes.left - 8.0, chart.lanes.width + 12.0)
  fill_area(pen, Area { left, top: chart.level_of(point) - 0.75, width, height: 1.5 }, color)
}

// A bundle has its letter above it, and its count of threads below.
fn paint_labels(pen: Pen, bundle: Int, lane: Lane, chart: ChartLayout) {
  (middle, room) = (chart.middle_of(bundle), chart.lane_width - 3.0)
  pen.text_align = :center
  pen.fill_style = ink
  pen.font = "bold 11px sans-serif"
  above = chart.name_area(bundle, lane.name)
  pen.fill_text(lane.name, middle, above.top + above.height / 2.0, above.width)
  pen.font = "9px sans-serif"
  pen.fill_text("{lane.thread_count}", middle, chart.lanes.top + chart.lanes.height + 11.0, room)
}

fn paint_yarn(pen: Pen, bundle: Int, colors: [Color], chart: ChartLayout) {
  whole = chart.stretch(bundle, Span { from: 0, to: colors.size }, yarn_share)
  pen.stroke_style = "#b9ad96"
  pen.stroke_rect(whole.left, whole.top, whole.width, whole.height)
  for color in Set.of(colors) {
    for place in runs(colors.map(other => other == color)) {
      fill_area(pen, chart.stretch(bundle, place, yarn_share), color.css())
    }
  }
}

// The pale edge shows where one tie ends and the next begins. It's finer on a very short tie, which
// it would otherwise hide.
fn paint_tie(pen: Pen, area: Area, tape: Str) {
  pen.begin_path()
  pen.round_rect(area.left, area.top, area.width, area.height, 2.5)
  pen.fill_style = tape
  pen.fill()
  pen.stroke_style = paper
  pen.line_width = min(1.0, area.height / 5.0)
  pen.stroke()
  pen.line_width = 1

  pen.begin_path()
  for turn in 1..(area.height / 4.0).to_int_clamped(1, 1000) {
    level = area.top + F64(turn) * 4.0
    pen.move_to(area.left, level + 2.5)
    pen.line_to(area.left + area.width, level - 0.5)
  }

  pen.stroke_style = "rgb(255 255 255 / 0.4)"
  pen.stroke()
}

fn paint_untied(pen: Pen, area: Area) {
  pen.set_line_dash([2.0, 2.0])
  pen.stroke_style = ink
  pen.stroke_rect(area.left, area.top, area.width, area.height)
  pen.set_line_dash(List<F64>())
}

// A line down the yarn marks where it won't get its planned color.
fn paint_flag(pen: Pen, area: Area) {
  fill_area(pen, Area { ..area, left: area.left - 1.0, width: area.width + 2.0 }, paper)
  fill_area(pen, area, flag_red)
}
