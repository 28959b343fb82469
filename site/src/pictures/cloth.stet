// Paints the woven cloth.
import browser
import ../rules/spans { runs }
import ./gathering { Strand }
import ./layout { Area, end_margin }
import ./pens { Pen }
import ./yarn { Picture }

// With this many of the screen's pixels to a thread, the threads can be told apart.
const close_up = 1.5

// How much of their color the threads lose while another bundle is being traced.
const fading = 0.62

pub fn to_image(picture: Picture) -> OffscreenCanvas {
  image = OffscreenCanvas(picture.width, picture.height)
  pen = image.get_context("2d") else panic("a new canvas has a 2D context")
  pen.put_image_data(ImageData(Uint8ClampedArray(picture.pixels), picture.width), 0, 0)
  image
}

// `area` is for all of the yarn, and `fringe` is how far into that the weaving begins at each end.
// `magnification` is how many of the screen's pixels show each one that the pen counts.
pub fn paint_cloth(pen: Pen, yarn: OffscreenCanvas, area: Area, fringe: F64, magnification: F64) {
  thread_width = area.width / F64(yarn.width)
  is_close = thread_width * magnification >= close_up
  pen.image_smoothing_enabled = not is_close
  pen.image_smoothing_quality = :high
  woven = Area { ..area, top: area.top + fringe, height: area.height - 2.0 * fringe }
  pen.save()
  if fringe > 0.0 {
    clip_to_fringe(pen, woven, fringe)
  } else {
    paint_tassels(pen, yarn, area, 0, area.top, 6.0 - end_margin)
    paint_tassels(pen, yarn, area, yarn.height - 1, area.top + area.height, end_margin - 6.0)
  }

  pen.draw_image(yarn, area.left, area.top, area.width, area.height)
  pen.restore()
  if is_close { paint_weave(pen, woven, thread_width) }
}

// Beyond the weaving, the threads are twisted into cords, which all reach the fringe's tip.
fn clip_to_fringe(pen: Pen, woven: Area, fringe: F64) {
  count = (woven.width / 6.0).to_int_clamped(1, 1000)
  width = woven.width / F64(count)
  pen.begin_path()
  pen.rect(woven.left, woven.top, woven.width, woven.height)
  for (edge, reach) in [(woven.top, -fringe), (woven.top + woven.height, fringe)] {
    for cord in 0..count {
      left = woven.left + F64(cord) * width
      (middle, sway) = (left + width / 2.0, F64(cord * cord).sin())
      (neck, tip, half) = (edge + reach * 0.1, edge + reach, width / 4.0)
      pen.move_to(left, edge)
      pen.quadratic_curve_to(middle - half, neck, middle - half + sway, tip)
      pen.line_to(middle + half + sway, tip)
      pen.quadratic_curve_to(middle + half, neck, left + width, edge)
    }
  }

  pen.clip()
}

// A cloth with no fringe ends in short tassels, which take their colors from one row of the yarn.
fn paint_tassels(pen: Pen, yarn: OffscreenCanvas, area: Area, row: Int, edge: F64, reach: F64) {
  count = (area.width / 6.0).to_int_clamped(1, 1000)
  width = area.width / F64(count)
  pen.save()
  pen.begin_path()
  for tassel in 0..count {
    left = area.left + F64(tassel) * width
    (middle, sway) = (left + width / 2.0, F64(tassel * tassel).sin())
    pen.move_to(left, edge)
    pen.quadratic_curve_to(
      middle - 1.0,
      edge + reach * 0.2,
      middle + sway * 2.0,
      edge + reach * (0.9 + sway / 10.0),
    )
    pen.quadratic_curve_to(middle + 1.0, edge + reach * 0.2, left + width, edge)
  }

  pen.clip()
  pen.draw_image(yarn, 0, row, yarn.width, 1, area.left, edge, area.width, reach)
  pen.restore()
}

// Each thread dips into shadow where it passes under the weft, and its neighbors do so in turn.
fn paint_weave(pen: Pen, area: Area, thread_width: F64) {
  tile = OffscreenCanvas(16, 32)
  tile_pen = tile.get_context("2d") else return
  tile_pen.fill_style = "rgb(20 10 10 / 0.2)"
  tile_pen.fill_rect(0, 0, 8, 7)
  tile_pen.fill_rect(8, 16, 8, 7)
  shadows = pen.create_pattern(tile, "repeat") else return
  scale = thread_width / 8.0
  pen.save()
  pen.image_smoothing_enabled = true
  pen.translate(area.left, area.top)
  pen.scale(scale, scale)
  pen.fill_style = shadows
  pen.fill_rect(0, 0, area.width / scale, area.height / scale)
  pen.restore()
}

// Fades these threads, so that the others stand out.
pub fn fade_threads(pen: Pen, area: Area, is_faded: [Bool]) {
  thread_width = area.width / F64(is_faded.size)
  pen.save()
  pen.global_composite_operation = :destination_out
  pen.fill_style = "rgb(0 0 0 / {fading})"
  for threads in runs(is_faded) {
    left = area.left + F64(threads.from) * thread_width
    width = F64(threads.to - threads.from) * thread_width
    pen.fill_rect(left, area.top - end_margin, width, area.height + 2.0 * end_margin)
  }

  pen.restore()
}

// Paints the threads off the loom. If a bundle is being traced, the others are faded.
pub fn paint_strands(pen: Pen, yarn: OffscreenCanvas, area: Area, strands: [Strand], traced: Int?) {
  for strand in strands {
    threads = strand.handful.threads
    (left, width) = (area.left + strand.left * area.width, strand.width * area.width)
    pen.global_alpha = if traced is none or traced == strand.handful.bundle {
      1.0
    } else {
      1.0 - fading
    }

    // The extra half pixel hides the seam between two strands of a bundle.
    pen.draw_image(
      yarn,
      threads.from,
      0,
      threads.to - threads.from,
      yarn.height,
      left,
      area.top,
      width + 0.5,
      area.height,
    )
  }
}
