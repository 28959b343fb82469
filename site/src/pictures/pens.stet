import browser
import ./layout { Area, Extent }

pub type Pen = CanvasRenderingContext2D

// Wipes a canvas, and gives it `density` of its own pixels for each one that the pen counts.
pub fn fresh_pen(canvas: HTMLCanvasElement, size: Extent, density: F64) -> Pen? {
  if size.width < 1.0 or size.height < 1.0 { return none }
  canvas.width = (size.width * density).round()
  canvas.height = (size.height * density).round()
  pen = try canvas.get_context("2d")
  pen.scale(density, density)
  pen
}

pub fn fill_area(pen: Pen, area: Area, style: Str) {
  pen.fill_style = style
  pen.fill_rect(area.left, area.top, area.width, area.height)
}
