// Small helpers for drawing on the map's canvases.
import browser
import math
import ../rules/cities { City, map_height, map_width }
import ./geometry { Area, Curve, Point }

pub type Pen = CanvasRenderingContext2D

pub const ink = "#0a1a2c"

// Wipes a canvas, and returns a pen that draws in the map's units. The map is centered, and as
// large as will fit, just as the style sheet places the cities' buttons.
pub fn fresh(canvas: HTMLCanvasElement, pixel_ratio: F64) -> Pen? {
  width = (F64(canvas.client_width) * pixel_ratio).round()
  height = (F64(canvas.client_height) * pixel_ratio).round()
  if F64(canvas.width) != width { canvas.width = width }
  if F64(canvas.height) != height { canvas.height = height }
  pen = try canvas.get_context("2d")
  pen.reset_transform()
  pen.clear_rect(0, 0, width, height)
  scale = min(width / map_width, height / map_height)
  pen.translate((width - map_width * scale) / 2.0, (height - map_height * scale) / 2.0)
  pen.scale(scale, scale)
  pen.line_cap = :round
  pen.line_join = :round
  pen
}

// Fills the whole canvas, including the sea beyond the map's edges.
pub fn flood(pen: Pen) {
  pen.fill_rect(-2.0 * map_width, -2.0 * map_width, 5.0 * map_width, 5.0 * map_width)
}

pub fn add_outline(pen: Pen, points: [Point]) {
  for at, point in points {
    if at == 0 { pen.move_to(point.x, point.y) } else { pen.line_to(point.x, point.y) }
  }

  pen.close_path()
}

pub fn disc(pen: Pen, center: Point, radius: F64, color: Str) {
  pen.fill_style = color
  pen.begin_path()
  pen.arc(center.x, center.y, radius, 0, math.tau)
  pen.fill()
}

pub fn stroke_curve(pen: Pen, curve: Curve, width: F64, color: Str) {
  pen.stroke_style = color
  pen.line_width = width
  pen.begin_path()
  pen.move_to(curve.start.x, curve.start.y)
  pen.quadratic_curve_to(curve.control.x, curve.control.y, curve.end.x, curve.end.y)
  pen.stroke()
}

// The most that `write` covers, which allows for a wide font.
pub fn area_of(text: Str, center: Point) -> Area {
  Area { center, reach: Point { x: 5.5 * F64(text.char_count()) + 2.0, y: 10.0 } }
}

// The dark outline keeps the text readable over land, sea or cloud.
pub fn write(pen: Pen, text: Str, center: Point, color: Str) {
  pen.font = "bold 15px system-ui, sans-serif"
  pen.text_align = :center
  pen.text_baseline = :middle
  pen.stroke_style = ink
  pen.line_width = 4
  pen.stroke_text(text, center.x, center.y)
  pen.fill_style = color
  pen.fill_text(text, center.x, center.y)
}

pub fn city_color(city: City) -> Text { "hsl({city.hue} 85% 68%)" }
