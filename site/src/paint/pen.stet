// The few shapes that everything else is drawn from, in the world's units.
import browser
import colors { Color }
import math { tau }
import ../rules/vector { Vector }
import ./camera { Camera }
import ./labels { Label, font_size }

pub type Pen = CanvasRenderingContext2D

// Wipes the canvas, and returns a pen whose origin is the planet's center.
pub fn fresh_pen(canvas: HTMLCanvasElement, camera: Camera) -> Pen? {
  width = (camera.width * camera.pixel_ratio).round().to_int_clamped(1, 16_384)
  height = (camera.height * camera.pixel_ratio).round().to_int_clamped(1, 16_384)
  if canvas.width != width { canvas.width = width }
  if canvas.height != height { canvas.height = height }

  pen = try canvas.get_context("2d")
  pen.reset()
  pen.translate(F64(width) / 2.0, F64(height) / 2.0)
  pen.scale(camera.scale() * camera.pixel_ratio, camera.scale() * camera.pixel_ratio)
  pen.line_cap = :round
  pen.line_join = :round
  pen
}

pub fn faded(color: Color, opacity: F64) -> Text {
  "rgb({color.red()} {color.green()} {color.blue()} / {opacity.clamp(0.0, 1.0).to_fixed(3)})"
}

pub fn outline_circle(pen: Pen, center: Vector, radius: F64) {
  pen.begin_path()
  pen.arc(center.x, center.y, radius, 0, tau)
}

pub fn outline(pen: Pen, points: [Vector]) {
  pen.begin_path()
  for point in points { pen.line_to(point.x, point.y) }
}

pub fn disc(pen: Pen, center: Vector, radius: F64, style: Str) {
  outline_circle(pen, center, radius)
  pen.fill_style = style
  pen.fill()
}

pub fn polygon(pen: Pen, points: [Vector], style: Str) {
  outline(pen, points)
  pen.fill_style = style
  pen.fill()
}

pub fn line(pen: Pen, points: [Vector], width: F64, style: Str) {
  outline(pen, points)
  pen.line_width = width
  pen.stroke_style = style
  pen.stroke()
}

// A ring of dashes, each as long as `dash`.
pub fn dashed_circle(pen: Pen, center: Vector, radius: F64, dash: F64, style: Str) {
  pen.save()
  outline_circle(pen, center, radius)
  pen.set_line_dash([dash, 7.0])
  pen.line_width = 1.8
  pen.stroke_style = style
  pen.stroke()
  pen.restore()
}

// A soft spot of color, which fades to nothing at its rim.
pub fn glow(pen: Pen, center: Vector, radius: F64, color: Color, opacity: F64) {
  fade = pen.create_radial_gradient(center.x, center.y, 0, center.x, center.y, radius)
  fade.add_color_stop(0, faded(color, opacity))
  fade.add_color_stop(0.35, faded(color, opacity * 0.5))
  fade.add_color_stop(0.7, faded(color, opacity * 0.12))
  fade.add_color_stop(1, faded(color, 0.0))
  pen.fill_style = fade
  pen.fill_rect(center.x - radius, center.y - radius, 2.0 * radius, 2.0 * radius)
}

pub fn caption(pen: Pen, camera: Camera, label: Label) {
  pen.save()
  pen.font = "italic {font_size(camera).to_fixed(1)}px Georgia, serif"
  pen.text_align = :center
  pen.text_baseline = :middle
  pen.shadow_color = "rgb(8 10 28 / 0.9)"
  pen.shadow_blur = 5
  pen.fill_style = label.style
  pen.fill_text(label.words, label.at.x, label.at.y)
  pen.restore()
}

pub fn xy(x: F64, y: F64) -> Vector { Vector { x, y } }
