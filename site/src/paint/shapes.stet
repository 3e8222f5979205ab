// Small helpers that the rest of the painting is made from.
import browser
import math { tau }
import ../rules/vector { Vector }

pub type Pen = CanvasRenderingContext2D

pub data Color { red: F64, green: F64, blue: F64 }
pub Color is vector

pub fn Color.new(hex: Int) -> Color {
  Color { red: F64(hex >> 16), green: F64((hex >> 8) & 255), blue: F64(hex & 255) }
}

pub fn Color.mixed(self, other: Color, share: F64) -> Color { self + (other - self) * share }

pub fn Color.css(self, opacity: F64 = 1.0) -> Text {
  "rgb({@red.round()} {@green.round()} {@blue.round()} / {opacity.round_to(2)})"
}

pub fn block(pen: Pen, x: F64, y: F64, width: F64, height: F64, color: Str) {
  pen.fill_style = color
  pen.fill_rect(x, y, width, height)
}

pub fn disc(pen: Pen, center: Vector, radius: F64, color: Str) {
  pen.fill_style = color
  pen.begin_path()
  pen.arc(center.x, center.y, radius, 0, tau)
  pen.fill()
}

pub fn trace_line(pen: Pen, from: Vector, to: Vector) {
  pen.move_to(from.x, from.y)
  pen.line_to(to.x, to.y)
}

// A line that bulges to its left if `bow` is positive.
pub fn trace_bow(pen: Pen, from: Vector, to: Vector, bow: F64) {
  bend = from + (to - from) * 0.7 + (to - from).turned_left() * bow
  pen.move_to(from.x, from.y)
  pen.quadratic_curve_to(bend.x, bend.y, to.x, to.y)
}

// Strokes the path that has been traced.
pub fn ink(pen: Pen, width: F64, color: Str) {
  pen.line_width = width
  pen.stroke_style = color
  pen.stroke()
}

// Fills an outline that's written as an SVG path.
pub fn silhouette(pen: Pen, outline: Str, color: Str) {
  pen.fill_style = color
  pen.fill(Path2D(outline), :nonzero)
}

// A pool of light that's even out to the share `core` of its radius, and fades from there.
pub fn glow(pen: Pen, center: Vector, radius: F64, color: Color, opacity: F64, core: F64 = 0.0) {
  fade = pen.create_radial_gradient(center.x, center.y, 0, center.x, center.y, radius)
  fade.add_color_stop(core, color.css(opacity: opacity))
  fade.add_color_stop(1, color.css(opacity: 0.0))
  pen.fill_style = fade
  pen.fill_rect(center.x - radius, center.y - radius, 2.0 * radius, 2.0 * radius)
}

// Paints with the origin moved to `origin`, and then puts the pen back as it was.
pub fn placed(pen: Pen, origin: Vector, paint: fn()) {
  pen.save()
  pen.translate(origin.x, origin.y)
  paint()
  pen.restore()
}
