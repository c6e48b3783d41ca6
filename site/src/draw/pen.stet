// Shapes and lettering that both scenes use.
import browser
import math { tau }
import ../rules/vector { Vector }

pub type Pen = CanvasRenderingContext2D

// The direction of the sun among the stars, in radians.
pub const sun_angle = 2.4

// In a view that spins fast, shadows would flicker. So they fade out, as in a long exposure.
pub fn shadow_strength(radians_per_second: F64) -> F64 {
  1.0 / (1.0 + (radians_per_second / 3.0).powi(2))
}

pub fn circle(pen: Pen, center: Vector, radius: F64) {
  pen.begin_path()
  pen.arc(center.x, center.y, radius, 0, tau)
}

pub fn disc(pen: Pen, center: Vector, radius: F64, color: Str) {
  circle(pen, center, radius)
  pen.fill_style = color
  pen.fill()
}

pub fn outline(pen: Pen, color: Str, width: F64) {
  pen.stroke_style = color
  pen.line_width = width
  pen.stroke()
}

pub fn line(pen: Pen, points: [Vector], color: Str, width: F64) {
  pen.begin_path()
  for point in points { pen.line_to(point.x, point.y) }

  outline(pen, color, width)
}

// `color` has the form #rrggbb, so that an opacity can be added to it.
pub fn glow(pen: Pen, center: Vector, radius: F64, color: Str) {
  haze = pen.create_radial_gradient(center.x, center.y, 0, center.x, center.y, radius)
  haze.add_color_stop(0, "{color}70")
  haze.add_color_stop(0.45, "{color}22")
  haze.add_color_stop(1, "{color}00")
  circle(pen, center, radius)
  pen.fill_style = haze
  pen.fill()
}

// Makes a disc look round.
pub fn darken_edge(pen: Pen, center: Vector, radius: F64) {
  edge = pen.create_radial_gradient(center.x, center.y, 0, center.x, center.y, radius)
  edge.add_color_stop(0.3, "#140e1800")
  edge.add_color_stop(0.8, "#140e1830")
  edge.add_color_stop(1, "#140e1888")
  circle(pen, center, radius)
  pen.fill_style = edge
  pen.fill()
}

pub fn set_font(pen: Pen, is_bold: Bool) {
  pen.font = if is_bold { "600 14px system-ui, sans-serif" } else { "12px system-ui, sans-serif" }
  pen.text_align = :center
}

pub fn label(pen: Pen, text: Str, at: Vector, color: Str, is_bold: Bool = false) {
  set_font(pen, is_bold)
  pen.stroke_style = "#070914b0"
  pen.line_width = 3
  pen.stroke_text(text, at.x, at.y)
  pen.fill_style = color
  pen.fill_text(text, at.x, at.y)
}
